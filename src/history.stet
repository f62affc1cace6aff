// A repair's history, put into words for its page.
import calls
import server/backend { User }
import ../share/counts { Counts }
import ./account
import ./events { Entry, Event }
import ./repair { Plan }
import ./state { State }

pub type Kind =
  | written
  | edited
  | agreed
  | differed
  | approved
  | started
  | stopped
  | offered
  | explained
  | handed_over
  | commented

// `deed` follows the person's name. `new_version` is there if the script or its counts changed.
pub data Happening {
  name: Text,
  at: Moment,
  kind: Kind,
  deed: Text,
  remark: Text = "",
  counts: Counts = Map(),
  new_version: Int? = none,
}

// Oldest first.
export query list(user: User, db: State, number: Int) -> List<Happening> {
  db.history_of(user, number).map(entry => described(db, entry))
}

fn described(db: State, entry: Entry) -> Happening {
  var happening = Happening {
    name: account.name_of(db, entry.by),
    at: entry.at,
    kind: kind_of(entry.event),
    deed: deed_of(db, entry.event),
  }

  match entry.event {
    :planned(plan) => {
      happening.counts = plan.expected
      if plan.version > 1 { happening.new_version = plan.version }
    }
    :reworded(title, reason) => happening.remark = "Before, it read: {title}\n{reason}"
    :tried(trial, _) => {
      happening.counts = trial.counts
      happening.remark = "Tried on: {trial.place}"
    }
    :ran(counts, _) => happening.counts = counts
    :explained(_, text) | :commented(text) => happening.remark = text
    :offered(_, finding, text) => happening.remark = "{finding.label}.\n{text}"
    :accepted(_, finding) => happening.remark = "{finding.label}."
    :approved(_) | :started | :corrected(_, _) => {}
    :approval_taken_back(reason)
      | :called_off(reason)
      | :handed_over(_, _, reason)
      | :withdrawn(reason)
      | :sent_back(_, reason) => happening.remark = reason
  }

  happening
}

fn kind_of(event: Event) -> Kind {
  match event {
    :planned(plan) if plan.version == 1 => :written
    :planned(_) | :reworded(_, _) => :edited
    :tried(_, true) | :ran(_, true) => :agreed
    :tried(_, false) | :ran(_, false) => :differed
    :approved(_) | :accepted(_, _) => :approved
    :started => :started
    :approval_taken_back(_) | :called_off(_) | :withdrawn(_) | :sent_back(_, _) => :stopped
    :offered(_, _, _) => :offered
    :explained(_, _) | :corrected(_, _) => :explained
    :handed_over(_, _, _) => :handed_over
    :commented(_) => :commented
  }
}

fn deed_of(db: State, event: Event) -> Text {
  match event {
    :planned(plan) if plan.version == 1 => "wrote it up"
    :planned(plan) => "saved version {plan.version}"
    :reworded(_, _) => "reworded it"
    :tried(_, true) => "tried it, and got the expected counts"
    :tried(_, false) => "tried it, and got other counts"
    :approved(version) => "approved version {version}"
    :approval_taken_back(_) => "took back the approval"
    :started => "started the run"
    :called_off(_) => "called off the run"
    :ran(_, true) => "recorded the run, with the expected counts"
    :ran(_, false) => "recorded the run, with a mismatch"
    :explained(table, _) | :offered(table, _, _) => "explained the mismatch in {table}"
    :accepted(table, _) => "accepted the explanation for {table}"
    :sent_back(table, _) => "sent back the explanation for {table}"
    :corrected(tables, correction) =>
      "closed the mismatch in {tables.join(", ")}, by correction #{correction}"
    :handed_over(from, to, _) =>
      "handed it over from {account.name_of(db, from)} to {account.name_of(db, to)}"
    :withdrawn(_) => "withdrew it"
    :commented(_) => "commented"
  }
}

pub data ScriptChange { before: Text, after: Text }

// How a version's script differs from the one before.
export query script_change(user: User, db: State, number: Int, version: Int) -> ScriptChange {
  plans = db.history_of(user, number).filter_map(entry => plan_in(entry.event))
  if not (2 <= version <= plans.size) { fail calls.not_found("There's no such version.") }
  ScriptChange { before: plans[version - 2].script, after: plans[version - 1].script }
}

fn plan_in(event: Event) -> Plan? {
  if event is :planned(plan) { plan } else { none }
}
