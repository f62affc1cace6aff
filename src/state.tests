// These tests break each rule in `State.rules` on purpose. The mutations never do, so nothing else
// would notice if a rule were weakened or removed.
import ../share/counts { Rows, counts_of }
import ../share/findings { Finding }
import ./repair { Acceptance, Explanation, Plan, Run, Script, Trial }

// ## A repair at each stage

const epoch = Moment.epoch()

// Kasia's repair, which should change three rows of stock.
fn written() -> Repair {
  plan = Plan {
    script: "UPDATE stock SET qty = 0 WHERE qty < 0",
    expected: counts_of([("stock", 3)]),
  }

  Repair { author_id: "kasia", written_at: epoch, title: "Fix", reason: "Negative", plan }
}

fn tried(by: Str = "piotr", rows: Rows = 3) -> Repair {
  Repair {
    ..written(),
    trial: Trial { by, at: epoch, place: "Staging", counts: counts_of([("stock", rows)]) },
  }
}

fn approved(by: Str = "marta") -> Repair { Repair { ..tried(), approval: Stamp { by, at: epoch } } }

fn started(by: Str = "kasia") -> Repair { Repair { ..approved(), start: Stamp { by, at: epoch } } }

fn ran(by: Str = "kasia", rows: Rows = 3) -> Repair {
  Repair { ..started(), run: Run { by, at: epoch, counts: counts_of([("stock", rows)]) } }
}

fn offered(by: Str = "kasia", text: Prose = "A late delivery.") -> Repair {
  with_offer(ran(rows: 4), "stock", by: by, text: text)
}

fn with_offer(
  repair: Repair,
  table: TableName,
  by: Str = "kasia",
  at: Moment = epoch,
  finding: Finding = :correct,
  text: Prose = "A late delivery.",
) -> Repair {
  var changed = repair
  if edit changed.run is some(run) { run.offers[table] = Offer { by, at, finding, text } }
  changed
}

// The repair once the explanation that's waiting for stock has been accepted.
fn accepted(repair: Repair, by: Str = "marta", at: Moment = epoch) -> Repair {
  var changed = repair
  if edit changed.run is some(run) and run.offers.swap_remove("stock") is some(offer) {
    acceptance = Acceptance { by, at, finding: offer.finding }
    run.explanations["stock"] = Explanation {
      by: offer.by,
      at: offer.at,
      text: offer.text,
      acceptance,
    }
  }

  changed
}

fn explained() -> Repair { accepted(offered()) }

fn uncorrected() -> Repair {
  accepted(with_offer(ran(rows: 4), "stock", finding: :needs_correcting))
}

fn withdrawn(repair: Repair, by: Str) -> Repair {
  Repair { ..repair, withdrawal: Stamp { by, at: epoch } }
}

// The repair after an edit of its script, with no trial or approval.
fn edited() -> Repair {
  with_plan(written(), Plan { ..written().plan, version: 2, script: "SELECT 1" })
}

fn with_plan(repair: Repair, plan: Plan) -> Repair {
  Repair { ..repair, plan, editor_ids: ids(["kasia"]) }
}

fn ids(people: List<Text>) -> Set<Text> { Set.of(people) }

fn handed(repair: Repair, to: Str) -> Repair {
  Repair { ..repair, author_id: to, first_author_id: "kasia" }
}

fn correcting(original: Int, repair: Repair) -> Repair { Repair { ..repair, corrects: original } }

fn corrected(repair: Repair, by: Int) -> Repair {
  var changed = repair
  if edit changed.run is some(run) { run.corrected_by["stock"] = by }
  changed
}

// ## Trying a change

fn entry_by(user_id: Str, event: Event = :commented("Hello")) -> Entry {
  Entry { by: user_id, at: epoch, event }
}

// The version of repair 1 that each of these people knows.
type Known = List<(Text, Int)>

// Returns the rule that this edit breaks, or none. Marta is a lead, and Agata is the admin.
fn broken_by(
  user_id: Str,
  repairs: [Repair],
  make_edit: fn(edit State),
  knowing: Known = [],
) -> Text? {
  var before = State {}
  before.names.insert("kasia", "Kasia")
  before.names.insert("piotr", "Piotr")
  for (id, version) in knowing { before.known_versions.insert((id, 1), version) }
  for i, repair in repairs {
    before.repairs.insert(i + 1, repair)
    first = Plan { ..repair.plan, version: 1 }
    before.history.insert((i + 1, 1), entry_by(repair.written_up_by(), event: :planned(first)))
  }

  role: Role = match user_id {
    "agata" => :admin
    "marta" => :lead
    else => :developer
  }

  var after = copy before, tx = saved_state.fake_tx(user_id, epoch, role.rank())
  make_edit(edit after)
  saved_state.run_rules(before, after, edit tx)
  tx.broken_rule.map(error => "{error.text()}")
}

// The same for saving `changed` as repair 1, with these events in its history.
fn telling(
  user_id: Str,
  repairs: [Repair],
  changed: Repair,
  events: [Event],
  knowing: Known = [],
) -> Text? {
  broken_by(user_id, repairs, knowing: knowing, db => {
    db.repairs.put(1, changed)
    for event in events {
      db.history.put((1, db.history.count_under(1) + 1), entry_by(user_id, event: event))
    }
  })
}

// The same with the event that fits the change.
fn saving(user_id: Str, repairs: [Repair], changed: Repair) -> Text? {
  telling(user_id, repairs, changed, [event_for(repairs.first(), changed)])
}

fn event_for(earlier: Repair?, now: Repair) -> Event {
  was = earlier else return :planned(now.plan)
  if now.author_id != was.author_id { return :handed_over(was.author_id, now.author_id, "Why") }
  if now.plan != was.plan { return :planned(now.plan) }
  if now.title != was.title { return :reworded(was.title, was.reason) }
  if now.withdrawal != was.withdrawal { return :withdrawn("Why") }
  if now.run is some(run) and now.run != was.run {
    if run.offers.get("stock") is some(it) { return :offered("stock", it.finding, it.text) }
    if run.explanations.get("stock")?.acceptance is some(it) {
      return :accepted("stock", it.finding)
    }

    if offer_on(was, "stock") is not none { return :sent_back("stock", "Why") }
    return :ran(run.counts, run.counts == now.plan.expected)
  }

  if now.start != was.start {
    return if now.start is none { :called_off("Why") } else { :started }
  }

  if now.approval != was.approval {
    return if now.approval is none { :approval_taken_back("Why") } else { :approved(1) }
  }

  trial = now.trial else return :commented("Hello")
  :tried(trial, trial.counts == now.plan.expected)
}

const entry_is_true = "an entry goes last in the history, and is true"

// ## Names

test "only an admin gives, changes or removes someone else's name" {
  rule = "only an admin gives, changes or removes someone else's name"
  expect broken_by(each("olek", "agata"), [], db => db.names.put("olek", "Olek")) is none
  expect broken_by("agata", [], db => db.names.remove("kasia")) is none

  other = each("piotr", "marta")
  expect broken_by(other, [], db => db.names.put(each("kasia", "olek"), "Olek")) == rule
  expect broken_by(other, [], db => db.names.remove("kasia")) == rule
}

test "no account is given a name that another has" {
  rule = "no account is given a name that another has"
  expect broken_by("agata", [], db => db.names.put("olek", "Kasia Nowak")) is none
  expect broken_by("agata", [], db => db.names.put("kasia", "KASIA")) is none
  expect broken_by("agata", [], db => db.names.put("agata", "Kasia")) is none
  expect broken_by("agata", [], db => db.names.put(each("piotr", "olek"), " KASIA")) == rule
  expect broken_by("piotr", [], db => db.names.put("piotr", "Kasia")) == rule
}

// ## Write-ups

test "no repair is deleted" {
  expect broken_by("kasia", [written()], db => db.repairs.remove(1)) == "no repair is deleted"
}

test "only its author writes or edits a repair" {
  rule = "only its author writes or edits a repair"
  retitled = Repair { ..written(), title: "Another" }
  expect saving("kasia", [], retitled) is none and saving("kasia", [written()], retitled) is none
  expect saving("marta", [], retitled) == rule and saving("marta", [written()], retitled) == rule
  expect saving(each("kasia", "marta"), [written()], handed(each(retitled, edited()), "marta"))
    == rule
}

test "a repair remembers just who wrote its versions" {
  rule = "a repair remembers just who wrote its versions"
  expect saving("kasia", [written()], edited()) is none
  expect saving("kasia", [written()], Repair { ..edited(), editor_ids: Set() }) == rule
  expect saving("kasia", [edited()], Repair { ..edited(), editor_ids: Set() }) == rule
  expect saving("kasia", [written()], Repair { ..written(), editor_ids: ids(["kasia"]) }) == rule
  expect saving("kasia", [written()], Repair { ..edited(), editor_ids: ids(["kasia", "piotr"]) })
    == rule

  inherited = Repair { ..written(), first_author_id: "piotr" }
  expect saving("kasia", [], each(inherited, Repair { ..written(), editor_ids: ids(["piotr"]) }))
    == rule
  expect saving("kasia", [written()], inherited) == rule
  expect saving("kasia", [inherited], written()) == rule
  expect saving("marta", [written()], Repair { ..written(), author_id: "piotr" }) == rule
}

// Kasia has it now, but Marta wrote it up, or else saved a later version.
fn written_by_marta(repair: Repair, is_first: Bool) -> Repair {
  if is_first { return Repair { ..repair, first_author_id: "marta" } }
  Repair { ..repair, editor_ids: ids(["marta"]) }
}

test "nobody vouches for a repair that they wrote, though it's no longer theirs" {
  is_first = each(true, false)
  steps: List<(Repair, Repair, Text)> = [
    (written(), tried(by: "marta"), "a trial is entered by someone other than the author"),
    (tried(), approved(), "only a lead approves, and never their own repair"),
    (offered(), explained(), "a lead who wrote neither decides on an explanation"),
    (offered(), ran(rows: 4), "a lead who wrote neither decides on an explanation"),
  ]

  for (was, now, rule) in steps {
    expect saving("marta", [written_by_marta(was, is_first)], written_by_marta(now, is_first))
      == rule
  }

  own_trial = written_by_marta(tried(by: "marta"), is_first)
  vouched = Repair { ..own_trial, approval: approved(by: "agata").approval }
  expect saving("agata", [own_trial], vouched)
    == "an approved repair has a colleague's trial that matches"
  expect not has_second_person(vouched)
  expect not has_second_person(written_by_marta(approved(), is_first))
}

test "a write-up lists the tables found in its script" {
  rule = "a write-up lists the tables found in its script"
  script: Script = "DELETE FROM stock; DELETE FROM prices"
  partial = Repair { ..written(), plan: Plan { ..written().plan, script } }
  expect saving("kasia", [], partial) == rule
  expect saving("kasia", [partial], Repair { ..partial, title: "Another" }) == rule
  expect saving("kasia", [written()], with_plan(partial, Plan { ..partial.plan, version: 2 }))
    == rule

  relisted = Plan { ..written().plan, version: 2, expected: counts_of([("prices", 3)]) }
  expect saving("kasia", [written()], with_plan(written(), relisted)) == rule

  // One that's already saved can be tried, withdrawn or mended.
  mended = Plan { version: 2, script, expected: counts_of([("stock", 3), ("prices", 0)]) }
  expect saving("piotr", [partial], Repair { ..partial, trial: tried().trial }) is none
  expect saving("kasia", [partial], withdrawn(partial, "kasia")) is none
  expect saving("kasia", [partial], with_plan(partial, mended)) is none
}

test "an edit cancels the trial and the approval" {
  rule = "an edit cancels the trial and the approval"
  old_plan = Plan { ..written().plan, version: 2 }
  plan = if each(true, false) {
    Plan { ..old_plan, script: "SELECT 1" }
  } else {
    Plan { ..old_plan, expected: counts_of([("stock", 3), ("audit", 0)]) }
  }

  expect saving("kasia", [tried()], with_plan(written(), plan)) is none
  expect saving("kasia", [tried()], with_plan(tried(), plan)) == rule
  expect saving("kasia", [approved()], with_plan(Repair { ..approved(), trial: none }, plan))
    == rule
  expect saving("kasia", [tried()], with_plan(written(), Plan { ..plan, version: 1 })) == rule
}

// ## Handovers and withdrawals

test "only a lead hands a repair over, before its run starts" {
  rule = "only a lead hands a repair over, before its run starts"
  for was in [written(), tried(rows: 4), approved()] {
    expect saving("marta", [was], handed(was, "olek")) is none
    expect saving("agata", [was], handed(was, "agata")) is none
  }

  expect saving(each("kasia", "piotr"), [written()], handed(written(), "piotr")) == rule
  for was in [started(), ran(), Repair { ..ran(), start: none }, withdrawn(written(), "kasia")] {
    expect saving("marta", [was], handed(was, "olek")) == rule
  }
}

test "a handover changes only the author" {
  for now in [written(), tried(), started(), withdrawn(approved(), "marta")] {
    expect saving("marta", [approved()], handed(now, "olek"))
      == "a handover changes only the author"
  }
}

test "a handover leaves no repair approved on its author's own word" {
  expect saving("marta", [tried()], handed(tried(), "piotr")) is none
  expect saving("marta", [approved()], handed(approved(), "piotr"))
    == "an approved repair has a colleague's trial that matches"
  expect saving("marta", [approved()], handed(approved(), "marta"))
    == "nothing is run on its author's word alone"
}

test "the author or a lead withdraws a repair, before its run and for good" {
  rule = "the author or a lead withdraws a repair, before its run and for good"
  expect saving("kasia", [approved()], withdrawn(approved(), "kasia")) is none
  expect saving("marta", [written()], withdrawn(written(), "marta")) is none
  expect saving("piotr", [written()], withdrawn(written(), each("kasia", "piotr"))) == rule
  expect saving("kasia", [started()], withdrawn(started(), "kasia")) == rule
  expect saving("kasia", [withdrawn(written(), "kasia")], written()) == rule
  expect saving("kasia", [withdrawn(approved(), "kasia")], withdrawn(started(), "kasia")) == rule
}

// ## Trials

test "a trial is entered by someone other than the author" {
  rule = "a trial is entered by someone other than the author"
  expect saving("piotr", [written()], tried(rows: each(3, 4))) is none
  expect saving("kasia", [written()], tried(by: each("kasia", "piotr"))) == rule
  expect saving("kasia", [], tried()) == rule
  expect saving("kasia", [tried(rows: 4)], tried()) == rule
}

test "a trial stands until an edit, or a new one before approval" {
  rule = "a trial stands until an edit, or a new one before approval"
  expect saving("piotr", [tried(rows: 4)], tried()) is none
  expect saving("kasia", [tried()], edited()) is none
  expect saving(each("kasia", "piotr", "marta"), [tried(rows: 4)], written()) == rule
  expect saving("kasia", [tried()], Repair { ..written(), title: "Another" }) == rule
  expect saving("piotr", [approved()], Repair { ..approved(), trial: tried(rows: 4).trial }) == rule
  expect saving("marta", [approved()], tried(by: "marta")) == rule
  expect saving("marta", [written()], Repair { ..approved(), trial: tried(by: "marta").trial })
    == rule
}

// ## Approvals

test "only a lead approves, and never their own repair" {
  rule = "only a lead approves, and never their own repair"
  expect saving("marta", [tried()], approved()) is none
  expect saving("piotr", [tried()], approved(by: each("piotr", "marta"))) == rule
  expect saving("marta", [Repair { ..tried(), author_id: "marta" }], Repair {
    ..approved(),
    author_id: "marta",
  }) == rule
}

test "only a lead or an edit ends an approval" {
  rule = "only a lead or an edit ends an approval"
  expect saving("marta", [approved()], tried()) is none
  expect saving("kasia", [approved()], edited()) is none
  expect saving(each("kasia", "piotr"), [approved()], tried()) == rule
  expect saving("kasia", [approved()], Repair { ..tried(), title: "Another" }) == rule
  expect saving("marta", [approved(by: "agata")], approved()) == rule
}

test "an approved repair has a colleague's trial that matches" {
  rule = "an approved repair has a colleague's trial that matches"
  spilled = Trial {
    by: "piotr",
    at: epoch,
    place: "Staging",
    counts: counts_of([("stock", 3), ("audit", 1)]),
  }

  for was in [
    written(),
    tried(rows: 4),
    tried(by: "kasia"),
    Repair { ..written(), trial: spilled },
  ] {
    expect saving("marta", [was], Repair { ..was, approval: approved().approval }) == rule
  }
}

// ## Runs

test "a repair is run only as it was approved" {
  rule = "a repair is run only as it was approved"
  expect saving("kasia", [approved()], started()) is none
  expect saving("kasia", [tried()], Repair { ..started(), approval: none }) == rule
  expect saving("piotr", [approved()], started(by: each("kasia", "piotr"))) == rule

  plan = Plan { ..written().plan, version: 2, script: "SELECT 1" }
  expect saving("kasia", [started()], with_plan(written(), plan)) == rule
  expect saving("marta", [ran()], Repair { ..ran(), approval: none }) == rule
}

test "a run's counts are recorded once, by its author or a lead" {
  rule = "a run's counts are recorded once, by its author or a lead"
  expect saving("kasia", [started()], ran(rows: 4)) is none
    and saving("marta", [started()], ran(by: "marta")) is none
  expect saving("piotr", [started()], ran(by: each("kasia", "piotr"))) == rule
  expect saving("kasia", [approved()], Repair { ..ran(), start: none }) == rule
  expect saving("kasia", [ran(rows: 4)], ran()) == rule
    and saving("kasia", [ran()], started()) == rule
}

test "the author or a lead calls off a run, before it's recorded" {
  rule = "the author or a lead calls off a run, before it's recorded"
  expect saving(each("kasia", "marta"), [started()], approved()) is none
  expect saving("piotr", [started()], approved()) == rule
  expect saving("kasia", [each(started(), ran())], Repair { ..ran(), start: none }) == rule
  expect saving("kasia", [started(by: "marta")], started()) == rule
}

test "nothing is run on its author's word alone" {
  expect has_second_person(written()) and has_second_person(ran())
  expect not has_second_person(Repair { ..started(), approval: none })
  expect not has_second_person(Repair { ..ran(), approval: approved(by: "kasia").approval })
  expect not has_second_person(Repair { ..ran(), trial: tried(by: "kasia").trial })
}

// ## Holds

test "no repair is approved or started while its table is held" {
  rule = "no repair is approved or started while its table is held"
  for harmless in [ran(), explained(), tried(rows: 4)] {
    expect saving("marta", [tried(), harmless], approved()) is none
  }

  mismatched =
    each(ran(rows: 0), ran(rows: 4), offered(), uncorrected(), with_offer(uncorrected(), "stock"))
  expect saving("marta", [tried(), explained(), mismatched], approved()) == rule
  expect saving("kasia", [approved(), mismatched], started()) == rule
  expect saving("kasia", [started(), mismatched], ran()) is none
}

test "a hold covers a table that a script only names" {
  rule = "no repair is approved or started while its table is held"
  (script, broken) = each<(Script, Text?)>(("-- STOCK", rule), ("-- restock", none))
  plan = Plan { script, expected: counts_of([("prices", 3)]) }
  trial = tried().trial.map(it => Trial { ..it, counts: plan.expected })
  mismatched = each(ran(rows: 4), uncorrected())
  expect saving("marta", [Repair { ..tried(), plan, trial }, mismatched], Repair {
    ..approved(),
    plan,
    trial,
  }) == broken

  expect saving("kasia", [Repair { ..approved(), plan, trial }, mismatched], Repair {
    ..started(),
    plan,
    trial,
  }) == broken
}

test "only a correction that's awaited gets past a hold, and never an unexplained one" {
  rule = "no repair is approved or started while its table is held"
  steps: List<(Text, Repair, Repair)> = [
    ("marta", tried(), approved()), ("kasia", approved(), started()),
  ]
  for (user_id, earlier, later) in steps {
    (was, now) = (correcting(2, earlier), correcting(2, later))
    expect saving(user_id, [was, uncorrected(), uncorrected()], now) is none
    expect saving(user_id, [was, uncorrected(), offered()], now) == rule
    expect saving(user_id, [was, explained(), uncorrected()], now) == rule
    expect saving(user_id, [was, offered()], now) == rule
  }
}

// ## Explanations

test "the author or a lead explains a mismatch" {
  rule = "the author or a lead explains a mismatch"
  expect saving("kasia", [ran(rows: 4)], offered()) is none
  expect saving("marta", [each(ran(rows: 4), offered())], offered(by: "marta")) is none
  expect saving("piotr", [ran(rows: 4)], offered(by: each("kasia", "piotr"))) == rule
  expect saving("marta", [offered()], offered(text: "Something else.")) == rule
}

test "a lead who wrote neither decides on an explanation" {
  rule = "a lead who wrote neither decides on an explanation"
  expect saving("marta", [offered()], explained()) is none
  expect saving("marta", [offered()], ran(rows: 4)) is none

  // Each is who decides, the repair's author, and the explanation's writer.
  barred: List<(Text, Text, Text)> = [
    ("kasia", "kasia", "marta"), ("piotr", "kasia", "kasia"), ("marta", "kasia", "marta"),
    ("agata", "agata", "marta"),
  ]
  for (user_id, author_id, writer) in barred {
    was = Repair { ..offered(by: writer), author_id }
    expect saving(user_id, [was], accepted(was, by: user_id)) == rule
    expect saving(user_id, [was], Repair { ..ran(rows: 4), author_id }) == rule
  }

  reworded = accepted(offered(text: "Something else."))
  expect saving("agata", [offered()], explained()) == rule
  expect saving("marta", [offered()], uncorrected()) == rule
  expect saving("marta", [uncorrected()], explained()) == rule
  expect saving("marta", [each(ran(rows: 4), offered(), explained())], reworded) == rule
  expect saving(each("kasia", "marta"), [explained()], ran(rows: 4)) == rule
}

test "only an open mismatch is explained" {
  rule = "only an open mismatch is explained"
  expect saving("kasia", [ran()], with_offer(ran(), "stock")) == rule
  expect saving("kasia", [ran(rows: 4)], with_offer(offered(), "prices")) == rule
  expect saving("kasia", [started()], each(offered(), explained())) == rule

  reopened = with_offer(explained(), "stock", text: "Something else.")
  expect saving("kasia", [explained()], reopened) == rule
  expect saving("marta", [reopened], accepted(reopened)) == rule
}

// ## Corrections

test "a correction is linked for good to a repair that awaited one" {
  rule = "a correction is linked for good to a repair that awaited one"
  (original, broken) =
    each<(Repair, Text?)>((uncorrected(), none), (offered(), rule), (explained(), rule))
  expect broken_by("kasia", [original], db => {
    db.repairs.put(2, correcting(1, written()))
    db.history.put((2, 1), entry_by("kasia", event: :planned(written().plan)))
  }) == broken

  linked = correcting(2, written())
  expect saving("kasia", [], linked) == rule
  expect saving("kasia", [written(), uncorrected()], linked) == rule
  expect saving("kasia", [linked, uncorrected()], written()) == rule
}

test "a correction is approved or started only while it's awaited" {
  rule = "a correction is approved or started only while it's awaited"
  (user_id, earlier, later) =
    each<(Text, Repair, Repair)>(("marta", tried(), approved()), ("kasia", approved(), started()))
  (was, now) = (correcting(2, earlier), correcting(2, later))
  expect saving(user_id, [was, uncorrected()], now) is none
  for closed in [explained(), corrected(uncorrected(), 3)] {
    expect saving(user_id, [was, closed], now) == rule
    expect saving("kasia", [correcting(2, started()), closed], correcting(2, ran())) is none
  }

  // Its original awaits one in stock, which this names but doesn't list.
  plan = Plan { script: "-- stock", expected: counts_of([("prices", 3)]) }
  expect saving(user_id, [Repair { ..was, plan }, uncorrected()], Repair { ..now, plan }) == rule
}

test "no start leaves two corrections of one repair running" {
  (was, now) = (correcting(2, approved()), correcting(2, started()))
  expect saving("kasia", [was, uncorrected(), now], now)
    == "no start leaves two corrections of one repair running"
  for other in [was, correcting(2, ran()), correcting(4, started()), started()] {
    expect saving("kasia", [was, uncorrected(), other], now) is none
  }

  expect saving("marta", [correcting(2, tried()), uncorrected(), now], was) is none
}

// Records the run of `correction`, as repair 2, and saves repair 1 as corrected by it.
fn closing(original: Repair, correction: Repair, event: Event = :corrected(["stock"], 2)) -> Text? {
  running = Repair { ..correction, run: none }
  broken_by("kasia", [original, running], db => {
    db.repairs.put(2, correction)
    db.history.put((2, 2), entry_by("kasia", event: event_for(running, correction)))
    db.repairs.put(1, corrected(original, 2))
    db.history.put((1, 2), entry_by("kasia", event: event))
  })
}

test "a table is corrected once, by a correction that put it right" {
  rule = "a table is corrected once, by a correction that put it right"
  expect closing(uncorrected(), correcting(1, ran())) is none

  idle = Repair {
    ..ran(rows: 0),
    plan: Plan { ..written().plan, expected: counts_of([("stock", 0)]) },
  }

  for correction in [ran(), correcting(1, ran(rows: 4)), correcting(1, idle)] {
    expect closing(uncorrected(), correction) == rule
  }

  for original in [offered(), explained(), corrected(uncorrected(), 3)] {
    expect closing(original, correcting(1, ran())) == rule
  }

  expect saving("marta", [corrected(uncorrected(), 2)], uncorrected()) == rule
}

test "putting a table right closes the original's mismatch" {
  steps: List<(Text, Repair, Repair)> = [
    ("kasia", started(), ran()), ("marta", offered(), explained()),
  ]
  for (user_id, was, now) in steps {
    expect saving(user_id, [correcting(2, was), uncorrected()], correcting(2, now))
      == "putting a table right closes the original's mismatch"
  }
}

test "the original's history tells which correction closed which tables" {
  (original, correction) = (uncorrected(), correcting(1, ran()))
  expect closing(original, correction, event: :commented("Hello"))
    == "each step has an entry of its own"
  untrue: List<Event> = [
    :corrected(["stock"], 3),
    :corrected(["stock", "prices"], 2),
    :corrected([], 2),
  ]
  for event in untrue {
    expect closing(original, correction, event: event) == entry_is_true
  }
}

// ## The history

test "each step carries the time that it was saved" {
  rule = "each step carries the time that it was saved"
  at = epoch + each(1ms, -1ms)
  expect saving("kasia", [], Repair { ..written(), written_at: at }) == rule
  expect saving("kasia", [Repair { ..written(), written_at: at }], written()) == rule

  trial = tried().trial.map(it => Trial { ..it, at })
  expect saving("piotr", [written()], Repair { ..written(), trial }) == rule
  expect saving("marta", [tried()], Repair { ..tried(), approval: Stamp { by: "marta", at } })
    == rule

  stamp = Stamp { by: "kasia", at }
  expect saving("kasia", [approved()], Repair { ..approved(), start: stamp }) == rule
  expect saving("kasia", [written()], Repair { ..written(), withdrawal: stamp }) == rule

  run = ran().run.map(it => Run { ..it, at })
  expect saving("kasia", [started()], Repair { ..started(), run }) == rule
  expect saving("kasia", [ran(rows: 4)], with_offer(ran(rows: 4), "stock", at: at)) == rule
  expect saving("marta", [offered()], accepted(offered(), at: at)) == rule
}

test "every change to a repair is in its history" {
  retitled = Repair { ..written(), title: "Another" }
  expect broken_by("kasia", [written()], db => db.repairs.put(1, retitled))
    == "every change to a repair is in its history"
}

test "the history is only added to, in one's own name" {
  rule = "the history is only added to, in one's own name"
  expect broken_by("piotr", [written()], db => db.history.put((1, 2), entry_by("piotr"))) is none
  expect broken_by("piotr", [written()], db => db.history.put((1, 2), entry_by("kasia"))) == rule
  expect broken_by("piotr", [written()], db => db.history.put((1, 1), entry_by("piotr"))) == rule
  expect broken_by("kasia", [written()], db => db.history.remove((1, 1))) == rule
}

test "only someone who is signed in takes a step" {
  expect saving("", [written()], tried(by: "")) == "only someone who is signed in takes a step"
}

// A fair change of each kind: who makes it, and the repair before and after.
fn fair_changes() -> List<(Text, Repair, Repair)> {
  [
    ("kasia", approved(), edited()),
    ("kasia", approved(), Repair { ..approved(), title: "Another" }),
    ("piotr", written(), tried()),
    ("marta", tried(), approved()),
    ("marta", approved(), tried()),
    ("kasia", approved(), started()),
    ("kasia", started(), approved()),
    ("kasia", started(), ran()),
    ("kasia", ran(rows: 4), offered()),
    ("marta", offered(), explained()),
    ("marta", offered(), ran(rows: 4)),
    ("marta", approved(), handed(approved(), "olek")),
    ("kasia", written(), withdrawn(written(), "kasia")),
  ]
}

test "no step is told of as well as the one that was taken" {
  for i, (user_id, was, now) in fair_changes() {
    expect saving(user_id, [was], now) is none
    for j, (_, other_was, other_now) in fair_changes() {
      events = [event_for(was, now), event_for(other_was, other_now)]
      if i != j { expect telling(user_id, [was], now, events) == entry_is_true }
    }
  }
}

test "an entry's details are those that were saved" {
  (trial, four) = (tried().trial else panic("it was tried"), counts_of([("stock", 4)]))
  skipping = Repair { ..edited(), plan: Plan { ..edited().plan, version: 3 } }
  untrue: List<(Text, Repair, Repair, Event)> = [
    ("kasia", written(), edited(), :planned(Plan { ..edited().plan, script: "SELECT 2" })),
    ("kasia", written(), skipping, :planned(skipping.plan)),
    (
      "kasia",
      written(),
      Repair { ..written(), title: "Another" },
      :reworded("Another", "Negative"),
    ),
    ("kasia", written(), Repair { ..written(), reason: "Another" }, :reworded("Fix", "Another")),
    ("piotr", written(), tried(), :tried(trial, false)),
    ("piotr", written(), tried(rows: 4), :tried(trial, true)),
    ("marta", tried(), tried(), :tried(trial, true)),
    ("marta", tried(), approved(), :approved(2)),
    ("kasia", started(), ran(rows: 4), :ran(four, true)),
    ("kasia", started(), ran(), :ran(four, false)),
    ("kasia", ran(rows: 4), offered(), :offered("stock", :correct, "Something else.")),
    ("kasia", ran(rows: 4), offered(), :explained("stock", "A late delivery.")),
    ("kasia", ran(rows: 4), offered(), :offered("stock", :needs_correcting, "A late delivery.")),
    ("marta", offered(), explained(), :accepted("stock", :needs_correcting)),
    ("marta", offered(), explained(), :accepted("prices", :correct)),
    ("marta", explained(), explained(), :accepted("stock", :correct)),
    ("marta", written(), handed(written(), "olek"), :handed_over("piotr", "olek", "Why")),
    ("marta", written(), handed(written(), "olek"), :handed_over("kasia", "piotr", "Why")),
    ("marta", written(), written(), :handed_over("kasia", "kasia", "Why")),
  ]

  for (user_id, was, now, event) in untrue {
    expect telling(user_id, [was], now, [event]) == entry_is_true
  }

  expect saving("kasia", [], Repair { ..written(), plan: edited().plan }) == entry_is_true
  expect telling("kasia", [], written(), [:planned(edited().plan)]) == entry_is_true
}

test "an entry goes last in the history of a repair that exists" {
  key = each((1, 0), (1, 3), (2, 1))
  expect broken_by("piotr", [written()], db => db.history.put(key, entry_by("piotr")))
    == entry_is_true
}

test "each step has an entry of its own" {
  for (user_id, was, now) in fair_changes() {
    expect telling(user_id, [was], now, [:commented("Hello")])
      == "each step has an entry of its own"
  }
}

// ## Known versions

test "only its reader moves a known version on, to one that exists" {
  rule = "only its reader moves a known version on, to one that exists"
  knowing: Known = [("piotr", 2), ("marta", 1)]
  expect broken_by("olek", [edited()], db => db.known_versions.put(("olek", 1), each(1, 2))) is none
  expect broken_by(
    "marta",
    [edited()],
    db => db.known_versions.put(("marta", 1), 2),
    knowing: knowing,
  ) is none

  for (key, version) in [
    (("piotr", 1), 1), (("piotr", 1), 3), (("piotr", 2), 1), (("marta", 1), 2),
  ] {
    expect broken_by(
      "piotr",
      [edited()],
      db => db.known_versions.put(key, version),
      knowing: knowing,
    ) == rule
  }

  expect broken_by(
    "piotr",
    [edited()],
    db => db.known_versions.remove(("piotr", 1)),
    knowing: knowing,
  ) == rule
}

const knows_its_version = "nobody tries, approves or starts a newer version than they know"

test "nobody tries or approves a newer version than they know" {
  rule = knows_its_version
  retried = Repair { ..edited(), trial: tried().trial }
  steps: List<(Text, Repair, Repair, Event)> = [
    ("piotr", edited(), retried, event_for(edited(), retried)),
    ("marta", retried, Repair { ..retried, approval: approved().approval }, :approved(2)),
  ]

  for (user_id, was, now, event) in steps {
    expect telling(user_id, [was], now, [event], knowing: [(user_id, 1)]) == rule
    expect telling(user_id, [was], now, [event], knowing: [(user_id, 2), ("olek", 1)]) is none
  }
}

test "nobody starts a newer version than they know" {
  rule = knows_its_version

  // Kasia wrote version 1, and Olek wrote none.
  (user_id, knowing, broken) = each<(Text, Known, Text?)>(
    ("kasia", [], rule),
    ("kasia", [("kasia", 1), ("olek", 2)], rule),
    ("kasia", [("kasia", 2)], none),
    ("olek", [("kasia", 1)], none),
    ("olek", [("olek", 1)], rule),
    ("olek", [("olek", 2)], none),
  )

  was = handed(Repair { ..approved(), plan: edited().plan }, user_id)
  now = Repair { ..was, start: started(by: user_id).start }
  expect telling(user_id, [was], now, [:started], knowing: knowing) == broken
}
