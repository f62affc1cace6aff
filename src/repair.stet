// A repair, as it's saved.
import codec
import sha256
import ../share/counts { Counts, TableName }
import ../share/findings { Finding }
import ../share/stages { Stage }

// A form shows the message that follows each `where`.
pub type Title = Text
  where not it.is_blank() and it.char_count() <= 120, "Enter a title of up to 120 characters."

pub type Prose = Text
  where not it.is_blank() and it.char_count() <= 4_000,
    "Write something, in up to 4,000 characters."

pub type Place = Text
  where not it.is_blank() and it.char_count() <= 200, "Say where, in up to 200 characters."

pub type Script = Text where not it.is_blank() and it.size <= 200_000

// What a trial and an approval cover. Each edit makes a new version, starting from 1.
pub data Plan { version: Int = 1, script: Script, expected: Counts }

// What `sha256sum` prints for the script, to check a copy of it by.
pub fn Plan.fingerprint(self) -> Text { codec.hex(sha256.sha256(@script)) }

// Who took a step, and when.
pub data Stamp { by: Text, at: Moment }

pub data Trial { by: Text, at: Moment, place: Place, counts: Counts }

// An explanation that no lead has decided on.
pub data Offer { by: Text, at: Moment, finding: Finding, text: Prose }

pub data Acceptance { by: Text, at: Moment, finding: Finding }

// One that counts. It has no acceptance if it was saved before explanations needed one.
pub data Explanation { by: Text, at: Moment, text: Prose, acceptance: Acceptance? = none }

// What the script changed in the real database.
pub data Run {
  by: Text,
  at: Moment,
  counts: Counts,
  explanations: Map<TableName, Explanation> = Map(),  // the latest that was accepted
  offers: Map<TableName, Offer> = Map(),
  corrected_by: Map<TableName, Int> = Map(),  // the correction that closed its mismatch
}

pub data Repair {
  author_id: Text,
  written_at: Moment,
  title: Title,
  reason: Prose,
  plan: Plan,
  trial: Trial? = none,  // the latest one of this plan
  approval: Stamp? = none,
  start: Stamp? = none,
  run: Run? = none,
  withdrawal: Stamp? = none,
  corrects: Int? = none,          // the original's number, if this is a correction
  first_author_id: Text? = none,  // none until it's handed over

  // Who saved its later versions. Before there were handovers, only its first author could.
  editor_ids: Set<Text> = Set(),
}

pub fn Repair.written_up_by(self) -> Text { @first_author_id else @author_id }

// Whether they wrote any version of its script and counts.
pub fn Repair.was_written_by(self, user_id: Str) -> Bool {
  user_id == @written_up_by() or @editor_ids.has(user_id)
}

// Nobody vouches for their own repair, and handing it on doesn't make its writer a second person.
pub fn Repair.is_own(self, user_id: Str) -> Bool {
  user_id == @author_id or @was_written_by(user_id)
}

// Whether its run may still be recorded one day.
pub fn Repair.is_runnable(self) -> Bool { @run is none and @withdrawal is none }

pub fn Repair.stage(self) -> Stage {
  if @run is some(run) {
    if not @unexplained().is_empty() { return :mismatch }
    if not @uncorrected().is_empty() { return :needs_correcting }
    if not run.corrected_by.is_empty() { return :corrected }
    return if counts.agree(@plan.expected, run.counts) { :done } else { :explained }
  }

  if @withdrawal is not none { return :withdrawn }
  if @start is not none { return :running }
  if @approval is not none { return :approved }
  trial = @trial else return :needs_trial
  if not counts.agree(@plan.expected, trial.counts) { return :trial_differs }

  // It may have been handed to the person who tried it.
  if @is_own(trial.by) { :needs_trial } else { :needs_approval }
}

// The tables that it lists, and any others that its real run changed.
pub fn Repair.tables(self) -> List<TableName> {
  run = @run else return @plan.expected.keys()
  counts.tables_in(@plan.expected, run.counts)
    .filter(table => @plan.expected.has(table) or counts.rows_in(run.counts, table) > 0)
}

// The tables whose real counts weren't the expected ones, and that have no accepted explanation.
pub fn Repair.unexplained(self) -> List<TableName> {
  claim every table: TableName {
    result.has(table)
      == (@run is some(real)
        and (@plan.expected.get(table) else 0) != (real.counts.get(table) else 0)
        and not real.explanations.has(table))
  }

  run = @run else return []
  counts.differing(@plan.expected, run.counts).filter(table => not run.explanations.has(table))
}

// The tables whose data was found to need correcting, and still does.
pub fn Repair.uncorrected(self) -> List<TableName> {
  claim every table: TableName {
    result.has(table) == (@awaits(table) == some(Awaited.correction))
  }

  run = @run else return []
  run.explanations.keys().filter(table => @awaits(table) is some(:correction))
}

pub type Awaited = explanation | correction

// Returns none if the table has no mismatch, or one that's closed.
pub fn Repair.awaits(self, table: TableName) -> Awaited? {
  run = try @run
  if counts.rows_in(@plan.expected, table) == counts.rows_in(run.counts, table) { return none }
  explanation = run.explanations.get(table) else return :explanation
  if run.corrected_by.has(table) { return none }
  if explanation.acceptance?.finding is some(:needs_correcting) { :correction } else { none }
}

// Whether it has a mismatch in this table that isn't closed.
pub fn Repair.has_open_mismatch(self, table: TableName) -> Bool { @awaits(table) is not none }

// Whether this repair, if it's a correction, has done its job on the table.
pub fn Repair.has_put_right(self, table: TableName) -> Bool {
  @run is not none and counts.rows_in(@plan.expected, table) > 0 and not @has_open_mismatch(table)
}

// The explanation that's waiting for a lead's decision. One lapses if a correction closes its
// mismatch.
pub fn Repair.waiting_on(self, table: TableName) -> Offer? {
  if @has_open_mismatch(table) { @run?.offers.get(table) } else { none }
}

// A table that's on hold, and the repair whose mismatch is the cause.
pub data Hold { table: TableName, number: Int, awaits: Awaited }

// What other repairs put in the way of approving this one, or of starting its run.
pub data Obstacles {
  holds: List<Hold> = [],
  unawaited_by: Int? = none,  // its original, if that awaits no correction in a table that it lists

  // The first of its original's corrections that's running, which may be this one. That never
  // stops it, since a repair that's running isn't started again.
  running_correction: Int? = none,
}
