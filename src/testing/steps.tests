// A repair's steps, each taken as a page that's up to date would take it.
import calls { Edit, Seen }
import server/scenarios { TestClient }
import ../../share/counts { Rows, TableName }
import ../../share/findings { Finding }
import ../../share/stages { Stage }
import ../approvals
import ../count_lines { CountLine }
import ../desk
import ../handovers
import ../permissions { Step }
import ../repair { Prose, Title }
import ../repairs
import ../runs
import ../state { Revision }
import ../trials { Version }
import ../write_ups { WriteUp }
import ./accounts { id_of, signed_in }
import ./samples { expecting, lines, recall }

// ## Looking

// What a page that's up to date would send.
pub fn latest(member: TestClient, number: Int) -> Seen<Revision> {
  Seen.of(member.send(Server.repairs.one(number)).revision)
}

pub fn stage(member: TestClient, number: Int) -> Stage {
  member.send(Server.repairs.one(number)).stage
}

pub fn tasks_of(member: TestClient) -> List<(Int, Step)> {
  member.send(Server.desk.show()).yours.map(it => (it.repair.number, it.step))
}

// ## Up to an approval

pub fn edit_script(author: TestClient, number: Int, script: Str) {
  shown = author.send(Server.repairs.one(number))
  saved = WriteUp {
    title: Title(shown.title),
    reason: Prose(shown.reason),
    script: shown.script,
    lines: shown.expected.map((table, rows) => CountLine { table, rows }),
  }

  _ = author.send(Server.write_ups.revise(number, Edit.of(saved, WriteUp { ..saved, script })))
}

// Records a trial of the repair's latest version.
pub fn try_out(member: TestClient, number: Int, got: [(Str, Rows)]) {
  version = member.send(Server.repairs.one(number)).version
  member.send(Server.trials.record(Seen.of(Version { number, version }), lines(got), "Staging"))
}

// Writes up a repair, has a colleague get the expected counts, and returns its number.
pub fn tried(author: TestClient, colleague: TestClient, write_up: WriteUp = recall()) -> Int {
  number = author.send(Server.write_ups.add(write_up))
  try_out(colleague, number, write_up.lines.map(line => (line.table[..], line.rows)))
  number
}

// Writes up a correction, has a colleague get the expected counts, and returns its number.
pub fn tried_correction(
  author: TestClient,
  colleague: TestClient,
  original: Int,
  counts: [(Str, Rows)],
) -> Int {
  number = author.send(Server.write_ups.correct(original, expecting(counts)))
  try_out(colleague, number, counts)
  number
}

pub fn approve_by(lead: TestClient, number: Int) {
  lead.send(Server.approvals.approve(latest(lead, number)))
}

pub fn hand(lead: TestClient, number: Int, to: Str, reason: Prose = "Kasia is off sick") {
  lead.send(Server.handovers.hand_over(latest(lead, number), id_of(signed_in("admin"), to), reason))
}

// ## The run, and its mismatches

pub fn start_by(author: TestClient, number: Int) {
  author.send(Server.runs.start(latest(author, number)))
}

pub fn record_by(member: TestClient, number: Int, got: [(Str, Rows)]) {
  member.send(Server.runs.record(latest(member, number), lines(got)))
}

pub fn run_by(author: TestClient, number: Int, got: [(Str, Rows)]) {
  start_by(author, number)
  record_by(author, number, got)
}

pub fn explain_by(
  member: TestClient,
  number: Int,
  table: TableName,
  finding: Finding,
  text: Prose = "I checked.",
) {
  member.send(Server.runs.explain(number, table, finding, text))
}

pub fn accept_by(lead: TestClient, number: Int, table: TableName) {
  lead.send(Server.runs.accept(latest(lead, number), table))
}

// One explains a table, and the other accepts that.
pub fn agree_on(
  writer: TestClient,
  lead: TestClient,
  number: Int,
  table: TableName,
  finding: Finding,
) {
  explain_by(writer, number, table, finding)
  accept_by(lead, number, table)
}
