// Plays random steps against the real server, and against a plain model of NOTES.md that shares no
// code with it. The two have to accept the same steps, the page has to be offered just those, and
// both have to end up with the same repairs and the same holds.
import calls { Edit, Seen }
import server/scenarios { TestClient }
import ../share/counts { Counts, Rows, TableName }
import ../share/findings { Finding }
import ./approvals
import ./comments
import ./count_lines { CountLine }
import ./desk
import ./handovers
import ./known_versions
import ./main { play }
import ./people
import ./repair { Title }
import ./repairs
import ./runs
import ./trials { Version }
import ./write_ups { WriteUp }
import ./testing/accounts { id_of, invited, signed_in }

// Kasia and Piotr are developers, Marta is a lead, and Agata is the admin. Olek starts as a lead,
// and loses and regains that role.
type Person = kasia | piotr | marta | olek | agata
type Table = stock | batches | prices
type Position = Int where 0 <= it <= 3
type Pick = Int where 0 <= it <= 99
type Few = Rows where it <= 2
type Tally = Map<Table, Rows>

// `list` changes a table's count or adds the table, and `unlist` drops it unless it's the only one.
type Rewrite = title | script | list | unlist

// What their page first tells the server of the version that it shows.
type Reading = nothing | opened | went_on

data Move {
  repair: Pick,  // This wraps around, since corrections add to the repairs.
  // Random steps would seldom get to a run, so this many proper ones come first.
  advance: Position,
  person: Person,
  step: Step,
  table: Table,  // the one to explain, to decide on or to edit
  to: Person,    // the one to hand it to
  finding: Finding,
  sends_back: Bool,
  rewrite: Rewrite,
  reading: Reading,
  slips: [Few?; 3],  // for each table, a count to enter in place of the expected one
  is_stale: Bool,    // whether it's sent from the screen that they last had
  swaps_role: Bool,  // whether Olek is first demoted, or promoted again
}

data Model {
  author: Person,
  writers: List<Person>,  // of each version
  known: Map<Person, Int>,
  expected: Tally,
  wording: Int = 0,
  script: Int = 0,
  named: Table? = none,  // in a comment in its script
  version: Int = 1,
  steps_taken: Int = 1,
  trial: (Person, Tally)? = none,
  approver: Person? = none,
  is_started: Bool = false,
  run: Tally? = none,
  waiting: Map<Table, (Person, Finding)> = Map(),
  findings: Map<Table, Finding> = Map(),  // the latest that were accepted
  corrected_by: Map<Table, Pick> = Map(),
  is_withdrawn: Bool = false,
  corrects: Pick? = none,
}

fn Model.differing(self, got: Tally) -> List<Table> {
  Table.all.filter(table => (got.get(table) else 0) != (@expected.get(table) else 0))
}

fn Model.held(self) -> List<Table> {
  @differing(@run else return [])
    .filter(table => @findings.get(table) != Finding.correct and not @corrected_by.has(table))
}

fn Model.awaits_correction(self, table: Table) -> Bool {
  @held().has(table) and @findings.has(table)
}

fn Model.outcome(self) -> Stage {
  if @differing(@run else panic("it has been run")).is_empty() { return :done }
  if @held().any(table => not @awaits_correction(table)) { return :mismatch }
  if not @held().is_empty() { return :needs_correcting }
  if @corrected_by.is_empty() { :explained } else { :corrected }
}

fn Model.is_own(self, person: Person) -> Bool { person == @author or @writers.has(person) }

fn Model.is_confirmed(self) -> Bool {
  @trial is some((by, got)) and not @is_own(by) and @differing(got).is_empty()
}

fn Model.may_go_to(self, person: Person) -> Bool {
  has_vouched = @approver == person or (@trial is some((by, _)) and by == person)
  person != @author and not (@approver is not none and has_vouched)
}

// The first of these people whose own repair it isn't, if there is one.
fn Model.outsider(self, people: [Person]) -> Person {
  people.first_where(person => not @is_own(person)) else people[0]
}

fn Model.entered(self, slips: [Few?]) -> Tally {
  var got = copy @expected
  for table in Table.all {
    if slips[Int(table)] is some(rows) { got[table] = rows }
  }

  got
}

fn Model.apply(edit self, move: Move) {
  match move.step {
    :revise => if not @rewrite(move) { return }
    :record_trial => @trial = (move.person, @entered(move.slips))
    :approve => @approver = move.person
    :take_back_approval => @approver = none
    :start_run | :call_off_run => @is_started = move.step is :start_run
    :record_run => @run = @entered(move.slips)
    :explain => @waiting[move.table] = (move.person, move.finding)
    :decide => {
      (_, finding) = @waiting.swap_remove(move.table) else panic("it was waiting")
      if not move.sends_back { @findings[move.table] = finding }
    }
    :hand_over => @author = move.to
    :withdraw => @is_withdrawn = true
    :correct => return
    :comment => {}
  }

  @steps_taken += 1
}

// Returns whether anything changed.
fn Model.rewrite(edit self, move: Move) -> Bool {
  was = copy self
  match move.rewrite {
    :title => @wording += 1
    :script => (@script, @named) = (@script + 1, move.table)
    :list => @expected[move.table] = move.slips[0] else 1
    :unlist => if @expected.size > 1 { @expected.retain((table, _) => table != move.table) }
  }

  if @script != was.script or @expected != was.expected {
    self = Model { ..self, version: @version + 1, trial: none, approver: none }
    @writers.push(move.person)
    @known[move.person] = @version
  }

  self != was
}

fn correction(move: Move) -> Model {
  listed: List<(Table, Rows)> = [(:stock, 1), (move.table, move.slips[0] else 1)]
  Model {
    author: move.person,
    writers: [move.person],
    known: Map.of([move.person], person => (person, 1)),
    expected: Map.of(listed, pair => pair),
    corrects: move.repair,
  }
}

fn Model.write_up(self) -> WriteUp {
  WriteUp {
    title: Title("Wording {@wording}"),
    reason: "Why",
    script: "SELECT {@script} -- {@named?.name else ""}",
    lines: lines_of(@expected),
  }
}

fn lines_of(tally: Tally) -> List<CountLine> {
  tally.map((table, rows) => CountLine { table: table.name, rows })
}

fn counts_of(tally: Tally) -> Counts {
  Map.of(lines_of(tally), line => (TableName(line.table), line.rows))
}

// The step that takes a repair toward its end, by someone who may take it.
fn Model.next_move(self, like: Move) -> Move {
  move = Move { ..like, is_stale: false }
  if @held().first() is some(table) {
    (writer, _) = @waiting.get(table)
      else return Move { ..move, person: @author, step: :explain, table }
    lead = @outsider([Person.marta, :agata, :olek].filter(person => person != writer))
    return Move { ..move, person: lead, step: :decide, table, sends_back: false }
  }

  if @is_started { return Move { ..move, person: @author, step: :record_run } }
  if @approver is not none { return Move { ..move, person: @author, step: :start_run } }
  if @is_confirmed() {
    return Move { ..move, person: @outsider([:marta, :agata, :olek]), step: :approve }
  }

  colleague = @outsider(Person.all)
  Move { ..move, person: colleague, step: :record_trial, slips: [none; 3] }
}

type World {
  clients: List<TestClient>,
  ids: List<Text>,
  is_olek_lead: Bool = true,
  models: List<Model> = [],

  // Each person's last screen of each repair, and the model as it was then.
  screens: Map<(Person, Pick), (repairs.Detail, Model)> = Map(),
}

fn World.stops(self, it: Model, table: Table) -> Bool {
  holders = @models.filter(other => other.held().has(table))
  if holders.is_empty() { return false }
  if holders.any(other => not other.awaits_correction(table)) { return true }
  not @models[it.corrects else return true].awaits_correction(table)
}

fn World.is_unawaited(self, it: Model) -> Bool {
  original = @models[it.corrects else return false]
  not it.expected.keys().any(table => original.awaits_correction(table))
}

fn World.has_running_correction(self, original: Pick) -> Bool {
  @models.any(other => other.corrects == original and other.is_started and other.run is none)
}

fn World.allows(self, it: Model, person: Person, step: Step) -> Bool {
  is_author = person == it.author
  is_lead = person is :marta | :agata or (person is :olek and @is_olek_lead)
  (is_pending, is_approved) = (not (it.is_started or it.is_withdrawn), it.approver is not none)
  is_held =
    Table.all.any(table => (it.expected.has(table) or it.named == table) and @stops(it, table))
  match step {
    :revise => is_author and is_pending
    :record_trial => not it.is_own(person) and is_pending and not is_approved
    :approve => is_lead
      and not it.is_own(person)
      and is_pending
      and not is_approved
      and it.is_confirmed()
      and not is_held
      and not @is_unawaited(it)
    :take_back_approval => is_lead and is_pending and is_approved
    :start_run => is_author
      and is_pending
      and is_approved
      and not is_held
      and not @is_unawaited(it)
      and not (it.corrects is some(original) and @has_running_correction(original))
    :call_off_run | :record_run => (is_author or is_lead) and it.is_started and it.run is none
    :explain => (is_author or is_lead) and not it.held().is_empty()
    :decide => is_lead and not it.is_own(person) and it.waiting.any((_, offer) => offer.0 != person)
    :correct => Table.all.any(table => it.awaits_correction(table))
    :hand_over => is_lead and is_pending
    :withdraw => (is_author or is_lead) and is_pending
    :comment => true
  }
}

// Why the model refuses a move, or none if it doesn't.
fn World.refusal(self, move: Move, seen: Model) -> Text? {
  it = @models[move.repair]
  if not @allows(it, move.person, move.step) { return "forbidden" }
  if move.step is :explain and not it.held().has(move.table) { return "invalid" }

  is_current = match move.step {
    :revise => seen.write_up() == it.write_up()
    :record_trial => seen.version == it.version
    :explain | :correct | :comment => true
    else => seen.steps_taken == it.steps_taken
  }

  if not is_current { return "changed_elsewhere" }
  is_behind = it.known.get(move.person) is some(version) and version < it.version
  if is_behind and move.step is :record_trial | :approve | :start_run { return "forbidden" }
  if move.step is :hand_over and not it.may_go_to(move.to) { return "invalid" }
  is_anothers = it.waiting.get(move.table) is some((writer, _)) and writer != move.person
  if move.step is :decide and not is_anothers { "forbidden" } else { none }
}

fn World.send(self, move: Move, shown: repairs.Detail, model: Model) {
  member = @clients[Int(move.person)]
  (number, seen, lines) =
    (shown.number, Seen.of(shown.revision), lines_of(model.entered(move.slips)))
  table = TableName(move.table.name)
  match move.step {
    :revise => {
      var edited = copy model
      _ = edited.rewrite(move)
      _ = member.send(Server.write_ups.revise(number, Edit.of(model.write_up(), edited.write_up())))
    }
    :record_trial => member.send(
      Server.trials.record(Seen.of(Version { number, version: shown.version }), lines, "Staging")
    )
    :approve => member.send(Server.approvals.approve(seen))
    :take_back_approval => member.send(Server.approvals.take_back(seen, "Why"))
    :start_run => member.send(Server.runs.start(seen))
    :call_off_run => member.send(Server.runs.call_off(seen, "Why"))
    :record_run => member.send(Server.runs.record(seen, lines))
    :explain => member.send(Server.runs.explain(number, table, move.finding, "Why"))
    :decide if move.sends_back => member.send(Server.runs.send_back(seen, table, "Why"))
    :decide => member.send(Server.runs.accept(seen, table))
    :correct => _ = member.send(Server.write_ups.correct(number, correction(move).write_up()))
    :hand_over => member.send(Server.handovers.hand_over(seen, @ids[Int(move.to)], "Why"))
    :withdraw => member.send(Server.write_ups.withdraw(seen, "Why"))
    :comment => member.send(Server.comments.add(number, "Hello"))
  }
}

// Opens a repair's page, which has to agree with the model.
fn World.look(edit self, person: Person, at: Pick) {
  (shown, it) = (@clients[Int(person)].send(Server.repairs.one(at + 1)), copy @models[at])
  expect shown.allowed == Step.all.filter(step => @allows(it, person, step))
  expect (shown.title, shown.script) == ("Wording {it.wording}", it.write_up().script)
  expect shown.author.lower_ascii() == it.author.name
  expect shown.written_up.name.lower_ascii() == it.writers[0].name
  expect shown.known_version == it.known.get(person)
  expect shown.version == it.version and shown.expected == counts_of(it.expected)
  expect shown.trial.map(trial => (trial.by.name.lower_ascii(), copy trial.counts))
    == it.trial.map(((by, got)) => (Text(by.name), counts_of(got)))
  expect shown.approval?.name.lower_ascii() == it.approver.map(by => Text(by.name))
  expect shown.run?.counts == it.run.map(got => counts_of(got))
  expect shown.corrects?.number == it.corrects.map(original => original + 1)
  if it.run is not none { @look_at_mismatches(person, at, shown) }
  if @is_unawaited(it) and not (it.is_started or it.is_withdrawn) {
    expect @task_on(person, at) == if person == it.author { some(Step.withdraw) } else { none }
  }

  @screens[(person, at)] = (shown, it)
}

fn World.look_at_mismatches(self, person: Person, at: Pick, shown: repairs.Detail) {
  it = @models[at]
  expect shown.stage == it.outcome()
  for mismatch in shown.mismatches {
    table = Table.from_name(mismatch.table) else panic("there are no other tables")
    expect mismatch.waiting?.finding == it.waiting.get(table).map(offer => offer.1)
    expect mismatch.explanation?.finding == it.findings.get(table)
    expect mismatch.corrected_by == it.corrected_by.get(table).map(by => by + 1)
  }

  expect @task_on(person, at) == @task_after_run(person, at)
}

// What their desk shows.
fn World.task_on(self, person: Person, at: Pick) -> Step? {
  yours = @clients[Int(person)].send(Server.desk.show()).yours
  yours.first_where(line => line.repair.number == at + 1)?.step
}

fn World.task_after_run(self, person: Person, at: Pick) -> Step? {
  it = @models[at]
  if @allows(it, person, :decide) { return :decide }
  is_untouched = it.held().any(table => not (it.findings.has(table) or it.waiting.has(table)))
  if is_untouched and @allows(it, person, :explain) { return :explain }
  is_in_hand = @models.any(other => {
    other.corrects == at
      and not other.is_withdrawn
      and (other.run is none or not other.held().is_empty())
  })

  if it.outcome() is :needs_correcting and person == it.author and not is_in_hand {
    :correct
  } else {
    none
  }
}

fn World.apply(edit self, move: Move) {
  @models[move.repair].apply(move)
  it = copy @models[move.repair]
  match move.step {
    :correct => @models.push(correction(move))
    :record_run => for table, rows in it.expected {
      if it.run?.get(table) == rows { @close_original(move.repair, table) }
    }
    :decide if not it.held().has(move.table) => @close_original(move.repair, move.table)
    else => {}
  }
}

fn World.close_original(edit self, at: Pick, table: Table) {
  original = @models[at].corrects else return
  if (@models[at].expected.get(table) else 0) > 0 and @models[original].awaits_correction(table) {
    @models[original].corrected_by[table] = at
    @models[original].steps_taken += 1
    _ = @models[original].waiting.swap_remove(table)
    @close_original(original, table)
  }
}

fn World.read(edit self, move: Move, version: Int) {
  member = @clients[Int(move.person)]
  match move.reading {
    :nothing => return
    :opened => member.send(Server.known_versions.open(move.repair + 1, version))
    :went_on => member.send(Server.known_versions.go_on(move.repair + 1, version))
  }

  edit known = @models[move.repair].known.get_or_insert(move.person, version)
  if move.reading is :went_on { known = max(known, version) }
}

fn World.take(edit self, move: Move) {
  if not move.is_stale { @look(move.person, move.repair) }
  (shown, seen) = copy @screens[(move.person, move.repair)]
  @read(move, shown.version)
  var refused: Text? = none
  _ = @send(move, shown, seen) catch e {
    refused = if e.code == "changed_elsewhere" { e.code } else { e.kind.name }
  }

  expect refused == @refusal(move, seen)
  if refused is none { @apply(move) }

  holds = @clients[0].send(Server.desk.show()).holds
    .map(hold => "{hold.number} {hold.table} {hold.awaits is :correction}")
  var held = List<Text>()
  for i, model in @models {
    held.append(model.held().map(table => "{i + 1} {table.name} {model.awaits_correction(table)}"))
  }

  expect holds.sorted() == held.sorted()
}

fn World.play(edit self, drawn: Move) {
  move = Move { ..drawn, repair: Pick(drawn.repair % @models.size) }
  if move.swaps_role {
    @is_olek_lead = not @is_olek_lead
    role: Role = if @is_olek_lead { :lead } else { :developer }
    @clients[Int(Person.agata)].send(Server.people.set_role(@ids[Int(Person.olek)], role))
  }

  if not @screens.has((move.person, move.repair)) { @look(move.person, move.repair) }
  for _ in 0..move.advance { @take(@models[move.repair].next_move(move)) }
  @take(move)
}

// The repairs overlap in different ways. One lists a table with 0 rows, and one only names it.
fn new_world() -> World {
  admin = signed_in("admin")
  team = [
    invited("Kasia"),
    invited("Piotr"),
    invited("Marta", :lead),
    invited("Olek", :lead),
    (copy admin, id_of(admin, "admin")),
  ]

  var world = World { clients: team.map(it => copy it.0), ids: team.map(it => copy it.1) }

  listings: List<(Person, List<(Table, Rows)>)> = [
    (:kasia, [(:stock, 1), (:batches, 2), (:prices, 1)]),
    (:piotr, [(:prices, 1), (:stock, 0)]),
    (:marta, [(:prices, 2), (:batches, 1)]),
    (:olek, [(:stock, 1)]),
  ]

  for (author, listed) in listings {
    named: Table? = if author is :marta { :stock } else { none }
    known = Map.of([author], person => (person, 1))
    model = Model {
      author,
      writers: [author],
      known,
      expected: Map.of(listed, pair => pair),
      named,
    }

    _ = world.clients[Int(author)].send(Server.write_ups.add(model.write_up()))
    world.models.push(model)
  }

  world
}

test "the server allows just what a plain model of the rules does" (moves: [Move; 16])
    with scenarios {
  set_time_limit(3m)
  play(() => {
    var world = new_world()

    // The first repair ends in a mismatch in stock while the second is approved, so a hold is
    // always in play.
    opening = Move { ..moves[0], slips: [some(2), none, none] }
    for (at, steps) in [(Pick(1), 2), (Pick(0), 4)] {
      for _ in 0..steps {
        world.take(world.models[at].next_move(Move { ..opening, repair: at }))
      }
    }

    for move in moves { world.play(move) }
    for at in 0..world.models.size { world.look(:marta, Pick(at)) }
  })
}

// Takes a repair through a run that changes too much stock, until that's found to need correcting.
fn World.botch(edit self, at: Pick, like: Move) {
  move = Move { ..like, repair: at, slips: [some(2), none, none], finding: :needs_correcting }
  for _ in 0..6 { @take(@models[at].next_move(move)) }
  expect @models[at].awaits_correction(:stock)
}

// Random steps would seldom get as far as a correction of a correction, so this starts with two.
test "the server closes a chain of corrections as the model does" (moves: [Move; 6])
    with scenarios {
  set_time_limit(3m)
  play(() => {
    var world = new_world()
    for at in [Pick(0), Pick(4), Pick(5)] {
      world.botch(at, moves[0])
      world.take(Move {
        ..moves[0],
        repair: at,
        person: :piotr,
        step: :correct,
        table: :prices,
        is_stale: false,
      })
    }

    for move in moves {
      newest = Pick(world.models.size - 1)
      for _ in 0..2 {
        world.take(world.models[newest].next_move(Move { ..move, repair: newest }))
      }

      world.play(move)
    }

    for at in 0..world.models.size { world.look(world.models[at].author, Pick(at)) }
  })
}

// Nor would they bring several corrections of one repair to their runs, so here three take turns.
test "corrections of one repair wait for each other as they do in the model" (moves: [Move; 8])
    with scenarios {
  set_time_limit(3m)
  play(() => {
    var world = new_world()
    world.botch(0, moves[0])
    for drawn in moves[..3] {
      world.take(Move { ..drawn, repair: 0, step: :correct, is_stale: false })
    }

    for drawn in moves {
      for at in [Pick(4), Pick(5), Pick(6)] {
        if (drawn.repair + at) % 4 > 0 {
          world.take(world.models[at].next_move(Move { ..drawn, repair: at }))
        }
      }

      world.play(drawn)
    }

    for at in 4..=6 {
      for person in Person.all { world.look(person, Pick(at)) }
    }
  })
}

// Random steps would seldom edit a repair between two handovers, so here Marta hands one on before
// each step, and its new author may edit it.
test "repairs change hands as they do in the model" (moves: [Move; 8]) with scenarios {
  set_time_limit(3m)
  play(() => {
    var world = new_world()
    for drawn in moves {
      move = Move { ..drawn, repair: Pick(drawn.repair % 3) }
      world.take(Move { ..move, person: :marta, step: :hand_over, is_stale: false })
      if move.sends_back {
        author = world.models[move.repair].author
        world.take(Move { ..move, person: author, step: :revise, is_stale: false })
      }

      world.play(move)
    }

    for at in 0..3 {
      for person in Person.all { world.look(person, Pick(at)) }
    }
  })
}
