// A repair's own page.
import calls
import icons { Icon }
import ../../src/history
import ../../src/repairs { Detail, Link }
import ../../src/write_ups
import ./badges { StageBadge }
import ./correction_notice { CorrectionNotice }
import ./counts_table { CountsTable }
import ./hand_over_button { HandOverButton }
import ./history_list { HistoryList }
import ./hold_notice { HoldNotices }
import ./layout { Shell }
import ./next_step { NextStep }
import ./reason_button { ReasonButton }
import ./script_view { ScriptView }
import ./script_warning { ScriptWarning }
import ./sign_offs { SignOffs }

view RepairScreen(number: Int) at "/repairs/{number}" in Shell {
  live repair = await Server.repairs.one(number)
  live happenings = await Server.history.list(number)

  <title>"#{number} {@repair.title}"</title>
  <main class="flow repair">
    <header>
      <hgroup>
        <h1>{@repair.title}</h1>
        <p class="row">
          <StageBadge stage={@repair.stage} is_held={not @repair.holds.is_empty()}/>
          "Repair #{number}, by {@repair.author}"
        </p>
      </hgroup>
      if @repair.allowed.has(:revise) {
        <a class="button" href="/repairs/{number}/edit"><Icon name={icons.pencil}/>"Edit"</a>
      }
      if @repair.allowed.has(:correct) {
        <a class="button primary" href="/repairs/{number}/correct">
          <Icon name={icons.plus}/>"Write up a correction"
        </a>
      }
      if @repair.allowed.has(:hand_over) { <HandOverButton repair={@repair}/> }
      if @repair.allowed.has(:withdraw) { <WithdrawButton repair={@repair}/> }
    </header>
    <HoldNotices holds={@repair.holds} listed={@repair.expected}/>
    <CorrectionNotice repair={@repair}/>
    <SignOffs repair={@repair}/>
    <div class="repair-body">
      <NextStep repair={@repair}/>
      <div class="repair-record">
        if @repair.corrects is some(original) {
          <LinkedRepairs heading="Corrects" links={[original]}/>
        }
        if not @repair.corrections.is_empty() {
          <LinkedRepairs heading="Corrections" links={@repair.corrections}/>
        }
        <section>
          <h2>"What's wrong"</h2>
          <p class="prose">{@repair.reason}</p>
        </section>
        <section>
          <h2>"Rows changed"</h2>
          <CountsTable repair={@repair}/>
        </section>
        <ScriptSection repair={@repair}/>
        <section>
          <h2>"History"</h2>
          <HistoryList number={number} happenings={@happenings}/>
        </section>
      </div>
    </div>
  </main>
}

view LinkedRepairs(heading: Str, links: List<Link>) {
  <section class="linked">
    <h2>{heading}</h2>
    <ul class="list">
      for link in links {
        <li class="repair-row">
          <div>
            <a class="title" href="/repairs/{link.number}">"#{link.number} {link.title}"</a>
          </div>
          <span class="badge {link.stage.tone}">{link.stage.label}</span>
        </li>
      }
    </ul>
  </section>
}

view WithdrawButton(repair: Detail) {
  live decision = calls.deciding_on(repair.revision)

  <ReasonButton
    class="ghost"
    label="Withdraw"
    question="Withdraw this repair?"
    detail="It stays in the log, but can never be approved or run."
    accept="Withdraw it"
    on.send={await Server.write_ups.withdraw(@decision.seen, value)}
  />
}

view ScriptSection(repair: Detail) {
  <section>
    <div class="row">
      <h2>"Script, version {repair.version}"</h2>
      <a class="button ghost small end" href="/downloads/scripts/{repair.number}" download="">
        <Icon name={icons.download}/>"Download"
      </a>
    </div>
    <ScriptWarning script={repair.script}/>
    <ScriptView script={repair.script} file_name="repair-{repair.number}-v{repair.version}.sql"/>
    <p class="fingerprint">"SHA-256 " <code>{repair.fingerprint}</code></p>
  </section>
}
