// The first screen, which says what's waiting for this person.
import icons { Icon }
import widgets/relative_time { RelativeTime }
import ../../src/desk { Desk }
import ../../src/permissions { Step }
import ../../src/summaries { Summary }
import ./badges { StageBadge }
import ./hold_notice { HoldNotices }
import ./layout { Shell }

view DeskScreen() at "/" in Shell {
  live desk = await Server.desk.show()

  <title>"Desk"</title>
  <main class="flow">
    <header>
      <hgroup>
        <h1>"Desk"</h1><p>"Hand repairs to product and stock data that are still open."</p>
      </hgroup>
      <a class="button primary" href="/new"><Icon name={icons.plus}/>"Write up a repair"</a>
    </header>
    <Figures desk={@desk}/>
    <HoldNotices holds={@desk.holds}/>
    <section class="yours">
      <h2>"Waiting for you"</h2>
      if @desk.yours.is_empty() { <p class="empty">"Nothing is waiting for you."</p> }
      <ul class="list">
        for waiting in @desk.yours key waiting.repair.number {
          <RepairRow repair={waiting.repair} step={waiting.step}/>
        }
      </ul>
    </section>
    if not @desk.others.is_empty() {
      <section class="others">
        <h2>"Waiting for others"</h2>
        <ul class="list">
          for repair in @desk.others { <RepairRow repair={repair}/> }
        </ul>
      </section>
    }
  </main>
}

view Figures(desk: Desk) {
  live stages = desk.yours.map(it => it.repair.stage) + desk.others.map(it => it.stage)
  live held_tables = Set.of(desk.holds.map(hold => hold.table)).size

  <dl class="stats">
    <div>
      <dt>"In trial"</dt><dd>{@stages.count(it => it is :needs_trial | :trial_differs)}</dd>
    </div>
    <div><dt>"To approve"</dt><dd>{@stages.count(it => it is :needs_approval)}</dd></div>
    <div>
      <dt>"Approved or running"</dt><dd>{@stages.count(it => it is :approved | :running)}</dd>
    </div>
    <div><dt>"Tables on hold"</dt><dd class.danger={@held_tables > 0}>{@held_tables}</dd></div>
  </dl>
}

view RepairRow(repair: Summary, step: Step? = none) {
  <li class="repair-row">
    <div>
      <a class="title" href="/repairs/{repair.number}">{repair.title}</a>
      <small>
        "#{repair.number} · {repair.author} · "
        <RelativeTime at={repair.written_at} is_past={true}/>
        " · "
        <span class="table-name">{repair.tables.join(", ")}</span>
      </small>
    </div>
    <StageBadge stage={repair.stage} is_held={repair.is_held}/>
    if step is some(next) {
      <span class="prompt">{prompt(next)}<Icon name={icons.arrow_right}/></span>
    }
  </li>
}

table prompt(step: Step) -> Str {
  :record_trial => "Try it"
  :revise       => "Look into it"
  :approve      => "Review it"
  :start_run    => "Run it"
  :record_run   => "Record counts"
  :explain      => "Explain it"
  :decide       => "Review the explanation"
  :correct      => "Correct it"
  :withdraw     => "Withdraw it"
  else          => "Open it"
}
