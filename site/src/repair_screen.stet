// A repair's own page.
import locale
import extra/code_view
import ../../src/repairs { Detail }
import ./counts_table { CountsTable }
import ./layout { Shell }
import ./script_warning { ScriptWarning }

view RepairScreen(number: Int) at "/repairs/{number}" in Shell {
  live repair = await Server.repairs.one(number)

  <title>"#{number} {@repair.title}"</title>
  <main class="flow repair">
    <header>
      <hgroup>
        <h1>{@repair.title}</h1>
        <p>"#{number} · {@repair.author.name} · {locale.date_time(@repair.author.at)}"</p>
      </hgroup>
    </header>
    <p class="prose">{@repair.reason}</p>
    <section>
      <h2>"Rows changed"</h2>
      <CountsTable repair={@repair}/>
    </section>
    <ScriptSection repair={@repair}/>
  </main>
}

view ScriptSection(repair: Detail) {
  <section>
    <h2>"Script"</h2>
    <ScriptWarning script={repair.script}/>
    <code_view.Code
      text={repair.script}
      language="sql"
      title="repair-{repair.number}.sql"
      wrap={true}
    />
    <p class="fingerprint">"SHA-256 " <code>{repair.fingerprint}</code></p>
  </section>
}
