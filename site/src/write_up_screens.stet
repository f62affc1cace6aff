// The forms for writing up a repair and for editing one.
import drafts
import editing { Draft }
import icons { Icon }
import router
import extra/code_view
import widgets/dialog
import ../../share/counts { max_tables, table_name }
import ../../share/sql_writes
import ../../src/count_lines { CountLine }
import ../../src/repairs
import ../../src/write_ups { WriteUp }
import ./layout { Field, Shell }
import ./script_warning { ScriptWarning }

view NewRepair() at "/new" in Shell {
  <title>"Write up a repair"</title>
  <main class="flow">
    <header>
      <hgroup>
        <h1>"Write up a repair"</h1>
        <p>"A colleague will try this exact script, and has to get the counts that you give."</p>
      </hgroup>
    </header>
    <NewWriteUp/>
  </main>
}

view NewCorrection(number: Int) at "/repairs/{number}/correct" in Shell {
  live tables = await Server.write_ups.to_correct(number)

  <title>"Correct #{number}"</title>
  <main class="flow">
    <header>
      <hgroup>
        <h1>"Write up a correction"</h1>
        <p>
          <a href="/repairs/{number}">"Repair #{number}"</a>
          " awaits one in "
          <span class="table-name">{@tables.join(", ")}</span>
          ". This closes a table's mismatch only if it expects more than 0 rows there."
        </p>
      </hgroup>
    </header>
    <NewWriteUp corrects={number}/>
  </main>
}

view NewWriteUp(corrects: Int? = none) {
  var draft = Draft<WriteUp>.blank()

  <form
    class="write-up"
    edits={edit @draft}
    key={corrects else 1}
    on.submit={
      number = if corrects is some(original) {
        await Server.write_ups.correct(original, form)
      } else {
        await Server.write_ups.add(form)
      }

      form.reset()
      router.push("/repairs/{number}")
    }
  >
    <WriteUpFields draft={edit @draft}/>
    <drafts.Autosave
      name={if corrects is some(original) { "correction of {original}" } else { "new repair" }}
    />
    <footer>
      <button
        type="button"
        on.click={
          if await dialog.confirm(
            "Discard this write-up?",
            accept: "Discard it",
            is_destructive: true,
          ) {
            form.reset()
            router.push("/")
          }
        }
      >
        "Discard"
      </button>
      <button class="primary">"Send for a trial"</button>
    </footer>
  </form>
}

view EditRepair(number: Int) at "/repairs/{number}/edit" in Shell {
  live write_up = await Server.write_ups.one(number)
  live repair = await Server.repairs.one(number)
  var draft = Draft.of(@write_up)

  <title>"Edit #{number}"</title>
  <main class="flow">
    <header><h1>"Edit repair #{number}"</h1></header>
    <form
      class="write-up"
      edits={edit @draft}
      key={number}
      on.submit={
        await Server.write_ups.revise(number, form)
        router.push("/repairs/{number}")
      }
    >
      if @repair.trial is some(trial) {
        and_approval = if @repair.approval is some(lead) {
          " and {lead.name}'s approval"
        } else {
          ""
        }
        <p class="alert warning">
          "Changing the script or its counts cancels {trial.by.name}'s trial{and_approval}."
        </p>
      }
      <WriteUpFields draft={edit @draft}/>
      <footer>
        <button type="button" on.click={router.push("/repairs/{number}")}>"Cancel"</button>
        <button class="primary">"Save"</button>
      </footer>
    </form>
  </main>
}

view WriteUpFields(edit draft: Draft<WriteUp>) {
  var filled_in: List<Text> = []  // the tables that came from the script

  // Keeps a line for each table that the script changes. One that has a count is never removed, and
  // nor is one that was added by hand.
  fn follow_script(script: Str) {
    tables = sql_writes.tables(script)
    gone = @filled_in.filter(name => not tables.any(table => table == name))
    @filled_in.retain(name => not gone.has(name))
    @draft.lines.retain(line => {
      name = line.table.text()
      not (line.rows.text().is_blank() and (name.is_blank() or gone.has(name)))
    })

    for table in tables[..min(tables.size, max_tables)] {
      if not @draft.lines.any(line => table_name(line.table.text()) == table) {
        @draft.lines.add().table.set(table)
        @filled_in.push(table)
      }
    }
  }

  <Field
    label="Title"
    value={edit @draft.title}
    placeholder="Zero the negative stock in Łódź"
    required
  />
  <div>
    <label>
      "What's wrong, and why does it need a hand repair?"
      <textarea value={edit @draft.reason} required></textarea>
    </label>
  </div>
  <fieldset class="script-field">
    <legend>"Script"</legend>
    <code_view.DraftCodeField
      aria-label="Script"
      language="sql"
      value={edit @draft.script}
      on.input={follow_script(value)}
      required
    />
    <ScriptWarning script={@draft.script.text()}/>
  </fieldset>
  <fieldset>
    <legend>"Rows that it should change"</legend>
    <small class="muted">
      "Tables are listed as the script names them. Add any that a trigger or a cascade will change."
    </small>
    for i, _ in @draft.lines key i {
      <CountFields
        line={edit @draft.lines[i]}
        position={i + 1}
        on.remove={_ = @draft.lines.remove(i)}
      />
    }
    <div>
      <button type="button" class="small" on.click={_ = @draft.lines.add()}>
        <Icon name={icons.plus}/>"Add a table"
      </button>
    </div>
  </fieldset>
}

view CountFields(edit line: Draft<CountLine>, position: Int, on.remove) {
  <div class="count-line">
    <div>
      <input
        class="table-name"
        aria-label="Table {position}"
        placeholder="Table"
        value={edit @line.table}
        required
        spellcheck="false"
        autocapitalize="none"
      />
    </div>
    <div>
      <input
        aria-label="Rows in table {position}"
        placeholder="Rows"
        inputmode="numeric"
        value={edit @line.rows}
        required
      />
    </div>
    // The next line takes this one's place, so it would get a double click's second press.
    <button
      type="button"
      class="ghost icon"
      aria-label="Remove table {position}"
      on.click={if event.click_count < 2 { on.remove() }}
    >
      <Icon name={icons.x}/>
    </button>
  </div>
}
