// Everything that has happened to a repair, oldest first.
import icons { Icon }
import locale
import extra/diff_view
import ../../src/comments
import ../../src/history { Happening, Kind }

pub view HistoryList(number: Int, happenings: List<Happening>) {
  <ol class="history">
    for i, happening in happenings key i { <HistoryItem number={number} happening={happening}/> }
  </ol>
  <form
    class="comment"
    on.submit={
      await Server.comments.add(number, form)
      form.reset()
    }
  >
    <div>
      <textarea
        name="text"
        aria-label="Comment"
        placeholder="Ask a question, or leave a note"
        required
      ></textarea>
    </div>
    <button>"Add the comment"</button>
  </form>
}

view HistoryItem(number: Int, happening: Happening) {
  var is_comparing = false

  <li class="happening-{happening.kind.name}">
    <span class="marker"><KindIcon kind={happening.kind}/></span>
    <div>
      <p class="deed"><strong>{happening.name}</strong>" {happening.deed}"</p>
      <small class="muted">{locale.date_time(happening.at)}</small>
      if not happening.counts.is_empty() {
        <p class="tallies">
          for table, rows in happening.counts {
            <span><span class="table-name">{table}</span>" {locale.number(rows)}"</span>
          }
        </p>
      }
      if not happening.remark.is_empty() { <p class="prose remark">{happening.remark}</p> }
      if happening.new_version is some(version) {
        <button
          class="link"
          aria-expanded={@is_comparing}
          on.click={@is_comparing = not @is_comparing}
        >
          "Compare with version {version - 1}"
        </button>
        if @is_comparing { <ScriptChange number={number} version={version}/> }
      }
    </div>
  </li>
}

view ScriptChange(number: Int, version: Int) {
  live change = Server.history.script_change(number, version)

  if @change is some(change) {
    if change.before == change.after {
      <p class="muted">"The script is the same. Only its expected counts changed."</p>
    } else {
      <diff_view.Diff
        path="repair-{number}.sql"
        before={change.before}
        after={change.after}
        layout={:inline}
      />
    }
  }
}

view KindIcon(kind: Kind) {
  match kind {
    :written => <Icon name={icons.file_code}/>
    :edited => <Icon name={icons.pencil}/>
    :agreed => <Icon name={icons.check}/>
    :differed => <Icon name={icons.equal_not}/>
    :approved => <Icon name={icons.stamp}/>
    :started => <Icon name={icons.play}/>
    :stopped => <Icon name={icons.undo_2}/>
    :offered => <Icon name={icons.message_square_text}/>
    :explained => <Icon name={icons.lock_open}/>
    :handed_over => <Icon name={icons.arrow_right_left}/>
    :commented => <Icon name={icons.message_square}/>
  }
}
