// A script with every line drawn, since the browser's Find searches only those that are.
import extra/code_view
import extra/viewer_parts
import extra/viewers

// With more lines than this, the code view draws only those in sight.
const most_drawn_by_code_view = 300

pub view ScriptView(script: Str, file_name: Str) {
  if script.count("\n") < most_drawn_by_code_view {
    <code_view.Code text={script} language="sql" title={file_name} wrap={true}/>
  } else {
    <LongScript key={file_name} script={script} file_name={file_name}/>
  }
}

// It has no colors, which would take many elements for each line. Hidden characters are still
// named.
view LongScript(script: Str, file_name: Str) {
  live rows = rows_of(script.lines())
  live digits = "{script.lines().size}".size

  <viewer_parts.Frame>
    <viewer_parts.Bar>
      <viewer_parts.Title text={file_name}/>
      <viewer_parts.CopyButton text={() => script} label="Copy code" is_short={true}/>
    </viewer_parts.Bar>
    <pre
      class="long-script"
      style.--digits={@digits}
      tabindex="0"
      role="group"
      aria-label={file_name}
      translate="no"
      dir="ltr"
    >
      for i, row in @rows key i {
        <span data-line={row.numbers}>
          if row.has_hidden {
            <viewer_parts.Spans spans={viewers.spans(row.text, [], [])}/>"\n"
          } else {
            "{row.text}\n"
          }
        </span>
      }
    </pre>
  </viewer_parts.Frame>
}

// One line, or several with a line break between each two, and likewise their numbers.
data Row { numbers: Text, text: Text, has_hidden: Bool }

// A script can have 200,000 lines, and that many elements take a quarter of a minute to draw. So in
// a very long one, lines that are too short to wrap share a row.
const most_single_rows = 10_000
const most_unwrapped_bytes = 16

fn rows_of(lines: [Str]) -> List<Row> {
  var rows = List<Row>(), can_join = false
  for i, text in lines {
    has_hidden = viewers.escape_invisible(text) != text
    is_short = text.size <= most_unwrapped_bytes and not has_hidden
    if can_join and is_short {
      edit row = rows[rows.size - 1]
      row.numbers.add("\n{i + 1}")
      row.text.add("\n{text}")
    } else {
      rows.push(Row { numbers: "{i + 1}", text, has_hidden })
    }

    can_join = is_short and lines.size > most_single_rows
  }

  rows
}
