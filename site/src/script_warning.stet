// What a reader of a script shouldn't overlook.
import locale
import ../../share/sql_writes

const most_listed = 8

pub view ScriptWarning(script: Str) {
  live lines = sql_writes.unfiltered_lines(script)

  if not @lines.is_empty() {
    <p class="alert warning unfiltered">
      "No WHERE on {described(@lines)}, so every row of the table may change."
    </p>
  }
}

fn described(lines: [Int]) -> Text {
  if lines is [only] { return "line {only}" }
  var listed = lines[..min(lines.size, most_listed)].map(line => "{line}")
  if lines.size > most_listed { listed.push("{lines.size - most_listed} more") }
  "lines {locale.list(listed)}"
}
