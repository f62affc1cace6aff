// Whether a script names a table. A script doesn't say what will run it, so this knows no SQL, and
// a name in a comment, a string or a line of data counts like any other.
import unicode
import ../share/counts { TableName }

// A script, spelled as a table's name is saved: in lower case, with each accent in one form.
pub type Names { text: Text }

pub fn of(script: Str) -> Names { Names { text: unicode.name_key(script) } }

pub fn Names.has(self, table: TableName) -> Bool {
  claim result == any at in 0..@text.size {
    appears_at(@text.bytes, table.bytes, at) and stands_alone(@text, at, at + table.size)
  }

  var from = 0
  while @text.bytes[from..].find_bytes(table) is some(offset) {
    at = from + offset
    if stands_alone(@text, at, at + table.size) { return true }
    from = at + 1  // A name such as `a-a` can overlap itself.
  }

  false
}

fn stands_alone(text: Str, start: Int, end: Int) -> Bool {
  var before = text.slice(0, start) else return false
  var after = text.slice(end, text.size) else return false
  not (joins_on(before.next_back()) or joins_on(after.next_char()))
}

fn joins_on(neighbor: Char?) -> Bool {
  neighbor is some(c) and (unicode.is_letter(c) or unicode.is_digit(c) or c == '_')
}
