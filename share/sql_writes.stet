// Finds the statements in a script that change rows. This reads words and doesn't parse SQL, so it
// catches slips, but can't see a trigger, a function or a statement that's built from strings.
import scan
import ./counts { TableName, table_name }
import ./sql_words { Word }

// The tables that the script plainly changes, in the order that it first does.
pub fn tables(script: Str) -> List<TableName> {
  words = sql_words.split(script)
  var found = List<TableName>()
  for at in 0..words.size {
    for table in targets(words, at) {
      if not found.has(table) { found.push(table) }
    }
  }

  found
}

// The lines that begin an UPDATE or a DELETE with no WHERE, or a TRUNCATE.
pub fn unfiltered_lines(script: Str) -> List<Int> {
  (words, lines) = (sql_words.split(script), scan.LineIndex(script))
  var found = List<Int>()
  for at, word in words {
    if word.text is not ("update" | "delete" | "truncate") or targets(words, at).is_empty() {
      continue
    }

    line = lines.line_at(word.offset)
    if not has_where(words, at) and found.last() != line { found.push(line) }
  }

  found
}

// The tables that are changed by a statement that begins at this word, if one does.
fn targets(words: [Word], at: Int) -> List<TableName> {
  start = first_target(words, at) else return []
  var found = List<TableName>(), next = start
  while text_at(words, next) is "only" | "ignore" | "table" | "into" { next += 1 }

  while table_name(text_at(words, next)) is some(table) {
    found.push(table)
    if text_at(words, next + 1) != "," { break }
    next += 2
  }

  found
}

// Where the table's name comes. The first arms are for the clauses that only mention UPDATE, such
// as FOR UPDATE and ON CONFLICT DO UPDATE SET.
fn first_target(words: [Word], at: Int) -> Int? {
  match (text_at(words, at - 1), text_at(words, at), text_at(words, at + 1)) {
    ("for" | "key", "update", _) => none
    ("on", "update", "cascade" | "restrict" | "no" | "current_timestamp") => none
    (_, "update", "set" | "on" | "of" | "or") => none
    (_, "update" | "truncate", _) => at + 1
    (_, "insert" | "merge" | "replace", "into" | "ignore") => at + 1
    (_, "delete", "from") => at + 2
    else => none
  }
}

// A WHERE in a subquery, or in the next statement, doesn't count.
fn has_where(words: [Word], start: Int) -> Bool {
  var depth = 0
  for at in start + 1..words.size {
    match words[at].text {
      "(" => depth += 1
      ")" if depth > 0 => depth -= 1
      "where" if depth == 0 => return true
      ")" | ";" => return false
      else => if first_target(words, at) is not none { return false }
    }
  }

  false
}

fn text_at(words: [Word], at: Int) -> Str {
  if 0 <= at < words.size { words[at].text } else { "" }
}
