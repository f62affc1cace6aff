// Finds the statements in a script that change rows. This reads words and doesn't parse SQL, so it
// catches slips, but can't see a trigger, a function or a statement that's built from strings.
import scan
import ./counts { TableName, table_name }
import ./sql_sources { alias_key, find_keyword, name_at }
import ./sql_words { Word, after, text_at }

// The tables that the script plainly changes, in the order that it first does.
pub fn tables(script: Str) -> List<TableName> {
  words = sql_words.split(script)
  var found = List<TableName>()
  for at in 0..words.size {
    for table in targets(words, at) {
      if not found.has(table) { found.push(table) }
    }
  }

  found
}

// The lines that begin an UPDATE or a DELETE with no WHERE, or a TRUNCATE.
pub fn unfiltered_lines(script: Str) -> List<Int> {
  (words, lines) = (sql_words.split(script), scan.LineIndex(script))
  var found = List<Int>()
  for at, word in words {
    if word.text is not ("update" | "delete" | "truncate") or targets(words, at).is_empty() {
      continue
    }

    line = lines.line_at(word.offset)
    if not has_where(words, at) and found.last() != line { found.push(line) }
  }

  found
}

// The tables that are changed by a statement that begins at this word, if one does.
fn targets(words: [Word], at: Int) -> List<TableName> {
  start = first_target(words, at) else return []
  (named, next) = target_list(words, start)
  (aliases, queries) = (aliases_for(words, at, next), sql_sources.with_queries(words, at))

  var found = List<TableName>(), sources = List<Int>()
  for target in joined_before_set(words, at, named[0], queries) else named {
    name = name_at(words, target)
    source = aliases.get(alias_key(name))
    sources.push(source else target)

    // A WITH query's name means the query to SQL Server, but a table to Postgres, so both count.
    if source is none and queries.has(alias_key(name)) and table_name(name) is some(table) {
      found.push(table)
    }
  }

  found + sql_sources.tables_behind(words, sources, queries)
}

// An UPDATE that joins tables before its SET may change any of them.
fn joined_before_set(words: [Word], verb: Int, start: Int, queries: Map<Text, Int>) -> List<Int>? {
  if words[verb].text != "update" { return none }
  set = try find_keyword(words, start, statement_end(words, verb), ["set"])
  sources = sql_sources.joined(words, start, set)
  if sources.size == 1 { return sources }
  sources.filter(source => sql_sources.is_table(words, source, queries))
}

// The aliases that a statement's targets may go by, given the word that follows them. A target
// that's given an alias of its own is a table, whatever the FROM clause defines.
fn aliases_for(words: [Word], verb: Int, next: Int) -> Map<Text, Int> {
  may_be_aliases = words[verb].text is "update" | "delete"
    and text_at(words, next) is "set" | "from" | "using" | "output" | "with"
  if not may_be_aliases { return Map() }
  sql_sources.by_alias(words, sql_sources.in_from_clause(words, next, statement_end(words, verb)))
}

// The positions of the names in a list such as `a, b.*`, and of the word that follows it.
fn target_list(words: [Word], start: Int) -> (List<Int>, Int) {
  var named = List<Int>(), at = start
  while text_at(words, at) is "only" | "ignore" | "table" | "into" { at += 1 }

  loop {
    named.push(at)
    at += if text_at(words, at + 1) == "*" { 2 } else { 1 }
    if text_at(words, at) != "," { return (named, at) }
    at += 1
  }
}

// Where the table's name comes. The first arms are for the clauses that only mention UPDATE, such
// as FOR UPDATE and ON CONFLICT DO UPDATE SET, and for the function that rounds a number.
fn first_target(words: [Word], at: Int) -> Int? {
  match (text_at(words, at - 1), text_at(words, at), text_at(words, at + 1)) {
    ("for" | "key", "update", _) => none
    ("on", "update", "cascade" | "restrict" | "no" | "current_timestamp") => none
    (_, "update", "set" | "on" | "of" | "or" | ",") => none
    ("if" | "and" | "or" | "not", "update", "(") => none
    (_, "truncate", "(") => none
    (_, "truncate", _) => at + 1
    (_, "insert" | "merge" | "replace", "into" | "ignore") => at + 1
    (_, "update", _) => after_modifiers(words, at)
    (_, "delete", _) => first_deleted(words, after_modifiers(words, at))
    else => none
  }
}

fn after_modifiers(words: [Word], verb: Int) -> Int {
  var at = verb + 1
  loop {
    match (text_at(words, at - 1), text_at(words, at), text_at(words, at + 1)) {
      (_, "low_priority" | "ignore", _) | (")", "percent", _) => at += 1
      (_, "quick", _) if words[verb].text == "delete" => at += 1
      (_, "top", "(") => at = after(words, at + 1)
      else => return at
    }
  }
}

// The targets come after FROM, or before it as in `DELETE s FROM stock s`. Any other DELETE is only
// a mention, such as ON DELETE CASCADE.
fn first_deleted(words: [Word], start: Int) -> Int? {
  if text_at(words, start) == "from" { return start + 1 }
  (_, next) = target_list(words, start)
  match (text_at(words, next), text_at(words, next + 1)) {
    ("from" | "output", _) | ("with", "(") => start
    else => none
  }
}

// A WHERE in a subquery, or in the next statement, doesn't count.
fn has_where(words: [Word], start: Int) -> Bool {
  find_keyword(words, start, statement_end(words, start), ["where"]) is not none
}

// SQL Server needs no semicolon, so the next statement's verb ends this one too.
fn statement_end(words: [Word], start: Int) -> Int {
  var at = start + 1
  while text_at(words, at) is not ("" | ";" | ")" | "select") and first_target(words, at) is none {
    at = after(words, at)
  }

  at
}
