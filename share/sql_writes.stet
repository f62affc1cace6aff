// Finds the statements in a script that change rows. This reads words and doesn't parse SQL, so it
// catches slips, but can't see a trigger, a function or a statement that's built from strings.
import scan
import ./counts { TableName, table_name }
import ./sql_sources { alias_key, find_keyword, name_at }
import ./sql_words { Reading, Word, after, text_at }

// A statement that changes rows, under one reading of the script.
data Write {
  offset: Size,
  tables: List<TableName>,
  aliases: List<Text>,  // those that it names its targets by
  is_unfiltered: Bool,
  is_misread: Bool,
}

// The tables that the script plainly changes under any reading, in the order that it first does.
pub fn tables(script: Str) -> List<TableName> {
  var aliases = Set<(Size, Text)>(), found = Set<TableName>()
  all = writes(script)
  for write in all {
    for alias in write.aliases { aliases.add((write.offset, alias)) }
  }

  for write in all {
    for table in write.tables {
      // A misread string can swallow the FROM clause, which makes an alias look like a table.
      if not (write.is_misread and aliases.has((write.offset, table))) { found.add(table) }
    }
  }

  found.into_list()
}

// The lines that begin an UPDATE or a DELETE with no WHERE, or a TRUNCATE. A misread string can
// swallow a WHERE that's really there, so that gives no warning.
pub fn unfiltered_lines(script: Str) -> List<Int> {
  lines = scan.LineIndex(script)
  unfiltered = writes(script).filter(write => write.is_unfiltered and not write.is_misread)
  Set.of(unfiltered.map(write => lines.line_at(write.offset))).into_list()
}

fn writes(script: Str) -> List<Write> {
  var found = List<Write>()
  for reading in sql_words.readings(script) {
    for at in 0..reading.words.size {
      if write_at(reading, at) is some(write) { found.push(write) }
    }
  }

  found.sort_by(write => write.offset)
  found
}

// The statement that begins at this word, if one does.
fn write_at(reading: Reading, verb: Int) -> Write? {
  words = reading.words
  (named, next) = target_list(words, try first_target(words, verb))
  (defined, queries) = (aliases_for(words, verb, next), sql_sources.with_queries(words, verb))

  var changed = List<TableName>(), aliases = List<Text>(), sources = List<Int>()
  for target in joined_before_set(words, verb, named[0], queries) else named {
    name = alias_key(name_at(words, target))
    sources.push(defined.get(name) else target)
    if defined.has(name) {
      aliases.push(name)
    } else if queries.has(name) and table_name(name) is some(table) {
      // A WITH query's name means the query to SQL Server, but a table to Postgres, so both count.
      changed.push(table)
    }
  }

  changed.append(sql_sources.tables_behind(words, sources, queries))
  is_unfiltered = words[verb].text is "update" | "delete" | "truncate"
    and not changed.is_empty()
    and not has_where(words, verb)
  Write {
    offset: words[verb].offset,
    tables: changed,
    aliases,
    is_unfiltered,
    is_misread: reading.is_misread,
  }
}

// An UPDATE that joins tables before its SET may change any of them.
fn joined_before_set(words: [Word], verb: Int, start: Int, queries: Map<Text, Int>) -> List<Int>? {
  if words[verb].text != "update" { return none }
  set = try find_keyword(words, start, statement_end(words, verb), ["set"])
  sources = sql_sources.joined(words, start, set)
  if sources.size == 1 { return sources }
  sources.filter(source => sql_sources.is_table(words, source, queries))
}

// The aliases that a statement's targets may go by, given the word that follows them. A target
// that's given an alias of its own is a table, whatever the FROM clause defines.
fn aliases_for(words: [Word], verb: Int, next: Int) -> Map<Text, Int> {
  may_be_aliases = words[verb].text is "update" | "delete"
    and text_at(words, next) is "set" | "from" | "using" | "output" | "with"
  if not may_be_aliases { return Map() }
  sql_sources.by_alias(words, sql_sources.in_from_clause(words, next, statement_end(words, verb)))
}

// The positions of the names in a list such as `a, b.*`, and of the word that follows it.
fn target_list(words: [Word], start: Int) -> (List<Int>, Int) {
  var named = List<Int>(), at = start
  while text_at(words, at) is "only" | "ignore" | "table" | "into" { at += 1 }

  loop {
    if text_at(words, at) == "only" { at += 1 }
    if text_at(words, at - 1) == "only" and text_at(words, at) == "(" { at += 1 }
    named.push(at)
    if text_at(words, at) is "," | "*" { return (named, at) }
    at += if text_at(words, at + 1) == "*" { 2 } else { 1 }
    if text_at(words, at) != "," { return (named, at) }
    at += 1
  }
}

// Where the table's name comes. The first arms are for the clauses that only mention UPDATE, such
// as FOR UPDATE and ON CONFLICT DO UPDATE SET, and for the function that rounds a number.
fn first_target(words: [Word], at: Int) -> Int? {
  match (text_at(words, at - 1), text_at(words, at), text_at(words, at + 1)) {
    ("for", "update", _) => none
    ("key", "update", _) if text_at(words, at - 2) is "duplicate" | "no" => none
    ("on", "update", "cascade" | "restrict" | "no" | "current_timestamp") => none
    (_, "update", "set" | "on" | "of" | ",") => none
    (_, "update", "or") if after_modifiers(words, at) == at + 1 => none
    ("if" | "and" | "or" | "not", "update", "(") => none
    (_, "truncate", "(") => none
    (_, "truncate", _) => at + 1
    (_, "insert" | "merge" | "replace", "into" | "ignore") => at + 1
    (_, "insert" | "merge" | "replace", _)
      if text_at(words, after_modifiers(words, at)) == "into" => after_modifiers(words, at)
    (_, "insert" | "merge", _) => bare_target(words, at)
    (_, "update", _) => after_modifiers(words, at)
    (_, "delete", _) => first_deleted(words, after_modifiers(words, at)) else bare_target(words, at)
    else => none
  }
}

fn after_modifiers(words: [Word], verb: Int) -> Int {
  var at = verb + 1
  loop {
    match (text_at(words, at - 1), text_at(words, at), text_at(words, at + 1)) {
      (_, "low_priority" | "ignore", _) | (")", "percent", _) => at += 1
      (_, "quick", _) if words[verb].text == "delete" => at += 1
      ("insert" | "replace", "delayed" | "high_priority", _) => at += 1
      (_, "or", "abort" | "fail" | "ignore" | "replace" | "rollback") => at += 2
      (_, "top", "(") => at = after(words, at + 1)
      else => return at
    }
  }
}

// The targets come after FROM, or before it as in `DELETE s FROM stock s`.
fn first_deleted(words: [Word], start: Int) -> Int? {
  if text_at(words, start) == "from" { return start + 1 }
  (_, next) = target_list(words, start)
  match (text_at(words, next), text_at(words, next + 1)) {
    ("from" | "output", _) | ("with", "(") => start
    else => none
  }
}

// What follows a verb that's only mentioned, as in ON DELETE CASCADE or THEN INSERT VALUES.
const not_targets: List<Text> = [
  "as", "cascade", "default", "from", "join", "no", "not", "on", "option", "or", "output",
  "restrict", "returning", "rows", "set", "to", "using", "values", "when", "where", "with",
]

// SQL Server needs no FROM or INTO. Prose such as "insert one tablet" isn't a statement.
fn bare_target(words: [Word], verb: Int) -> Int? {
  at = after_modifiers(words, verb)
  name = text_at(words, at)
  if table_name(name) is none or not_targets.any(word => word == name) { return none }

  match (text_at(words, verb), text_at(words, at + 1), text_at(words, at + 2)) {
    ("delete", _, _) | ("merge", "as" | "using" | "with", _) | ("merge", _, "using") => at
    ("insert", "(" | "default" | "exec" | "execute" | "output", _) => at
    ("insert", "select" | "set" | "value" | "values", _) | ("insert", "with", "(") => at
    else => none
  }
}

// A WHERE in a subquery, or in the next statement, doesn't count.
fn has_where(words: [Word], start: Int) -> Bool {
  find_keyword(words, start, statement_end(words, start), ["where"]) is not none
}

// SQL Server needs no semicolon, so the next statement's verb ends this one too.
fn statement_end(words: [Word], start: Int) -> Int {
  var at = start + 1
  while text_at(words, at) is not ("" | ";" | ")" | "select") and first_target(words, at) is none {
    at = after(words, at)
  }

  at
}
