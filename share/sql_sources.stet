// Reads the tables and subqueries that a statement joins, which are its sources. A source is given
// by the position of its first word.
import ./counts { TableName, table_name }
import ./sql_words { Word, after, text_at }

// The sources in a list such as `a, b x JOIN (c JOIN d) ON …`, but not those inside its subqueries.
pub fn joined(words: [Word], start: Int, end: Int) -> List<Int> {
  var sources = List<Int>(), at = start, is_source_next = true
  while at < end {
    text = words[at].text
    if is_source_next
        and (text is "only" | "lateral" or (text == "(" and not is_subquery(words, at))) {
      at += 1
      continue
    }

    if is_source_next { sources.push(at) }
    is_source_next = keyword_at(words, at) is "," | "join" | "straight_join"
      or (text == "apply" and text_at(words, at - 1) is "cross" | "outer")
    at = after(words, at)
  }

  sources
}

// The sources after the first FROM or USING between these positions.
pub fn in_from_clause(words: [Word], start: Int, end: Int) -> List<Int> {
  opening = find_keyword(words, start, end, ["from", "using"]) else return []
  closing = find_keyword(words, opening, end, ["where", "group", "order", "returning"]) else end
  joined(words, opening + 1, closing)
}

// The source that has each alias. A source with none is filed under the keyword that follows it,
// which nothing looks up.
pub fn by_alias(words: [Word], sources: [Int]) -> Map<Text, Int> {
  Map.of(sources, source => {
    var at = after(words, source)
    while text_at(words, at) == ")" { at += 1 }
    if words[source].text == "@" or text_at(words, at) == "partition" { at += 1 }
    if text_at(words, at) == "(" { at = after(words, at) }
    if text_at(words, at) == "as" { at += 1 }
    (alias_key(text_at(words, at)), source)
  })
}

// `S`, `"s"` and `[s]` are the same alias, but `dbo.s` can only be a table.
pub fn alias_key(name: Str) -> Text {
  if name.has('.') { name } else { table_name(name) else name }
}

// The subquery for each name in the WITH clause that comes before this verb.
pub fn with_queries(words: [Word], verb: Int) -> Map<Text, Int> {
  var queries = Map<Text, Int>(), close = verb - 1
  while text_at(words, close) == ")" and text_at(words, words[close].partner - 1) == "as" {
    var name = words[close].partner - 2
    if text_at(words, name) == ")" { name = words[name].partner - 1 }
    queries[alias_key(text_at(words, name))] = words[close].partner
    if text_at(words, name - 1) != "," { break }
    close = name - 2
  }

  queries
}

// Where a source's subquery is, if it is one or names one. Inside a WITH query, its own name still
// means the table.
fn subquery_of(words: [Word], source: Int, queries: Map<Text, Int>) -> Int? {
  if is_subquery(words, source) { return source }
  query = try queries.get(alias_key(name_at(words, source)))
  if words[query].partner < source { query } else { none }
}

// Whether a source is a table, and not a subquery or a call of a function.
pub fn is_table(words: [Word], source: Int, queries: Map<Text, Int>) -> Bool {
  subquery_of(words, source, queries) is none and text_at(words, source + 1) != "("
}

// The tables that a change to these sources may reach. For a subquery, that's all that it joins.
pub fn tables_behind(words: [Word], sources: [Int], queries: Map<Text, Int>) -> List<TableName> {
  var tables = List<TableName>(), pending = sources.reversed(), opened = Set<Int>()
  while pending.pop() is some(source) {
    if subquery_of(words, source, queries) is some(query) {
      if not opened.add(query) { continue }
      pending.extend(in_from_clause(words, query + 1, words[query].partner).reversed())
    } else if table_name(name_at(words, source)) is some(table) {
      tables.push(table)
    }
  }

  tables
}

// MySQL lets a DELETE write its target as `s.*`, whose star is the next word.
pub fn name_at(words: [Word], at: Int) -> Str {
  text = text_at(words, at)
  if text_at(words, at + 1) == "*" { text.trim_suffix(".") } else { text }
}

// The first of these keywords that's outside any parentheses.
pub fn find_keyword(words: [Word], start: Int, end: Int, keywords: [Str]) -> Int? {
  var at = start
  while at < end {
    if keywords.has(keyword_at(words, at)) { return at }
    at = after(words, at)
  }

  none
}

// No clause begins in the middle of IS DISTINCT FROM, or of a hint such as USE INDEX FOR JOIN.
fn keyword_at(words: [Word], at: Int) -> Str {
  if text_at(words, at - 1) is "distinct" | "for" { "" } else { text_at(words, at) }
}

fn is_subquery(words: [Word], at: Int) -> Bool {
  text_at(words, at) == "(" and text_at(words, at + 1) is "select" | "with" | "values" | "table"
}
