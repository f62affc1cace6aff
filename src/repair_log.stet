// Every repair there has been, a page at a time.
import text_search
import extra/data_table { Query, ServerPage }
import server/backend { User }
import ./repair { Repair }
import ./state { State }
import ./summaries { Summary, summary }

// The search also looks in each repair's reason and script.
export query search(user: User, db: State, query: Query) -> ServerPage<Summary> {
  words = query.search_words()
  var found = List<Summary>()
  for (number, repair) in db.all_repairs(user) {
    line = summary(db, user, number, repair)
    if passes_filters(line, query) and words.all(word => mentions(line, repair, word)) {
      found.push(line)
    }
  }

  order = query.order("-number")
  match order.field {
    "title" => found.sort_by(line => text_search.fold(line.title))
    "author" => found.sort_by(line => text_search.fold(line.author))
    "stage" => found.sort_by(line => Int(line.stage))
    else => {}  // They're in the order of their numbers, and so of their dates.
  }

  if order.is_descending { found.reverse() }
  query.page_of(found)
}

fn passes_filters(line: Summary, query: Query) -> Bool {
  (stages, tables) = (query.filter_values("stage"), query.filter_values("tables"))
  (stages.is_empty() or stages.has(line.stage.name))
    and (tables.is_empty() or line.tables.any(table => tables.has(table)))
}

fn mentions(line: Summary, repair: Repair, word: Str) -> Bool {
  if word.strip_prefix("#")?.to_int() is some(number) { return number == line.number }

  texts: [Str] = [line.title, line.author, repair.reason, repair.plan.script]
  texts.any(text => text_search.contains(text, word))
    or line.tables.any(table => text_search.contains(table, word))
}
