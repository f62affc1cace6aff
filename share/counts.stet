// Row counts by table, and how a table is named.
import unicode

// A table's name in the one spelling that's saved. `table_name` makes one from what was typed.
pub type TableName = Text where 1 <= it.size <= 256

pub type Rows = Int where 0 <= it, "Enter a number of rows, which may be 0."

// How many rows changed in each table. A table that isn't here had none.
pub type Counts = Map<TableName, Rows>

// The most tables that a repair may list, and the most that a trial or a run may add to those.
pub const max_tables = 50

// Holds go by name, so `Stock`, `"stock"` and `public.stock` all have to be the same table.
pub fn table_name(typed: Str) -> TableName? {
  // One pair of quotes may go around the schema too, as in `"public.stock"`.
  name = without_schemas(unquoted(without_schemas(unicode.name_key(typed))))
  if is_plain_name(name) { TableName.of(name) } else { none }
}

fn without_schemas(name: Str) -> Text {
  var rest = name
  while after_schema(rest) is some(next) { rest = next }
  rest
}

// A quoted schema may have any character in it, and SQL Server leaves one out in `shop..stock`.
fn after_schema(name: Str) -> Str? {
  rest = match name.get(0) {
    some('"') => try name[1..].cut('"').1
    some('`') => try name[1..].cut('`').1
    some('[') => try name[1..].cut(']').1
    else => after_plain_name(name)
  }

  unicode.trim(try unicode.trim(rest).strip_prefix("."))
}

fn unquoted(name: Str) -> Text { unicode.trim_where(name, c => c is '"' | '`' | '[' | ']') }

fn is_plain_name(name: Str) -> Bool { not name.is_empty() and after_plain_name(name).is_empty() }

fn after_plain_name(text: Str) -> Str {
  unicode.split_prefix_where(text, c => is_name_char(c) or c == '-').1
}

pub fn is_name_char(c: Char) -> Bool { unicode.is_word_char(c) or c is '_' | '$' | '#' }

pub fn rows_in(counts: Counts, table: TableName) -> Int { counts.get(table) else 0 }

// The tables that either of them has, with the expected ones first.
pub fn tables_in(expected: Counts, got: Counts) -> List<TableName> {
  expected.keys() + got.keys().filter(table => not expected.has(table))
}

// The tables that a repair has any count for, as its page and the spreadsheet list them.
pub fn counted_tables(expected: Counts, tried: Counts, ran: Counts) -> List<TableName> {
  Set.of(expected.keys() + tried.keys() + ran.keys()).into_list()
}

pub fn differing(expected: Counts, got: Counts) -> List<TableName> {
  claim every table: TableName {
    result.has(table) == ((expected.get(table) else 0) != (got.get(table) else 0))
  }

  tables_in(expected, got).filter(table => rows_in(expected, table) != rows_in(got, table))
}

pub fn agree(expected: Counts, got: Counts) -> Bool {
  claim result == every table: TableName { (expected.get(table) else 0) == (got.get(table) else 0) }

  differing(expected, got).is_empty()
}
