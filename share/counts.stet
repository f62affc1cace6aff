// Row counts by table, and how a table is named.
import unicode

// A table's name in the one spelling that's saved. `table_name` makes one from what was typed.
pub type TableName = Text where 1 <= it.size <= 256

pub type Rows = Int where 0 <= it, "Enter a number of rows, which may be 0."

// How many rows changed in each table. A table that isn't here had none.
pub type Counts = Map<TableName, Rows>

// The most tables that a repair may list, and the most that a trial or a run may add to those.
pub const max_tables = 50

// Holds go by name, so `Stock`, `"stock"` and `public.stock` all have to be the same table.
pub fn table_name(typed: Str) -> TableName? {
  var parts = unicode.name_key(typed).split('.').list().map(part => Text(unicode.trim(part)))
  name = unquoted(try parts.pop())
  if is_plain_name(name) and parts.all(part => is_schema(part)) { TableName.of(name) } else { none }
}

// A schema may have spaces if it's quoted, and SQL Server leaves it out in `shop..stock`.
fn is_schema(part: Str) -> Bool {
  name = unquoted(part)
  part.is_empty() or is_plain_name(if name == part { name } else { name.replace(" ", "_") })
}

fn unquoted(name: Str) -> Text { unicode.trim_where(name, c => c is '"' | '`' | '[' | ']') }

fn is_plain_name(name: Str) -> Bool {
  (plain, rest) = unicode.split_prefix_where(name, c => is_name_char(c) or c == '-')
  not plain.is_empty() and rest.is_empty()
}

pub fn is_name_char(c: Char) -> Bool { unicode.is_word_char(c) or c is '_' | '$' | '#' }

pub fn rows_in(counts: Counts, table: TableName) -> Int { counts.get(table) else 0 }

// The tables that either of them has, with the expected ones first.
pub fn tables_in(expected: Counts, got: Counts) -> List<TableName> {
  expected.keys() + got.keys().filter(table => not expected.has(table))
}

pub fn differing(expected: Counts, got: Counts) -> List<TableName> {
  claim every table: TableName {
    result.has(table) == ((expected.get(table) else 0) != (got.get(table) else 0))
  }

  tables_in(expected, got).filter(table => rows_in(expected, table) != rows_in(got, table))
}

pub fn agree(expected: Counts, got: Counts) -> Bool {
  claim result == every table: TableName { (expected.get(table) else 0) == (got.get(table) else 0) }

  differing(expected, got).is_empty()
}
