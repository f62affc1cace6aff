// Writes scripts from drawn statements, so that what each one changes is known without reading it.
import ./sql_writes

type Few<T> = List<T> where it.size <= 6

table Table | sql: Str {
  stock     | "stock"
  batches   | "batches"
  prices    | "prices"
  archive   | "2026_stock"
}

type Spelling = plain | upper | quoted | bracketed

// A name that has to be quoted, such as a schema's or a column's.
table NamePiece | text: Str {
  letter        | "ż"
  digit         | "7"
  space         | " "
  dot           | "."
  comma         | ","
  semicolon     | ";"
  possessive    | "it's"
  instance      | `\PROD`
  opening       | "("
  closing       | ")"
  dashes        | "--"
  comment       | "/*"
  verb          | " update "
  variable      | "$(db)"
}

data OddName { pieces: Few<NamePiece>, spelling: OddSpelling }
type OddSpelling = quoted | backticked | bracketed

fn OddName.sql(self) -> Text {
  name = "main{@pieces.map(piece => "{piece.text}").join("")}"
  match @spelling {
    :quoted => "\"{name}\""
    :backticked => "`{name}`"
    :bracketed => "[{name}]"
  }
}

type Schema = absent | plain | spaced | numbered | odd(OddName) | nested(OddName)

fn Schema.sql(self) -> Text {
  match self {
    :absent => ""
    :plain => "dbo."
    :spaced => "dbo . "
    :numbered => "24apteka."
    :odd(name) => "{name.sql()}."
    :nested(name) => "{name.sql()}.[dbo]."
  }
}

type Alias = absent | bare | after_as

table Join      | sql: Str                    | condition: Str {
  comma         | ","                         | ""
  inner         | " JOIN"                     | " ON coalesce(a, b) = c"
  left          | " LEFT JOIN"                | " USING (id, lot)"
  straight      | " STRAIGHT_JOIN"            | ""
  with_function | " JOIN json_table(a, b) j," | ""
  with_subquery | " JOIN (SELECT id, lot FROM audit t0, notes t1 WHERE true) q ON a = b JOIN" | ""
}

data Source { table: Table, spelling: Spelling, schema: Schema, alias: Alias, join: Join }

type Form =
  | update
  | update_joined
  | update_from
  | update_top
  | delete
  | delete_star
  | delete_from
  | delete_using
  | delete_bare
  | update_subquery
  | insert
  | merge

// How a subquery that's changed is joined to a table that's only read.
table Attachment | opening: Str    | closing: Str {
  joined         | "JOIN ("        | ")"
  doubled        | "JOIN (("       | "))"
  cross_applied  | "CROSS APPLY (" | ")"
  outer_applied  | "OUTER APPLY (" | ")"
}

// What may come before a statement, and changes no rows, though it may mention a verb.
table Preamble | sql: Str {
  absent       | ""
  option       | "SET NOCOUNT ON "
  commit       | "COMMIT "
  primary_key  | "ALTER TABLE audit ADD id int PRIMARY KEY "
  foreign_key  | "ALTER TABLE audit ADD id int REFERENCES notes ON DELETE CASCADE ON UPDATE NO ACTION "
  nulling_key  | "ALTER TABLE audit ADD id int REFERENCES notes ON DELETE SET NULL "
  temporary    | "CREATE TEMP TABLE audit (id int) ON COMMIT DELETE ROWS; "
  trigger      | "CREATE TRIGGER t ON audit AFTER INSERT, DELETE AS "
  row_trigger  | "CREATE TRIGGER t AFTER INSERT OR DELETE ON audit EXECUTE FUNCTION f(); "
  policy       | "CREATE POLICY p ON audit FOR INSERT WITH CHECK (true); "
  grant        | "GRANT INSERT, DELETE ON audit TO intern "
  hint         | "SELECT merge FROM audit a INNER MERGE JOIN notes AS n ON a = b; "
}

table Piece    | text: Str | can_hide: Bool {
  apostrophe   | "'"       | false
  backslash    | `\`       | false
  letter       | "s"       | false
  space        | " "       | false
  semicolon    | ";"       | false
  opening      | "("       | false
  closing      | ")"       | false
  keyword      | " where " | false
  price        | "$5"      | false
  double_quote | `"`       | true
  dashes       | "--"      | true
  comment      | "/*"      | true
  bracket      | "]"       | false
}

type Quoting = single | double | e_string | dollars | tagged | in_array | listed

// Text that a statement saves, such as a product's name.
data Note { pieces: Few<Piece>, quoting: Quoting }

fn Note.sql(self, backslash_escapes: Bool) -> Text {
  text = @pieces.map(piece => "{piece.text}").join("")
  match @quoting {
    :single => quoted(text, "'", backslash_escapes)
    :double => quoted(text, `"`, backslash_escapes)
    :e_string => "E{quoted(text, "'", true)}"
    :dollars => "$${text}$$"
    :tagged => "$n${text}$n$"
    :in_array => "ARRAY[$${text}$$]"
    :listed => "ARRAY[name, {quoted(text, "'", backslash_escapes)}]"
  }
}

fn quoted(text: Str, quote: Str, backslash_escapes: Bool) -> Text {
  if not backslash_escapes {
    return "{quote}{text.replace(quote, quote.repeat(2))}{quote}"
  }

  "{quote}{text.replace(`\`, `\\`).replace(quote, "\\{quote}")}{quote}"
}

// `native` is a hash comment in MySQL, and a nested one elsewhere.
type CommentForm = dashes | block | native

table CommentPiece | text: Str {
  contraction      | "isn't "
  word             | "old "
  filter           | "WHERE id = 7 "
}

// It follows a statement's last word.
data Comment { form: CommentForm, pieces: Few<CommentPiece> }

fn Comment.sql(self, is_mysql: Bool) -> Text {
  text = @pieces.map(piece => "{piece.text}").join("")
  match @form {
    :dashes => " -- {text}"
    :block => " /* {text}*/"
    :native => if is_mysql { " # {text}" } else { " /* /* old */ {text}*/" }
  }
}

fn Comment.may_open_string(self) -> Bool { @form is :native and @pieces.has(:contraction) }

data Statement {
  form: Form,
  preamble: Preamble,
  attachment: Attachment,
  has_into: Bool,
  first: Source,
  others: Few<Source>,
  target: u8,  // picks the source that's changed
  target_spelling: Spelling,
  column: OddName,
  note: Note,
  comment: Comment?,
  is_in_parentheses: Bool,
  is_in_block: Bool,
  is_tight: Bool,  // whether its bracketed names touch the words beside them
  has_where: Bool,
  has_semicolon: Bool,
}

fn spelled(name: Str, spelling: Spelling) -> Text {
  match spelling {
    :plain => name
    :upper => name.upper_ascii()
    :quoted => "\"{name}\""
    :bracketed => "[{name}]"
  }
}

// Aliases go by position, so every statement of a script uses the same few for different tables.
fn Source.reference(self, position: Int) -> Text {
  if @alias is :absent { @table.sql } else { "t{position}" }
}

fn Source.sql(self, position: Int) -> Text {
  name = "{@schema.sql()}{spelled(@table.sql, @spelling)}"
  match @alias {
    :absent => name
    :bare => "{name} t{position}"
    :after_as => "{name} AS t{position}"
  }
}

fn Statement.sources(self) -> List<Source> { [@first] + @others }

fn Statement.joined(self) -> Text {
  var sql = @first.sql(0)
  for i, other in @others {
    sql.add("{other.join.sql} {other.sql(i + 1)}{other.join.condition}")
  }

  if @is_in_parentheses { "({sql})" } else { sql }
}

const merge_actions = "WHEN MATCHED THEN DELETE WHEN NOT MATCHED THEN INSERT VALUES (1)"

// The statement on one line, and the tables that have to be listed for it.
fn Statement.written(self, backslash_escapes: Bool) -> (Text, List<Table>) {
  position = @target % @sources().size
  (source, joined) = (@sources()[position], @joined())
  target = spelled(source.reference(position), @target_spelling)
  set = "SET qty = (SELECT 1 FROM audit {target} WHERE true), {@column.sql()} = {@note.sql(backslash_escapes)}"

  into = if @has_into { "INTO " } else { "" }
  bare = Source { ..source, alias: :absent }.sql(0)
  subquery = "{@attachment.opening}SELECT * FROM {bare}{@attachment.closing}"

  sql = match @form {
    :update => "UPDATE {source.sql(position)} {set} FROM audit a"
    :update_joined => "UPDATE LOW_PRIORITY {joined} {set}"
    :update_from => "UPDATE {target} {set} FROM {joined}"
    :update_top => "UPDATE TOP (9) {target} WITH (ROWLOCK) {set} FROM {joined}"
    :delete => "DELETE {target} FROM {joined}"
    :delete_star => "DELETE QUICK {target}.* FROM {joined}"
    :delete_from => "DELETE FROM {target} OUTPUT deleted.id, deleted.lot FROM {joined}"
    :delete_using => "DELETE FROM {target} USING {joined}"
    :delete_bare => "DELETE {source.sql(position)}"
    :update_subquery => "UPDATE q {set} FROM audit a {subquery} q"
    :insert => "INSERT {into}{bare} (id) SELECT id FROM {joined}"
    :merge => "MERGE {into}{source.sql(position)} USING audit a ON a = b {merge_actions}"
  }

  filter = if @has_where { " WHERE id = 1" } else { "" }
  needed = if @form is :update_joined { @sources().map(it => it.table) } else { [source.table] }
  var whole = "{@preamble.sql}{sql}{filter}{if @has_semicolon { ";" } else { "" }}"
  if @is_tight { whole = whole.replace(" [", "[").replace("] ", "]") }
  (if @is_in_block { "; DO $do$BEGIN {whole} END$do$;" } else { whole }, needed)
}

test "a script needs just the tables that it changes, and each missing WHERE is pointed out" (
  statements: Few<Statement>,
  backslash_escapes: Bool,
  has_mysql_comments: Bool,
) {
  var script = "", changed = Set<Text>(), unfiltered = List<Int>()
  for i, statement in statements {
    (sql, tables) = statement.written(backslash_escapes)
    script.add("{sql}{statement.comment?.sql(has_mysql_comments) else ""}\n")
    for table in tables { changed.add(table.sql) }
    if not statement.has_where and statement.form is not (:insert | :merge) {
      unfiltered.push(i + 1)
    }
  }

  found = sql_writes.tables(script)
  expect changed.all(table => found.any(it => it == table))

  // A misread backslash or comment can turn the rest of a note into a comment or a name, end a
  // string at a name's apostrophe, or leave a name's verb outside its quotes. That gives a second
  // script, whose tables are needed too.
  pieces = statements.flat_map(it => it.note.pieces)
  may_be_misread = pieces.has(:backslash)
    or script.contains(`\'`)
    or script.contains(`\"`)
    or statements.any(it => it.comment is some(comment) and comment.may_open_string())
  can_hide = pieces.any(piece => piece.can_hide)
    or [NamePiece.possessive, :verb].any(piece => script.contains(piece.text))
  if may_be_misread and can_hide { return }

  expect found == changed.keys()
  expect sql_writes.unfiltered_lines(script) == unfiltered
}
