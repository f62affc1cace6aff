// Splits a script into its words and punctuation, and leaves out its comments and strings.
import scan { Scanner }
import unicode
import ./counts { is_name_char }

const indentation = ascii_set(" \t")
const name_ends = ascii_set("[]\r\n")
const spacing = ascii_set(" \t\r\n")

// `text` is in lower case. A name such as `public."Stock"` is one word, and keeps its quotes, so a
// quoted name is never taken for a keyword. `partner` is the position of the parenthesis that pairs
// with this one, and for any other word, its own.
pub data Word { text: Text, offset: Size, partner: Int }

pub fn text_at(words: [Word], at: Int) -> Str {
  if 0 <= at < words.size { words[at].text } else { "" }
}

// The next position, past all that a parenthesis at this one encloses.
pub fn after(words: [Word], at: Int) -> Int {
  if at < words.size { max(at, words[at].partner) + 1 } else { at + 1 }
}

// The words of a passage, under one Syntax. A passage is the script, or what's between a pair of
// dollar quotes, which may be code as in a DO block. It's misread if its quotes or comments don't
// pair up under this Syntax, but do under another.
pub data Reading { words: List<Word>, is_misread: Bool }

// Standard SQL ends the string `'C:\'` at its second quote and MySQL doesn't. MySQL begins a
// comment at `#`, and unlike Postgres and SQL Server, doesn't nest one `/* */` inside another.
data Syntax { backslash_escapes: Bool, has_mysql_comments: Bool }

// A script doesn't say which database it's for, so it's read in each way that could matter.
fn syntaxes_for(script: Str) -> List<Syntax> {
  choices(script.has('\\')).flat_map(backslash_escapes => {
    choices(script.has('#') or script.contains("/*"))
      .map(has_mysql_comments => Syntax { backslash_escapes, has_mysql_comments })
  })
}

fn choices(could_matter: Bool) -> List<Bool> {
  if could_matter { [false, true] } else { [false] }
}

pub fn readings(script: Str) -> List<Reading> {
  syntaxes = syntaxes_for(script)
  var passages = Set<(Int, Int)>(), found = List<Reading>(), next = 0
  passages.add((0, script.size))
  var well_read = copy passages  // those that aren't only found by misreading another

  while next < passages.size {
    (start, end) = copy passages.key_at(next)
    splits = syntaxes.map(syntax => split(script[start..end], start, syntax))
    for one in splits {
      passages.extend(one.dollar_quoted)
      is_misread = not well_read.has((start, end))
        or (one.is_garbled and splits.any(other => not other.is_garbled))
      if not is_misread { well_read.extend(one.dollar_quoted) }
      found.push(Reading { words: one.words, is_misread })
    }

    next += 1
  }

  found
}

type Splitter {
  scanner: Scanner,
  start: Int,  // the passage's offset in the script
  syntax: Syntax,
  words: List<Word> = [],
  dollar_quoted: List<(Int, Int)> = [],  // where each inner passage starts and ends
  is_garbled: Bool = false,
}

fn split(passage: Str, start: Int, syntax: Syntax) -> Splitter {
  var splitter = Splitter { scanner: scan.new(passage), start, syntax }
  while not splitter.scanner.is_at_end() { splitter.step() }
  pair_parentheses(edit splitter.words)
  splitter
}

fn Splitter.step(edit self) {
  offset = @scanner.offset()
  if @skip_comment() or @skip_string() or @skip_dollar_quoted() { return }
  if not @eat_name() { _ = @scanner.next() }

  text = @scanner.text_since(offset)
  if text.is_blank() { return }
  @words.push(Word { text: text.lower_ascii(), offset: @start + offset, partner: @words.size })
}

fn pair_parentheses(edit words: List<Word>) {
  var unclosed = List<Int>()
  for at in 0..words.size {
    if words[at].text == "(" { unclosed.push(at) }
    if words[at].text == ")" and unclosed.pop() is some(open) {
      words[open].partner = at
      words[at].partner = open
    }
  }
}

// One of psql's own commands, such as \echo, counts as a comment. An escaped quote in what looks
// like one is a sign that it's really part of a string, and so is one in mid-line, except `\g…`.
fn Splitter.skip_comment(edit self) -> Bool {
  if @scanner.peek_byte() == '\\' {
    is_misplaced = not (@is_at_line_start() or @scanner.rest.starts_with(`\g`))
    command = @scanner.eat_until('\n')
    if is_misplaced or command.contains(`\'`) or command.contains(`\"`) { @is_garbled = true }

    return true
  }

  if @scanner.eat("--") {
    _ = @scanner.eat_chars_while(c => c is not ('\n' | '\r'))
    return true
  }

  @skip_block_comment() or @skip_hash_comment()
}

// One that's never closed runs to the end, and like a stray `*/`, is a sign of the wrong Syntax.
fn Splitter.skip_block_comment(edit self) -> Bool {
  if @scanner.rest.starts_with("*/") and not @scanner.rest.starts_with("*/*") { @is_garbled = true }
  if not @scanner.eat("/*") { return false }

  var depth = 1
  while depth > 0 and not @scanner.is_at_end() {
    if @scanner.eat("*/") {
      depth -= 1
    } else if not @syntax.has_mysql_comments and @scanner.eat("/*") {
      depth += 1
    } else {
      _ = @scanner.next()
    }
  }

  if depth > 0 { @is_garbled = true }
  true
}

// MySQL's `# comment` has to be told from SQL Server's `#table`, which never begins a statement,
// and from Postgres's `a # b`, which is far rarer than a comment.
fn Splitter.skip_hash_comment(edit self) -> Bool {
  if @scanner.peek_byte() != '#' { return false }
  has_space = @scanner.rest.starts_with("# ")
  is_between_statements = (@words.last()?.text else ";") == ";"
  if not (has_space or is_between_statements) { return false }

  is_certain = has_space and (is_between_statements or @is_at_line_start())
  if not (is_certain or @syntax.has_mysql_comments) {
    @is_garbled = true
    return false
  }

  _ = @scanner.eat_until('\n')
  true
}

fn Splitter.is_at_line_start(self) -> Bool {
  before = @scanner.text_since(0).trim_end_chars(indentation)
  before.is_empty() or before.ends_with("\n")
}

// In an E'…' string, a backslash always escapes.
fn Splitter.skip_string(edit self) -> Bool {
  has_prefix = @scanner.rest.starts_with("E'") or @scanner.rest.starts_with("e'")
  if has_prefix { _ = @scanner.next() }
  @skip_quoted("'", has_prefix or @syntax.backslash_escapes)
}

// A quote that's never closed, or that closes right before a word or a dollar quote, has been
// paired wrongly.
fn Splitter.skip_quoted(edit self, quote: Str, backslash_escapes: Bool) -> Bool {
  if not @scanner.eat(quote) { return false }

  while not @scanner.is_at_end() {
    if @scanner.eat(quote) {
      if @scanner.eat(quote) { continue }
      if @is_before_word() or @scanner.peek_byte() == '$' { @is_garbled = true }
      return true
    }

    if backslash_escapes { _ = @scanner.eat("\\") }
    _ = @scanner.next()
  }

  @is_garbled = true
  true
}

fn Splitter.skip_dollar_quoted(edit self) -> Bool {
  tag = dollar_tag(@scanner.rest) else return false
  _ = @scanner.eat(tag)
  start = @start + @scanner.offset()
  @dollar_quoted.push((start, start + @scanner.eat_until_text(tag).size))
  if not @scanner.eat(tag) or @is_before_word() { @is_garbled = true }
  true
}

fn Splitter.is_before_word(self) -> Bool { @scanner.peek() is some(c) and unicode.is_word_char(c) }

// The `$$` or `$name$` that this text begins with. `$1` is a parameter.
fn dollar_tag(text: Str) -> Str? {
  (name, rest) =
    unicode.split_prefix_where(try text.strip_prefix("$"), c => unicode.is_word_char(c) or c == '_')
  if not rest.starts_with("$") or name.get(0) is some('0'..='9') { return none }
  text[..name.size + 2]
}

// Only a dot joins the parts of a name, so `UPDATE[stock]SET` is three words.
fn Splitter.eat_name(edit self) -> Bool {
  is_number = starts_with_number(@scanner.rest)
  if not @eat_name_part() { return false }
  while not is_number and @eat_dot() { _ = @eat_name_part() }
  true
}

fn Splitter.eat_name_part(edit self) -> Bool {
  if @skip_quoted(`"`, @syntax.backslash_escapes) or @skip_quoted("`", false) { return true }
  if bracketed_name(@scanner.rest) is some(name) { return @scanner.eat(name) }
  not @scanner.eat_chars_while(c => is_name_char(c)).is_empty()
}

// A dot and any space around it, unless it begins a number such as `.5`.
fn Splitter.eat_dot(edit self) -> Bool {
  dot = @scanner.rest.bytes.skip(0, spacing)
  if @scanner.rest.get(dot) != '.' or starts_with_number(@scanner.rest[dot + 1..]) { return false }
  @scanner.eat(@scanner.rest[..@scanner.rest.bytes.skip(dot + 1, spacing)])
}

// MySQL lets a name begin with a digit, as in `2026_stock`.
fn starts_with_number(text: Str) -> Bool {
  (word, _) = unicode.split_prefix_where(text, c => is_name_char(c))
  word.get(0) is some('0'..='9') and word.bytes.all(c => c is '0'..='9' | 'e' | 'E')
}

// The `[name]` that this text begins with, which may have any character in it. Postgres's arrays
// have brackets too, and if one holds a string, its first `]` may be inside that.
fn bracketed_name(text: Str) -> Str? {
  inside = try text.strip_prefix("[")
  end = try inside.bytes.find_in(name_ends)
  if inside[end] != ']' or holds_string(inside[..end]) { none } else { text[..end + 2] }
}

// The apostrophe in `[Children's dose]` follows a word, so it doesn't begin a string.
fn holds_string(text: Str) -> Bool {
  var scanner = scan.new(text)
  while not scanner.is_at_end() {
    if dollar_tag(scanner.rest) is not none { return true }
    word = scanner.eat_chars_while(c => is_name_char(c))
    if scanner.next() is some('\'' | '"') and word is "" | "E" | "e" { return true }
  }

  false
}
