// Splits a script into its words and punctuation, and leaves out its comments and strings.
import scan { Scanner }
import ./counts { is_name_char }

// `text` is in lower case. A name such as `public."Stock"` is one word, and keeps its quotes, so a
// quoted name is never taken for a keyword. `partner` is the position of the parenthesis that pairs
// with this one, and for any other word, its own.
pub data Word { text: Text, offset: Size, partner: Int }

pub fn text_at(words: [Word], at: Int) -> Str {
  if 0 <= at < words.size { words[at].text } else { "" }
}

// The next position, past all that a parenthesis at this one encloses.
pub fn after(words: [Word], at: Int) -> Int {
  if at < words.size { max(at, words[at].partner) + 1 } else { at + 1 }
}

pub fn split(script: Str) -> List<Word> {
  var scanner = scan.new(script), words = List<Word>()
  while not scanner.is_at_end() {
    offset = scanner.offset()
    if skip_comment(edit scanner) or skip_string(edit scanner) { continue }
    if not eat_name(edit scanner) { _ = scanner.next() }

    text = scanner.text_since(offset)
    if not text.is_blank() { words.push(Word { text: text.lower_ascii(), offset, partner: words.size }) }
  }

  pair_parentheses(edit words)
  words
}

fn pair_parentheses(edit words: List<Word>) {
  var unclosed = List<Int>()
  for at in 0..words.size {
    if words[at].text == "(" { unclosed.push(at) }
    if words[at].text == ")" and unclosed.pop() is some(open) {
      words[open].partner = at
      words[at].partner = open
    }
  }
}

// One of psql's own commands, such as \echo, counts as a comment.
fn skip_comment(edit scanner: Scanner) -> Bool {
  skip_between(edit scanner, "--", "\n")
    or skip_between(edit scanner, "/*", "*/")
    or skip_between(edit scanner, "\\", "\n")
}

// A doubled quote needs no care, since it reads as two strings in a row. A backslash escapes only
// in an E'…' string, as in standard SQL and Postgres.
fn skip_string(edit scanner: Scanner) -> Bool {
  if not (scanner.eat("E'") or scanner.eat("e'")) { return skip_between(edit scanner, "'", "'") }

  while not scanner.is_at_end() {
    if scanner.eat("''") { continue }
    if scanner.eat("'") { break }
    _ = scanner.eat("\\")
    _ = scanner.next()
  }

  true
}

fn eat_name(edit scanner: Scanner) -> Bool {
  start = scanner.offset()
  loop {
    is_quoted = skip_between(edit scanner, `"`, `"`) or skip_between(edit scanner, "`", "`")
    if is_quoted { continue }
    if scanner.eat_chars_while(c => is_name_char(c) or c is '.' | '[' | ']').is_empty() { break }
  }

  scanner.offset() > start
}

// What's never closed runs to the end of the script.
fn skip_between(edit scanner: Scanner, open: Str, close: Str) -> Bool {
  if not scanner.eat(open) { return false }
  _ = scanner.eat_until_text(close)
  _ = scanner.eat(close)
  true
}
