// Pairs up the backticks around code, and the marks around a quotation.
part of markup

const quotation_marks: List<(Text, Text)> = [("\"", "\""), ("“", "”"), ("„", "“"), ("«", "»")]

// How much punctuation is looked through to see which way a mark faces. With no limit, a row of
// marks would take quadratic time.
const context_bytes = 32

// Code ends at as many backticks as began it. Returns none if it isn't closed in this block.
fn code_end(text: Str, start: Size) -> Size? {
  length = run_length(text, start)
  var at = start + length
  while text.bytes[at..].find('`') is some(offset) {
    run = run_length(text, at + offset)
    at += offset + run
    if run == length { return at }
  }

  none
}

fn marks_opening_at(text: Str, at: Size) -> (Str, Str)? {
  is_inches = text[at] == '"' and before_mark(text, at).bytes.last() is some('0'..='9')
  if is_inches { return none }
  marks = try quotation_marks.first_where(each => text[at..].starts_with(each.0))
  (marks.0[..], marks.1[..])
}

// Returns none if it isn't closed in this block.
fn quotation_end(text: Str, start: Size) -> Size? {
  (opening, closing) = marks_opening_at(text, start) else panic("a quotation starts here")
  var at = start + opening.size, depth = 1
  while at < text.size and depth > 0 {
    rest = text.bytes[at..]
    if rest[0] == '`' {
      at = try code_end(text, at)
    } else if rest.starts_with(closing) and not (closing == opening and faces_forward(text, at)) {
      (at, depth) = (at + closing.size, depth - 1)
    } else if rest.starts_with(opening) {
      (at, depth) = (at + opening.size, depth + 1)
    } else {
      at += 1
    }
  }

  if depth == 0 { at } else { none }
}

// Whether the span isn't closed, or only by what may be an inch mark.
fn is_end_in_doubt(text: Str, span: Span) -> Bool {
  match span.kind {
    :code => span.end == text.size and code_end(text, span.start) is none
    :quotation => span.end == text.size and quotation_end(text, span.start) is none
      or ends_with_number(without_mark(without_mark(text[..span.end], "\""), "”"))
    :prose | :address => false
  }
}

fn without_mark(text: Str, mark: Str) -> Str {
  if text.ends_with(mark) { before_mark(text, text.size - mark.size) } else { text }
}

// If there's a mark here at the back of a word, returns what it closes.
fn closed_at(text: Str, at: Size) -> Kind? {
  if not text.is_boundary(at) { return none }
  var after = text[at..]
  mark = try after.next_char()
  if mark is not '`' | '"' | '”' | '“' | '»' { return none }
  before = if mark == '`' { text[..at] } else { before_mark(text, at) }
  if ends_with_gap(before) or mark is '"' | '”' and ends_with_number(before) { return none }
  if mark != '”' and not starts_with_gap(after) { return none }
  if mark == '`' { :code } else { :quotation }
}

// A straight quotation mark may open or close. It opens if it's at the front of a word.
fn faces_forward(text: Str, at: Size) -> Bool {
  ends_with_gap(before_mark(text, at)) and not starts_with_gap(text[at + 1..])
}

// ## What's beside a mark

// What comes before the quotation mark that's here, which counts the same with a backslash.
fn before_mark(text: Str, at: Size) -> Str { text[..at].trim_end_chars("\\") }

fn ends_with_number(text: Str) -> Bool {
  var before = text
  before.next_back() is some(last) and unicode.category(last) is :decimal_number | :other_number
}

// Emphasis and straight quotation marks may come after the gap.
fn ends_with_gap(text: Str) -> Bool {
  var before = text
  for _ in 0..context_bytes {
    last = before.next_back() else break
    if last == '"' {
      before = before_mark(before, before.size)
    } else if last is not '*' | '_' {
      return last.is_space() or last is '(' | '[' | '|' | '=' | '/' | '“' | '„' | '«' | '—'
    }
  }

  true
}

// Punctuation may come before the gap.
fn starts_with_gap(text: Str) -> Bool {
  var passed = 0
  for c in text.chars {
    if c != '\\' { passed += c.utf8_size() }
    if passed > context_bytes or c.is_space() or c is '|' | '—' { break }
    if not unicode.is_punctuation_or_symbol(c) { return false }
  }

  true
}
