// Pairs up the backticks around code, and the marks around a quotation.
part of markup

const quotation_marks: List<(Text, Text)> = [("\"", "\""), ("“", "”"), ("„", "“"), ("«", "»")]

// How much punctuation is looked through, on each side of a mark, to see which way it faces. With
// no limit, a row of marks would take quadratic time.
const max_chars_behind = 32
const max_bytes_ahead = 32

// Code ends at as many backticks as began it. Returns none if it isn't closed in this block.
fn code_end(text: Str, start: Size) -> Size? {
  length = run_length(text, start)
  var at = start + length
  while text.bytes[at..].find('`') is some(offset) {
    run = run_length(text, at + offset)
    at += offset + run
    if run == length { return at }
  }

  none
}

fn marks_opening_at(text: Str, at: Size) -> (Str, Str)? {
  is_inches = text[at] == '"' and sides_of(text, at).before.bytes.last() is some('0'..='9')
  if is_inches { return none }
  marks = try quotation_marks.first_where(each => text[at..].starts_with(each.0))
  (marks.0[..], marks.1[..])
}

// Returns none if it isn't closed in this block.
fn quotation_end(text: Str, start: Size) -> Size? {
  (opening, closing) = marks_opening_at(text, start) else panic("a quotation starts here")
  var at = start + opening.size, depth = 1
  while at < text.size and depth > 0 {
    rest = text.bytes[at..]
    if rest[0] == '`' {
      at = try code_end(text, at)
    } else if rest.starts_with(closing) and not (closing == opening and faces_forward(text, at)) {
      (at, depth) = (at + closing.size, depth - 1)
    } else if rest.starts_with(opening) {
      (at, depth) = (at + opening.size, depth + 1)
    } else {
      at += 1
    }
  }

  if depth == 0 { at } else { none }
}

// A straight quotation mark may open or close. It opens if it's at the front of a word.
fn faces_forward(text: Str, at: Size) -> Bool {
  sides = sides_of(text, at)
  ends_with_gap(sides.before) and not starts_with_gap(sides.after)
}

// If there's a mark here at the back of a word, returns what it closes.
fn closed_at(text: Str, at: Size) -> Kind? {
  if not text.is_boundary(at) { return none }
  var rest = text[at..]
  mark = try rest.next_char()
  if mark is not '`' | '"' | '”' | '“' | '»' { return none }
  sides = sides_of(text, at)
  if ends_with_gap(sides.before) or may_be_inches(mark, sides.before) { return none }
  if mark != '”' and not starts_with_gap(sides.after) { return none }
  if mark == '`' { :code } else { :quotation }
}

// Whether the span isn't closed, or only by what may be an inch mark.
fn is_end_in_doubt(text: Str, span: Span) -> Bool {
  match span.kind {
    :code => span.end == text.size and code_end(text, span.start) is none
    :quotation => span.end == text.size and quotation_end(text, span.start) is none
      or may_end_with_inches(text[..span.end])
    :prose | :address => false
  }
}

// A curly inch mark may come just inside a straight closing one, as in "a 5”".
fn may_end_with_inches(text: Str) -> Bool {
  var before = text
  var last = take_last(edit before)
  if last == '"' and before.ends_with("”") { last = take_last(edit before) }
  last is some(mark) and may_be_inches(mark, before)
}

fn may_be_inches(mark: Char, before: Str) -> Bool { mark is '"' | '”' and ends_with_number(before) }

// ## What's beside a mark
//
// A quotation mark counts the same with backslashes before it. So text is read backward by
// `take_last`, and measured forward by `width`, which are all that know of them.

// Takes the last character off the text, and a quotation mark's backslashes with it.
fn take_last(edit text: Str) -> Char? {
  last = try text.next_back()
  if last is '"' | '“' | '”' | '„' | '«' | '»' {
    while text.bytes.last() == '\\' { text = text[..text.size - 1] }
  }

  last
}

// A backslash takes up none of `max_bytes_ahead`, or escaping the marks in a row of punctuation
// could put the word after them out of sight.
fn width(c: Char) -> Int {
  if c == '\\' { 0 } else { c.utf8_size() }
}

data Sides { before: Str, after: Str }

// The text on each side of the backtick or quotation mark that's here.
fn sides_of(text: Str, at: Size) -> Sides {
  var after = text[at..]
  _ = after.next_char()
  var before = text[..text.size - after.size]
  _ = take_last(edit before)
  Sides { before, after }
}

fn ends_with_number(text: Str) -> Bool {
  var before = text
  before.next_back() is some(last) and unicode.category(last) is :decimal_number | :other_number
}

// Emphasis and straight quotation marks may come after the gap.
fn ends_with_gap(text: Str) -> Bool {
  var before = text
  for _ in 0..max_chars_behind {
    last = take_last(edit before) else break
    if last is '"' | '*' | '_' { continue }
    return last.is_space() or last is '(' | '[' | '|' | '=' | '/' | '“' | '„' | '«' | '—'
  }

  true
}

// Punctuation may come before the gap.
fn starts_with_gap(text: Str) -> Bool {
  var passed = 0
  for c in text.chars {
    passed += width(c)
    if passed > max_bytes_ahead or c.is_space() or c is '|' | '—' { break }
    if not unicode.is_punctuation_or_symbol(c) { return false }
  }

  true
}
