// Finds a term in text: as whole words, in any case, and even if a line break falls inside it.
part phrases

import unicode

// `spellings` has the term's case-folded characters, once for each way that Unicode can write them.
pub type Term { pub readonly text: Text, spellings: Set<Spelling> }

type Spelling = List<Char> where not it.is_empty()

// A term can't have anything that would change how the markup around it is read.
pub table BadTerm  | message: Str {
  blank            | "can't be blank"
  has_control      | "can't have a control character"
  has_markup       | "can't have a quotation mark or any of ` [ ] | * \\"
  starts_as_markup | "can't start with any of # > ~ + -"
}

const markup_characters = "`[]|*\\\"“”„«»"

pub fn Term.new(typed: Str) -> Term {
  term = Term.of_any_characters(typed) else fail BadTerm.blank
  text = term.text
  if text.has_controls() { fail BadTerm.has_control }
  if markup_characters.chars.any(mark => text.contains("{mark}")) { fail BadTerm.has_markup }
  if text[0] is '#' | '>' | '~' | '+' | '-' { fail BadTerm.starts_as_markup }
  term
}

// One that's only looked for, and never replaced or written. Returns none if it's blank.
fn Term.of_any_characters(typed: Str) -> Term? {
  text = unicode.words(typed).list().join(" ")
  if text.is_empty() { return none }
  forms: List<Text> = [
    text,
    unicode.nfc(text),
    unicode.nfd(text),
    unicode.upper(text),
    unicode.lower(text),
  ]
  Term {
    text,
    spellings: Set.of(forms.map(form => Spelling(unicode.fold_simple(form).char_list()))),
  }
}

// `is_split` says that emphasis starts or ends between its words, as in "**Acme** Cloud".
pub data Mention { start: Size, end: Size, is_split: Bool }

pub spec fn are_apart(mentions: [Mention]) -> Bool {
  every j in 0..mentions.size {
    every i in 0..j { mentions[i].end <= mentions[j].start }
  }
}

pub spec fn are_in_order(mentions: [Mention]) -> Bool {
  every j in 0..mentions.size {
    every i in 0..j { mentions[i].start < mentions[j].start }
  }
}

// Returns every mention in order, including any that overlap.
pub fn Term.mentions(self, text: Str) -> List<Mention> {
  claim every mention in result { @is_at(text, mention) }
  claim are_in_order(result)

  var found = List<Mention>()
  for (start, first) in unicode.char_indices(text) {
    folded = unicode.fold_char(first)
    for spelling in @spellings {
      invariant are_in_order(found) and every mention in found { mention.start < start }

      if spelling[0] != folded { continue }
      if whole_words_at(text, start, spelling) is some(mention) {
        found.push(mention)
        break
      }
    }
  }

  found
}

// Their offsets are in the page.
pub fn mentions_between(term: Term, text: Str, start: Size, end: Size) -> List<Mention> {
  claim are_in_order(result)
  claim every mention in result {
    start <= mention.start and mention.end <= end and term.is_at(text, mention)
  }

  term.mentions(text[start..end])
    .map(mention => Mention { ..mention, start: start + mention.start, end: start + mention.end })
}

pub spec fn Term.is_at(self, text: [u8], mention: Mention) -> Bool {
  mention.start < mention.end <= text.size
    and (mention.is_split or @is_spelled_by(text[mention.start..mention.end]))
}

// Whether this is the term and nothing else, in any case and with any white space between its
// words.
pub spec fn Term.is_spelled_by(self, text: [u8]) -> Bool {
  any spelling in @spellings { spells(text, spelling) }
}

spec fn spells(text: [u8], spelling: [Char]) -> Bool {
  decreases spelling.size

  wanted = spelling.last() else return text.is_empty()
  any at in 0..text.size {
    stands_for(text[at..], wanted) and spells(text[..at], spelling[..spelling.size - 1])
  }
}

spec fn stands_for(piece: [u8], wanted: Char) -> Bool {
  if wanted == ' ' { return is_white_space(piece) }
  piece.size > 0 and utf8_whole(piece, 0) and utf8_width(piece[0]) == piece.size and any c: Char {
    Int(c) == utf8_point(piece, 0) and unicode.fold_char(c) == wanted
  }
}

spec fn is_white_space(piece: [u8]) -> Bool {
  any gap: Text {
    gap.bytes == piece and every c in gap.chars { c.is_space() }
  }
}

fn whole_words_at(text: Str, start: Size, spelling: [Char]) -> Mention? {
  claim if result is some(found) {
    match_at(text, start, spelling) == found and found.start == start
  }

  mention = try match_at(text, start, spelling)
  if is_word_edge(text, start) and is_word_edge(text, mention.end) { mention } else { none }
}

fn match_at(text: Str, start: Size, spelling: [Char]) -> Mention? {
  claim if result is some(found) {
    found.start == start
      and start + spelling.size <= found.end <= text.size
      and (found.is_split or spells(text.bytes[start..found.end], spelling))
  }

  var rest = text[start..], is_split = false
  for index, wanted in spelling {
    invariant start + index <= text.size - rest.size
      and rest.bytes == text.bytes[text.size - rest.size..]

    // What's been read spells the term so far.
    invariant is_split or spells(text.bytes[start..text.size - rest.size], spelling[..index])

    if wanted != ' ' {
      if unicode.fold_char(try rest.next_char()) != wanted { return none }
      continue
    }

    next = spelling[index + 1]  // A term never ends with a space.
    (gap, after) =
      unicode.split_prefix_where(rest, c => c.is_space() or is_emphasis(c) and c != next)
    if not gap.chars.any(c => c.is_space()) { return none }
    if not gap.chars.all(c => c.is_space()) { is_split = true }
    rest = after
  }

  Mention { start, end: text.size - rest.size, is_split }
}

pub fn is_emphasis(c: Char) -> Bool { c is '*' | '_' }

// Names such as acme_client and acme.conf count as one word, but "_Acme_" and "Acme." don't.
fn is_word_edge(text: Str, at: Size) -> Bool {
  var left = text[..at], right = text[at..]
  if ends_in_word(left) {
    if starts_in_word(right) { return false }
    return not (right.next_char() is some(after) and is_joiner(after) and starts_in_word(right))
  }

  not (left.next_back() is some(before)
    and is_joiner(before)
    and ends_in_word(left)
    and starts_in_word(right))
}

fn is_joiner(c: Char) -> Bool { c is '_' | '.' }

fn ends_in_word(text: Str) -> Bool { last_letter(text) is some(c) and not has_no_spaces(c) }

fn starts_in_word(text: Str) -> Bool {
  var rest = text
  first = rest.next_char() else return false
  (is_mark(first) or is_letter_or_digit(first, rest)) and not has_no_spaces(first)
}

// The letter or digit that the text ends with, apart from any accents.
pub fn last_letter(text: Str) -> Char? {
  (front, marks) = unicode.split_suffix_where(text, is_mark)
  var rest = front
  base = try rest.next_back()
  if is_letter_or_digit(base, marks) { base } else { none }
}

// Unicode has the emoji ℹ️ as a letter, and writes 1️⃣ as a digit with marks after it.
fn is_letter_or_digit(c: Char, after: Str) -> Bool {
  is_pictograph = c == 'ℹ' or c.is_digit() and after.chars.first() is some('\u{fe0f}' | '\u{20e3}')
  (unicode.is_letter(c) or unicode.is_digit(c)) and not is_pictograph
}

fn is_mark(c: Char) -> Bool {
  unicode.category(c) is :nonspacing_mark | :spacing_mark | :enclosing_mark
}

// In these scripts, no space sets a name apart from the word or the particle beside it. A few
// Japanese letters are shared between them, and so belong to none.
fn has_no_spaces(c: Char) -> Bool {
  unicode.script(c) is :han | :hiragana | :katakana | :hangul | :thai | :lao | :khmer | :myanmar
    or c is 'ー' | 'ｰ' | 'ﾞ' | 'ﾟ' | '〆'
}
