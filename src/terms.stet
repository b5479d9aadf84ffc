// Finds a term in text: as whole words, in any case, and even if a line break falls inside it.
import unicode

// `spellings` has the term's case-folded characters, once for each way that Unicode can write them.
pub type Term { pub readonly text: Text, spellings: Set<List<Char>> }

// A term can't have anything that would change how the markup around it is read.
pub table BadTerm  | message: Str {
  blank            | "can't be blank"
  has_control      | "can't have a control character"
  has_markup       | "can't have a quotation mark or any of ` [ ] | * \\"
  starts_as_markup | "can't start with any of # > ~ + -"
}

const markup_characters = "`[]|*\\\"“”„«»"

pub fn Term.new(typed: Str) -> Term {
  text = unicode.words(typed).list().join(" ")
  if text.is_empty() { fail BadTerm.blank }
  if text.has_controls() { fail BadTerm.has_control }
  if markup_characters.chars.any(mark => text.contains("{mark}")) { fail BadTerm.has_markup }
  if text[0] is '#' | '>' | '~' | '+' | '-' { fail BadTerm.starts_as_markup }

  forms: List<Text> = [
    text,
    unicode.nfc(text),
    unicode.nfd(text),
    unicode.upper(text),
    unicode.lower(text),
  ]
  Term { text, spellings: Set.of(forms.map(form => unicode.fold_simple(form).char_list())) }
}

// `is_split` says that emphasis starts or ends between its words, as in "**Acme** Cloud".
pub data Mention { start: Size, end: Size, is_split: Bool }

// Returns every mention in order, including any that overlap.
pub fn Term.mentions(self, text: Str) -> List<Mention> {
  claim every mention in result { mention.end <= text.size }

  var found = List<Mention>()
  for (start, first) in unicode.char_indices(text) {
    folded = unicode.fold_char(first)
    for spelling in @spellings {
      if spelling[0] != folded { continue }
      mention = match_at(text, start, spelling) else continue
      if is_word_edge(text, start) and is_word_edge(text, mention.end) {
        found.push(mention)
        break
      }
    }
  }

  found
}

fn match_at(text: Str, start: Size, spelling: [Char]) -> Mention? {
  var rest = text[start..], is_split = false
  for index, wanted in spelling {
    if wanted != ' ' {
      if unicode.fold_char(try rest.next_char()) != wanted { return none }
      continue
    }

    next = spelling[index + 1]  // A term never ends with a space.
    (gap, after) =
      unicode.split_prefix_where(rest, c => c.is_space() or is_emphasis(c) and c != next)
    if not gap.chars.any(c => c.is_space()) { return none }
    if gap.chars.any(is_emphasis) { is_split = true }
    rest = after
  }

  Mention { start, end: text.size - rest.size, is_split }
}

fn is_emphasis(c: Char) -> Bool { c is '*' | '_' }

// Names such as acme_client and acme.conf count as one word, but "_Acme_" and "Acme." don't.
fn is_word_edge(text: Str, at: Size) -> Bool {
  var left = text[..at], right = text[at..]
  before = left.next_back() else return true
  after = right.next_char() else return true
  if is_word_part(before) and is_word_part(after) { return false }
  if is_word_part(before) and is_joiner(after) {
    return not is_word_part(right.next_char() else ' ')
  }

  if is_joiner(before) and is_word_part(after) {
    return not is_word_part(left.next_back() else ' ')
  }

  true
}

fn is_joiner(c: Char) -> Bool { c is '_' | '.' }

// In these scripts, no space sets a name apart from the word or the particle beside it.
fn is_word_part(c: Char) -> Bool {
  if unicode.script(c) is :han | :hiragana | :katakana | :hangul | :thai | :lao | :khmer
      | :myanmar {
    return false
  }

  unicode.is_letter(c) or unicode.is_digit(c) or unicode.category(c).label.starts_with("M")
}
