// Spells the new term with the capitalization of the mention that it replaces.
import unicode

pub fn matching(mention: Str, old_term: Str, new_term: Str) -> Text {
  words = unicode.words(mention).list()
  if words.join(" ") == old_term and is_typed_on_purpose(old_term, new_term) { return new_term }
  if not has_upper(mention) {
    return if has_lower(mention) { unicode.lower(new_term) } else { new_term }
  }

  if not has_lower(mention) { return unicode.upper(new_term) }
  if not starts_upper(mention) { return new_term }

  // If both terms were typed all in capitals, those say nothing about how the name is spelled.
  is_shouted = not has_lower(old_term) and not has_lower(new_term)
  spelling: Text = if is_shouted { unicode.lower(new_term) } else { new_term }
  later = words[1..].filter(word => has_upper(word) or has_lower(word))
  var styled = List<Text>()
  for word in spelling.split(' ') {
    styled.push(if styled.is_empty() { capitalized(word) } else { like_later_words(word, later) })
  }

  styled.join(" ")
}

// Spells `new_article` with the capitalization of the one before a mention. A lone "A" doesn't show
// whether the text is in capitals, and nor does a name that always is.
pub fn matching_article(article: Str, new_article: Str, mention: Str, old_term: Str) -> Text {
  if not starts_upper(article) { return new_article }
  is_shouted = is_in_capitals(mention) and not is_in_capitals(old_term)
  if is_shouted { unicode.upper(new_article) } else { capitalized(new_article) }
}

// "IBM" to "Lenovo" doesn't ask for "LENOVO", and "acme" to "Acme" asks only for a new capital.
fn is_typed_on_purpose(old_term: Str, new_term: Str) -> Bool {
  has_upper(old_term) and has_upper(new_term) or unicode.equals_no_case(old_term, new_term)
}

// The words after the first tell "Title Case" from "Sentence case".
fn like_later_words(word: Str, later: [Str]) -> Text {
  if later.is_empty() { return word }
  if later.all(starts_upper) { return capitalized(word) }
  if later.any(has_upper) or has_own_capitals(word) { word } else { unicode.lower(word) }
}

fn capitalized(word: Str) -> Text {
  if has_own_capitals(word) { return word }
  var rest = word
  first = rest.next_char() else return word
  "{unicode.title_char(first)}{rest}"
}

// As in "iCloud" or "SQL".
fn has_own_capitals(word: Str) -> Bool {
  var rest = word
  _ = rest.next_char()
  has_upper(rest)
}

fn starts_upper(text: Str) -> Bool {
  text.chars.first_where(c => unicode.is_upper(c) or unicode.is_lower(c)) is some(first)
    and unicode.is_upper(first)
}

fn is_in_capitals(text: Str) -> Bool { has_upper(text) and not has_lower(text) }
fn has_upper(text: Str) -> Bool { text.chars.any(unicode.is_upper) }
fn has_lower(text: Str) -> Bool { text.chars.any(unicode.is_lower) }
