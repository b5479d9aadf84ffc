// Finds many phrases in one pass, each just as a term is found.
part of terms

// A trie of the phrases' spellings. Each is filed under its first character and its later ones
// that can't be part of a gap between words. So the trie only proposes, and `whole_words_at`
// decides.
pub type Phrases {
  children: Map<(Size, Char), Size> = Map(),
  // The spellings that end at each node, and their phrases' ids. The first node is the root.
  endings: List<List<(Size, Spelling)>> = [[]],
}

pub fn Phrases.new() -> Phrases { Phrases {} }

pub fn Phrases.is_empty(self) -> Bool { @children.is_empty() }

// The phrase may have any characters.
pub fn Phrases.add(edit self, id: Size, phrase: Str) {
  term = Term.of_any_characters(phrase) else panic("a phrase isn't blank")
  for spelling in term.spellings {
    var node: Size = 0
    for index, c in spelling {
      if index > 0 and may_be_in_gap(c) { continue }
      node = @children.get_or_insert((node, c), @endings.size)
      @endings.grow_to(node + 1, [])
    }

    @endings[node].push((id, spelling))
  }
}

// Returns every mention of each phrase with the phrase's id, including any that overlap.
pub fn Phrases.mentions(self, text: Str) -> List<(Size, Mention)> {
  letters = text.chars.filter(c => not may_be_in_gap(c))
  var found = List<(Size, Mention)>(), passed = 0
  for (start, first) in unicode.char_indices(text) {
    if not may_be_in_gap(first) { passed += 1 }
    var next = @children.get((0, unicode.fold_char(first))), ahead = passed
    while next is some(node) {
      for (id, spelling) in @endings[node] {
        found.push((id, whole_words_at(text, start, spelling) else continue))
      }

      next = @children.get((node, unicode.fold_char(letters.get(ahead) else break)))
      ahead += 1
    }
  }

  found
}

fn may_be_in_gap(c: Char) -> Bool { c.is_space() or is_emphasis(c) }
