// Replacements in a text. This is the only code that changes a page, for a rename and for its undo.
import json { Json }
import ./articles { Article }

// Replaces `before`, which starts at the byte offset `at`, with `after`.
pub data Edit {
  at: Size,
  before: Text,
  after: Text,
  // The campaign's article, if this edit puts that in or takes it back. Others are of mentions.
  article: Article? = none,
}

pub Edit is Json

pub fn Edit.end(self) -> Int { @at + @before.size }
pub fn Edit.is_of_article(self) -> Bool { @article is not none }

// The edits are in order and don't overlap, and the text has what each one says that it replaces.
pub spec fn fit(text: [u8], edits: [Edit]) -> Bool {
  last = edits.last() else return true
  last.end() <= text.size
    and text[last.at..last.end()] == last.before.bytes
    and fit(text[..last.at], edits[..edits.size - 1])
}

// The same, said of each edit and each pair.
pub spec fn each_has_own_place(text: [u8], edits: [Edit]) -> Bool {
  (every each in edits { each.is_in(text) }) and are_apart(edits)
}

pub spec fn Edit.is_in(self, text: [u8]) -> Bool {
  @end() <= text.size and text[@at..@end()] == @before.bytes
}

pub spec fn are_apart(edits: [Edit]) -> Bool {
  every j in 0..edits.size {
    every i in 0..j { edits[i].end() <= edits[j].at }
  }
}

// The text with each edit made once, and every other byte kept.
pub spec fn edited(text: [u8], edits: [Edit]) -> [u8] {
  last = edits.last() else return text
  if last.end() > text.size { return text }
  edited(text[..last.at], edits[..edits.size - 1]) + last.after.bytes + text[last.end()..]
}

// How many bytes longer the edits make a text.
pub spec fn growth(edits: [Edit]) -> Int { edits.sum(each => each.after.size - each.before.size) }

// Returns none if the edits weren't made for this text.
pub fn apply(text: [u8], edits: [Edit]) -> List<u8>? {
  claim (result is not none) == fit(text, edits)
  claim if result is some(bytes) { bytes == edited(text, edits) }

  var output = List<u8>(), done: Size = 0
  for index, each in edits {
    // The output is always the edited form of the text that's been read.
    invariant done <= text.size and output == edited(text[..done], edits[..index])

    if each.at < done or text.slice(each.at, each.end()) != each.before.bytes {
      proof each_fits(text, edits, index)
      return none
    }

    output.extend(text[done..each.at])
    output.extend(each.after)
    done = each.end()
  }

  output.extend(text[done..])
  output
}

// The same, for edits that were made for this text.
pub fn apply_to_text(text: Str, edits: [Edit]) -> Text {
  claim fit(text, edits) and result.bytes == edited(text, edits)

  bytes = apply(text, edits) else panic("the edits were made for another text")
  bytes.into_text() else panic("an edit splits a character")
}

// Applies those of a page's edits that fall in the part of it that begins at `start`.
pub fn apply_within(part: Str, start: Size, edits: [Edit]) -> Text {
  later = edits[edits.partition_point(each => each.at < start)..]
  inside = later[..later.partition_point(each => each.end() <= start + part.size)]
  apply_to_text(part, inside.map(each => Edit { ..each, at: each.at - start }))
}

// Returns the edits that lead from the edited text back to the original.
pub fn reversed(edits: [Edit]) -> List<Edit> {
  claim reverses(result, edits)

  var back = List<Edit>(), shift = 0
  for each in edits {
    back.push(Edit { ..each, at: each.at + shift, before: each.after, after: each.before })
    shift += each.after.size - each.before.size
  }

  back
}

// Returns where each offset is once the edits are made. None may be inside an edit.
pub fn moved(offsets: [Size], edits: [Edit]) -> List<Size> {
  back = reversed(edits)
  offsets.map(at => {
    count = edits.partition_point(each => each.end() <= at)
    if count == 0 { at } else { back[count - 1].end() + at - edits[count - 1].end() }
  })
}

pub spec fn reverses(back: [Edit], edits: [Edit]) -> Bool {
  back.size == edits.size and every i in 0..edits.size {
    back[i].at == edits[i].at + growth(edits[..i])
      and back[i].before == edits[i].after
      and back[i].after == edits[i].before
  }
}

// ## What follows from the definitions

// Making the edits and then their reverse gives back exactly the original text.
pub proof fn round_trip(text: [u8], edits: [Edit], back: [Edit]) {
  require fit(text, edits), reverses(back, edits)
  claim fit(edited(text, edits), back) and edited(edited(text, edits), back) == text

  if edits.last() is some(last) {
    earlier = edits[..edits.size - 1]
    edited_size(text[..last.at], earlier)
    round_trip(text[..last.at], earlier, back[..back.size - 1])
  }
}

// Any stretch that no edit touches is in the edited text unchanged, moved only by the edits that
// come before it.
pub proof fn untouched_text_is_kept(text: [u8], edits: [Edit], start: Int, end: Int, earlier: Int) {
  require fit(text, edits), 0 <= start <= end <= text.size, 0 <= earlier <= edits.size
  require every i in 0..edits.size {
    if i < earlier { edits[i].end() <= start } else { end <= edits[i].at }
  }

  spec shift = growth(edits[..earlier])
  claim 0 <= start + shift and end + shift <= edited(text, edits).size
  claim edited(text, edits)[start + shift..end + shift] == text[start..end]

  if edits.last() is some(last) {
    rest = edits[..edits.size - 1]
    edited_size(text[..last.at], rest)
    if earlier < edits.size {
      untouched_text_is_kept(text[..last.at], rest, start, end, earlier)
    }
  }
}

pub proof fn own_places_fit(text: [u8], edits: [Edit]) {
  require each_has_own_place(text, edits)
  claim fit(text, edits)

  if edits.last() is some(last) { own_places_fit(text[..last.at], edits[..edits.size - 1]) }
}

proof fn edited_size(text: [u8], edits: [Edit]) {
  require fit(text, edits)
  claim edited(text, edits).size == text.size + growth(edits)

  if edits.last() is some(last) { edited_size(text[..last.at], edits[..edits.size - 1]) }
}

// If the edits fit, then so does each one of them.
proof fn each_fits(text: [u8], edits: [Edit], index: Int) {
  require 0 <= index < edits.size
  claim if fit(text, edits) {
    edits[index].end() <= text.size
      and text[edits[index].at..edits[index].end()] == edits[index].before.bytes
      and (index == 0 or edits[index - 1].end() <= edits[index].at)
  }

  last = edits[edits.size - 1]
  if index < edits.size - 1 and last.at <= text.size {
    each_fits(text[..last.at], edits[..edits.size - 1], index)
  }
}
