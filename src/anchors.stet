// Where a link such as [label](#anchor) leads, and whether a save has broken it.
import unicode
import ./edits { Edit }
import ./markup { Outline }

// Returns the linked anchors that the edits to `base` parted from their sections, except those that
// lead there again in `text`, which is the page as it is now.
pub fn parted(base: Str, made: [Edit], text: Str, outline: Outline) -> Set<Text> {
  then = markup.parse(base)
  saved_names = names(base, then, made)
  before = sections(names(base, then, []))
  after = sections(saved_names)
  present_names = names(text, outline, [])
  now = sections(present_names)

  var counts = Map<Text, Int>(), found = Set<Text>()
  for name in present_names { counts.increment(name) }
  for link in then.anchor_links {
    section = before.get(link.anchor) else continue
    if after.get(link.anchor) == section { continue }

    // It's mended if it leads to a heading, and no other has the name that its section was given.
    name = saved_names[section]
    is_mended = now.get(link.anchor) is some(reached)
      and (counts.get(name) else 0) == if present_names[reached] == name { 1 } else { 0 }
    if not is_mended { found.add(link.anchor) }
  }

  found
}

// Each heading's name once the edits are made.
fn names(text: Str, outline: Outline, made: [Edit]) -> List<Text> {
  outline.headings.map(each => edits.apply_within(text[each.start..each.end], each.start, made))
}

// The index of the heading that each anchor leads to, which is the first that has it.
fn sections(heading_names: [Text]) -> Map<Text, Size> {
  var by_anchor = Map<Text, Size>()
  for index, name in heading_names { _ = by_anchor.get_or_insert(anchor_of(name), index) }
  by_anchor
}

fn anchor_of(name: Str) -> Text {
  var anchor = ""
  for c in unicode.lower(name).chars {
    if c == ' ' {
      anchor.push('-')
    } else if unicode.is_letter(c) or unicode.is_digit(c) or c is '-' | '_' {
      anchor.push_char(c)
    }
  }

  anchor
}
