// Each letter is a line. In `saved`, a capital marks one that the rename changed. The result shows
// the current lines, with capitals for those that were found to be the rename's.
fn followed(saved: Str, current: Str) -> Text {
  originals: List<Text> = saved.chars.map(c => "{c}")
  before = originals.map(line => line.lower_ascii())
  var after: List<Text> = current.chars.map(c => "{c}")
  found = follow(before.map(line => line[..]), originals, after.map(line => line[..]))
  for index, place in found {
    if place is some(at) { after[at] = originals[index] }
  }

  after.join("")
}

test "lines are found after others are added, removed or moved" {
  expect followed("aBcD", "xabyd") == "xaByD"
  expect followed("aBcD", "dcba") == "DcBa"
  expect followed("aBc", "axc") == "axc"
}

test "identical lines are told apart by their neighbors" {
  expect followed("uAvaw", "xuavaw") == "xuAvaw"
  expect followed("uAvaw", "uxvaw") == "uxvaw"
  expect followed("uAv", "auava") == "auAva"
  expect followed("uAwvaz", "vazuaw") == "vazuAw"
  expect followed("Aua", "xaya") == "xAya"  // The page's edge counts as a neighbor.
}

test "there's no guess when it matters which is which" {
  expect followed("uAav", "uav") == "uav"
  expect followed("uAv", "uaav") == "uaav"
  expect followed("Aua", "xayaz") == "xayaz"
  expect followed("u Avaw", "x ayaz") == "x ayaz"  // A blank line is no landmark.
}

test "lines that were changed alike needn't be told apart" {
  expect followed("uAAv", "uav") == "uAv"
  expect followed("AuA", "xayaz") == "xAyAz"
}

table Line | text: Str {
  a        | "a"
  b        | "b"
  c        | "c"
  blank    | ""
}

test "a line is only ever found in an identical one, which no other is" (
  was: List<Line>,
  now: List<Line>,
) {
  (saved, current) = (was.map(line => line.text), now.map(line => line.text))
  var taken = Set<Int>()
  for index, place in follow(saved, saved.map(line => "{line}"), current) {
    at = place else continue
    expect current[at] == saved[index] and not taken.has(at)
    taken.add(at)
  }
}

test "in a page that hasn't changed, every line is found" (lines: List<Line>) {
  saved = lines.map(line => line.text)
  found = follow(saved, List.filled_by(saved.size, index => "{index}"), saved)
  for index, place in found { expect place == index }
}
