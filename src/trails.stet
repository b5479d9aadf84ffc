// What a campaign has done to one page over all its saves, and where those lines are now.
//
// The record has only each save's text and edits. Which replacement an edit stands for is found by
// tracking the lines again, so `places` has to go on giving the same answers for saved records.
import ./edits { Edit }
import ./plans { Lines }
import ./ranges { Range }
import ./tracking

data Save { base: Text, edits: List<Edit> }

pub type Trail {
  // The page before the campaign first saved it.
  pub readonly original: Text,
  // The replacements that have been made and not taken back, as edits of `original`.
  pub readonly standing: List<Edit>,
  first_edits: List<Edit>,
  later_saves: List<Save> = [],
}

// The trail of a rename's first save.
pub fn Trail.new(original: Str, made: [Edit]) -> Trail {
  Trail { original, standing: made, first_edits: made }
}

// The page as the campaign would have left it, if nobody else had edited.
pub fn Trail.text(self) -> Text { edits.apply_to_text(@original, @standing) }

// Takes in a later rename's save, which made these edits to `text`. Returns false if they couldn't
// have been planned from this trail.
pub fn Trail.add_rename(edit self, text: Str, made: [Edit]) -> Bool {
  // Every replacement still stands, there's one more for each edit, and no two overlap.
  claim every each in old @standing { @standing.has(each) }
  claim if result { @standing.size == old @standing.size + made.size }
  claim if result { edits.fit(@original, @standing) }

  var offsets = List<Size>(), standing = copy @standing
  for at in @unreplaced_offsets(text, made) { offsets.push(at else return false) }
  for index, at in edits.moved(offsets, edits.reversed(@standing)) {
    standing.push(Edit { ..made[index], at })
  }

  standing.sort_by_int(each => each.at)
  if edits.apply(@original, standing) is none { return false }
  @standing = standing
  @later_saves.push(Save { base: text, edits: made })
  true
}

// Returns where each of these edits of `text` would be in `text()`. That's none if its line has
// been rewritten or added, or if it would touch what the campaign has already replaced.
pub fn Trail.unreplaced_offsets(self, text: Str, wanted: [Edit]) -> List<Size?> {
  spec back = edits.reversed(@standing)
  spec left_text = @text()
  claim result.size == wanted.size
  claim every i in 0..wanted.size {
    result[i] is none
      or is_unreplaced(wanted[i], back, Lines(left_text), @places(Lines(text)), Lines(text))
  }

  saved = @text()
  (then, now) = (Lines(saved), Lines(text))
  found = @places(now)
  line_by_place = inverted(found)
  replaced = ranges.offsets_in(edits.reversed(@standing)
    .map(each => Range { start: each.at, end: each.end() }))
  wanted.map(each => {
    place = now.index_at(each.at)
    line = try line_by_place.get(place)
    start = then.starts[line] + each.at - now.starts[place]
    if ranges.has_any_of(replaced, start, each.before.size) { return none }
    prove is_clear(start, each.before.size, back)
    some(Size(start))
  })
}

// Which line was found at each place.
fn inverted(found: [Size?]) -> Map<Size, Size> {
  claim every place, line in result { line < found.size and found[line] == place }

  var line_by_place = Map<Size, Size>()
  for line, each in found {
    if each is some(place) { line_by_place[place] = line }
  }

  line_by_place
}

// Takes in an undo's save, which made these edits to `text`.
pub fn Trail.add_undo(edit self, text: Str, made: [Edit]) {
  claim @standing == (old self).standing_after_undo(text, made)

  @standing = @standing_after_undo(text, made)
  @later_saves.push(Save { base: text, edits: made })
}

fn Trail.standing_after_undo(self, text: Str, made: [Edit]) -> List<Edit> {
  spec back = edits.reversed(@standing)
  spec left_text = @text()
  spec was = Lines(left_text)
  spec lines = Lines(text)
  spec paired = @places(lines)

  // The replacements that still stand are just those that did, and that the save didn't take back.
  claim every each in result {
    any i in 0..@standing.size {
      @standing[i] == each and not is_made(back[i], made, was, paired, lines)
    }
  }

  claim every i in 0..@standing.size {
    is_made(back[i], made, was, paired, lines) or result.has(@standing[i])
  }

  saved = @text()
  (then, now) = (Lines(saved), Lines(text))
  found = @places(now)
  starts = Set.of(made.map(each => Int(each.at)))
  var kept = List<Edit>()
  for index, each in edits.reversed(@standing) {
    invariant every i in 0..index {
      is_made(back[i], made, was, paired, lines) or kept.has(@standing[i])
    }

    line = then.index_at(each.at)
    is_undone =
      found[line] is some(place) and starts.has(now.starts[place] + each.at - then.starts[line])
    if not is_undone { kept.push(@standing[index]) }
  }

  kept
}

// The index of the current line that each line of `text()` has become.
pub fn Trail.places(self, now: Lines) -> List<Size?> {
  spec left_text = @text()
  spec left = Lines(left_text).texts

  // Every line of an unchanged page is found. On a page that was saved just once, so is any that
  // has one copy then and one now.
  claim if left == now.texts { tracking.leaves_all_in_place(result) }
  claim if @later_saves.is_empty() { tracking.finds_unique_lines(result, left, now.texts) }
  claim tracking.takes_no_line_twice(result)
  claim tracking.pairs_equal_lines(result, left, now.texts)

  saved = @text()
  then = Lines(saved)
  if @later_saves.is_empty() or then.texts == now.texts {
    return tracking.follow(then.texts, original_lines(then, edits.reversed(@standing)), now.texts)
  }

  confirmed(@guess_places(then, now), then.texts, now.texts)
}

// What each saved line would be with the rename taken back.
fn original_lines(saved: Lines, back: [Edit]) -> List<Text> {
  var lines: List<Text> = saved.texts.map(line => "{line}")
  for group in back.chunks_by(each => saved.index_at(each.at)) {
    index = saved.index_at(group[0].at)
    lines[index] = edits.apply_within(saved.texts[index], saved.starts[index], group)
  }

  lines
}

// A current line's index, and how it would read without some of the campaign's saves.
data Row { index: Size, text: Text }

// The campaign's own saves don't count as rewriting a line. So they're taken out again, latest
// first, and the lines that it first saved are looked for in what remains.
fn Trail.guess_places(self, then: Lines, now: Lines) -> List<Size?> {
  var rows = List.filled_by(now.texts.size, index => Row { index, text: now.texts[index] })
  for _, save in reverse @later_saves { rows = save.take_out_of(rows) }

  first_text = edits.apply_to_text(@original, @first_edits)
  first = Lines(first_text)
  back = edits.reversed(@first_edits)
  found = tracking.follow(first.texts, original_lines(first, back), rows.map(row => row.text[..]))

  // Taking back a wrapped term makes several lines of one.
  starts = edits.moved(edits.moved(first.starts, back), @standing)
  var guesses = List<Size?>()
  for index, height in heights(starts, then) {
    for below in 0..height {
      guesses.push(found[index].map(row => rows[row].index + below))
    }
  }

  guesses
}

// Gives the rows that this save changed their earlier text. It drops those that the save split off,
// and those that may or may not be its work, so that they aren't taken for any other line.
fn Save.take_out_of(self, rows: [Row]) -> List<Row> {
  saved = edits.apply_to_text(@base, @edits)
  (before, after) = (Lines(@base), Lines(saved))
  var sources = List<Size>()
  for index, height in heights(edits.moved(before.starts, @edits), after) {
    sources.grow_by(height, index)
  }

  originals: List<Text> = sources.map(source => "{before.texts[source]}")
  found = tracking.follow(after.texts, originals, rows.map(row => row.text[..]))
  line_by_row = inverted(found)
  var missing = Set<Text>()
  for line, text in after.texts {
    if found[line] is none and text != originals[line] { missing.add(text) }
  }

  var earlier = List<Row>()
  for index, row in rows {
    if line_by_row.get(index) is some(line) {
      is_split_off = sources.get(line - 1) == sources[line]
      if not is_split_off { earlier.push(Row { ..row, text: originals[line] }) }
    } else if not missing.has(row.text) {
      earlier.push(row)
    }
  }

  earlier
}

// How many of the page's lines there are from each of these offsets to the next.
fn heights(starts: [Size], page: Lines) -> List<Size> {
  firsts = starts.map(start => page.index_at(start))
  List.filled_by(firsts.size, i => (firsts.get(i + 1) else page.texts.size) - firsts[i])
}

// Keeps each guess that pairs a line with one that reads the same, and that no other has taken.
fn confirmed(guesses: [Size?], saved: [Str], current: [Str]) -> List<Size?> {
  require guesses.size == saved.size
  claim tracking.pairs_equal_lines(result, saved, current)
  claim tracking.takes_no_line_twice(result)

  var found = List<Size?>(), taken = Set<Size>()
  for index, guess in guesses {
    invariant every place in found {
      if place is some(line) { taken.has(line) }
    }

    if guess is some(at) and current.get(at) == saved[index] and not taken.has(at) {
      taken.add(at)
      found.push(at)
    } else {
      found.push(none)
    }
  }

  found
}

// ## The terms that the claims use

// Where an offset in the saved text is now, if its line was found.
pub spec fn new_offset(at: Size, then: Lines, found: [Size?], now: Lines) -> Int? {
  index = then.line_of(at)
  some(place) = found.get(index) else return none
  (try now.starts.get(try place)) + at - then.starts[index]
}

// Whether one of the edits that were made starts where this one's place had moved to.
spec fn is_made(each: Edit, made: [Edit], then: Lines, found: [Size?], now: Lines) -> Bool {
  any other in made { new_offset(each.at, then, found, now) == other.at }
}

// Whether the edit is on a line that was found, at a place that has no byte of any of `back`.
pub spec fn is_unreplaced(
  each: Edit,
  back: [Edit],
  then: Lines,
  found: [Size?],
  now: Lines,
) -> Bool {
  place = now.line_of(each.at)
  any line in 0..min(found.size, then.starts.size) {
    found[line] is some(at)
      and at == place
      and is_clear(then.starts[line] + each.at - now.starts[place], each.before.size, back)
  }
}

spec fn is_clear(start: Int, size: Int, back: [Edit]) -> Bool {
  every at in start..start + size {
    every each in back { not (each.at <= at < each.end()) }
  }
}
