// Finds the lines that a rename saved in a page that people have edited since.
//
// A diff would always give an answer, even where identical lines make it a guess. This follows
// Heckel's algorithm instead, which also finds lines that moved, and gives no answer if in doubt.

// Returns, for each saved line, the index of the current line that it has become. `originals` has
// what each saved line was before the rename.
pub fn follow(saved: [Str], originals: [Text], current: [Str]) -> List<Size?> {
  require originals.size == saved.size
  claim pairs_equal_lines(result, saved, current)

  anchors = unique_pairs(saved, current)
  downward = spread(anchors, saved, current, 1)
  upward = spread(anchors, saved, current, -1)
  var found = agreed(downward, upward, current.size)
  pair_leftovers(edit found, saved, originals, current)
  found
}

pub spec fn pairs_equal_lines(found: [Size?], saved: [Str], current: [Str]) -> Bool {
  found.size == saved.size and every index in 0..found.size {
    if found[index] is some(at) { at < current.size and current[at] == saved[index] }
  }
}

// A line that appears once in each text is the same line.
fn unique_pairs(saved: [Str], current: [Str]) -> List<Size?> {
  claim pairs_equal_lines(result, saved, current)

  in_saved = positions(saved, _ => true)
  in_current = positions(current, _ => true)
  saved.map(line => {
    if line.is_blank() or in_saved[line].size > 1 { return none }
    [index] = (try in_current.get(line))[..] else return none
    some(index)
  })
}

// Identical lines that lead on from a pair, or from the page's edge, are pairs too.
fn spread(anchors: [Size?], saved: [Str], current: [Str], step: Int) -> List<Size?> {
  proved require pairs_equal_lines(anchors, saved, current)
  claim pairs_equal_lines(result, saved, current)

  var found = copy anchors
  var next: Int? = if step > 0 { 0 } else { current.size - 1 }
  for count in 0..saved.size {
    index = if step > 0 { count } else { saved.size - 1 - count }
    if found[index] is none and next is some(guess) and current.get(guess) == saved[index] {
      found[index] = guess
    }

    next = found[index].map(at => at + step)
  }

  found
}

// Drops each pair that has a rival for either of its lines.
fn agreed(downward: [Size?], upward: [Size?], current_size: Size) -> List<Size?> {
  claim result.size == downward.size
  claim every i in 0..result.size {
    result[i] is none or result[i] == downward[i] or i < upward.size and result[i] == upward[i]
  }

  var claims = List.filled(current_size, 0)
  for index, down in downward {
    if down is some(at) { claims[at] += 1 }
    if upward[index] is some(at) and down != at { claims[at] += 1 }
  }

  List.filled_by(downward.size, index => {
    at = try (downward[index] else upward[index])
    if (upward[index] else at) == at and claims[at] == 1 { some(at) } else { none }
  })
}

// If the copies of a line that are left over all had the same original, it doesn't matter which is
// which. But if there are more now, some are a colleague's.
fn pair_leftovers(edit found: List<Size?>, saved: [Str], originals: [Text], current: [Str]) {
  proved require pairs_equal_lines(found, saved, current)
  claim pairs_equal_lines(found, saved, current)

  taken = Set.of(found.filter_map(at => at))
  free = positions(current, at => not taken.has(at))
  for line, copies in positions(saved, index => found[index] is none) {
    candidates = free.get(line) else continue
    are_alike = copies.all(index => originals[index] == originals[copies[0]])
    if are_alike and candidates.size <= copies.size {
      for count, at in candidates { found[copies[count]] = at }
    }
  }
}

fn positions(lines: [Str], is_wanted: fn(Size) -> Bool) -> Map<Text, List<Size>> {
  claim every text, indexes in result {
    every i in indexes { i < lines.size and lines[i] == text }
  }

  var by_text = Map<Text, List<Size>>()
  for index, line in lines {
    if is_wanted(index) { by_text.get_or_insert(line, []).push(index) }
  }

  by_text
}
