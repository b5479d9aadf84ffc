// Finds the lines that a rename saved in a page that people have edited since.
//
// A diff would always give an answer, even where identical lines make it a guess. This follows
// Heckel's algorithm instead, which also finds lines that moved, and gives no answer if in doubt.

// Returns, for each saved line, the index of the current line that it has become. `originals` has
// what each saved line was before the rename.
pub fn follow(saved: [Str], originals: [Text], current: [Str]) -> List<Size?> {
  require originals.size == saved.size
  claim pairs_equal_lines(result, saved, current)
  claim takes_no_line_twice(result)
  claim finds_unique_lines(result, saved, current)
  claim if saved == current { leaves_all_in_place(result) }

  anchors = unique_pairs(saved, current)
  downward = spread(anchors, saved, current, 1)
  upward = spread(anchors, saved, current, -1)
  var found = agreed(downward, upward, current.size)
  pair_leftovers(edit found, saved, originals, current)
  found
}

pub spec fn pairs_equal_lines(found: [Size?], saved: [Str], current: [Str]) -> Bool {
  found.size == saved.size and every index in 0..found.size {
    if found[index] is some(at) { at < current.size and current[at] == saved[index] }
  }
}

pub spec fn takes_no_line_twice(found: [Size?]) -> Bool {
  every i in 0..found.size {
    every j in 0..found.size { i == j or found[i] is none or found[i] != found[j] }
  }
}

pub spec fn finds_unique_lines(found: [Size?], saved: [Str], current: [Str]) -> Bool {
  found.size == saved.size and every i in 0..saved.size {
    every j in 0..current.size {
      if is_unique_pair(saved, i, current, j) { found[i] is some(at) and at == j }
    }
  }
}

spec fn is_unique_pair(saved: [Str], i: Int, current: [Str], j: Int) -> Bool {
  is_only_copy(saved, i)
    and is_only_copy(current, j)
    and saved[i] == current[j]
    and not saved[i].is_blank()
}

spec fn is_only_copy(lines: [Str], index: Int) -> Bool {
  0 <= index < lines.size
    and every other in 0..lines.size { other == index or lines[other] != lines[index] }
}

pub spec fn leaves_all_in_place(found: [Size?]) -> Bool {
  every i in 0..found.size { found[i] is some(at) and at == i }
}

// A line that appears once in each text is the same line.
fn unique_pairs(saved: [Str], current: [Str]) -> List<Size?> {
  claim pairs_equal_lines(result, saved, current)
  claim finds_unique_lines(result, saved, current)
  claim every i in 0..result.size { result[i] is none or is_only_copy(saved, i) }

  in_saved = positions(saved, _ => true)
  in_current = positions(current, _ => true)
  saved.map(line => {
    if line.is_blank() or in_saved[line].size > 1 { return none }
    [index] = (try in_current.get(line))[..] else return none
    some(index)
  })
}

// Identical lines that lead on from a pair, or from the page's edge, are pairs too.
fn spread(anchors: [Size?], saved: [Str], current: [Str], step: Int) -> List<Size?> {
  proved require pairs_equal_lines(anchors, saved, current)
  claim pairs_equal_lines(result, saved, current)
  claim every i in 0..anchors.size { anchors[i] is none or result[i] == anchors[i] }

  spec is_unchanged = saved == current and step is 1 | -1 and every i in 0..anchors.size {
    if anchors[i] is some(at) { at == i }
  }

  claim if is_unchanged { leaves_all_in_place(result) }

  var found = copy anchors
  var next: Int? = if step > 0 { 0 } else { current.size - 1 }
  for count in 0..saved.size {
    invariant if is_unchanged {
      next == (if step > 0 { count } else { saved.size - 1 - count }) and every i in 0..found.size {
        if found[i] is some(at) {
          at == i
        } else if step > 0 {
          i >= count
        } else {
          i < saved.size - count
        }
      }
    }

    index = if step > 0 { count } else { saved.size - 1 - count }
    if found[index] is none and next is some(guess) and current.get(guess) == saved[index] {
      found[index] = guess
    }

    next = found[index].map(at => at + step)
  }

  found
}

// Drops each pair that has a rival for either of its lines.
fn agreed(downward: [Size?], upward: [Size?], current_size: Size) -> List<Size?> {
  proved require upward.size == downward.size
  claim result.size == downward.size
  claim every i in 0..result.size {
    result[i] is none or result[i] == downward[i] or i < upward.size and result[i] == upward[i]
  }

  claim takes_no_line_twice(result)
  claim every i in 0..result.size {
    if downward[i] is some(at) and upward[i] == at and has_no_rival(downward, upward, i, at) {
      result[i] == at
    }
  }

  var claims = List.filled(current_size, 0)
  for index, down in downward {
    invariant every at in 0..current_size {
      claims[at] >= 0
        and (claims[at] == 0) == every i in 0..index { downward[i] != at and upward[i] != at }
    }

    invariant every at in 0..current_size {
      every i in 0..index {
        if downward[i] == at or upward[i] == at {
          (claims[at] == 1) == has_no_rival(downward[..index], upward[..index], i, at)
        }
      }
    }

    if down is some(at) { claims[at] += 1 }
    if upward[index] is some(at) and down != at { claims[at] += 1 }
  }

  List.filled_by(downward.size, index => {
    at = try (downward[index] else upward[index])
    if (upward[index] else at) == at and claims[at] == 1 { some(at) } else { none }
  })
}

spec fn has_no_rival(downward: [Size?], upward: [Size?], index: Int, at: Size) -> Bool {
  every i in 0..min(downward.size, upward.size) {
    i == index or downward[i] != at and upward[i] != at
  }
}

// If the copies of a line that are left over all had the same original, it doesn't matter which is
// which. But if there are more now, some are a colleague's.
fn pair_leftovers(edit found: List<Size?>, saved: [Str], originals: [Text], current: [Str]) {
  proved require pairs_equal_lines(found, saved, current)
  proved require takes_no_line_twice(found)
  claim pairs_equal_lines(found, saved, current)
  claim takes_no_line_twice(found)
  claim every i in 0..saved.size { (old found)[i] is none or found[i] == (old found)[i] }

  taken = Set.of(found.filter_map(at => at))
  free = positions(current, at => not taken.has(at))
  unpaired = positions(saved, index => found[index] is none)
  for line, copies in unpaired {
    invariant every i in 0..saved.size {
      if _rest.has(saved[i]) { found[i] == (old found)[i] }
    }

    candidates = free.get(line) else continue
    are_alike = copies.all(index => originals[index] == originals[copies[0]])
    if are_alike and candidates.size <= copies.size {
      for count, at in candidates {
        invariant pairs_equal_lines(found, saved, current) and takes_no_line_twice(found)
        invariant every later in candidates[count..] { not found.has(later) }

        found[copies[count]] = at
      }
    }
  }
}

fn positions(lines: [Str], is_wanted: fn(Size) -> Bool) -> Map<Text, List<Size>> {
  claim every text, indexes in result {
    every i in indexes { i < lines.size and lines[i] == text and is_wanted(i) }
  }

  claim every _, indexes in result { is_ascending(indexes) }
  claim every i in 0..lines.size {
    if is_wanted(i) { result.get(lines[i]) is some(indexes) and indexes.has(i) }
  }

  var by_text = Map<Text, List<Size>>()
  for index, line in lines {
    invariant every text, indexes in by_text {
      is_ascending(indexes)
        and every i in indexes { i < index and lines[i] == text and is_wanted(i) }
    }

    invariant every i in 0..index {
      if is_wanted(i) { by_text.get(lines[i]) is some(indexes) and indexes.has(i) }
    }

    if is_wanted(index) { by_text.get_or_insert(line, []).push(index) }
  }

  by_text
}

spec fn is_ascending(indexes: [Size]) -> Bool {
  every j in 0..indexes.size {
    every i in 0..j { indexes[i] < indexes[j] }
  }
}
