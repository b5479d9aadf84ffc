// Stretches of a page, as a set of byte offsets that can be asked about one at a time.

pub data Range { start: Int, end: Int }

pub fn offsets_in(all: [Range]) -> Set<Int> {
  claim every range in all {
    every at in range.start..range.end { result.has(at) }
  }

  var offsets = Set<Int>()
  for index, range in all {
    for at in range.start..range.end {
      invariant every done in all[..index] {
        every inner in done.start..done.end { offsets.has(inner) }
      }

      offsets.add(at)
    }
  }

  offsets
}

pub fn has_any_of(offsets: Set<Int>, start: Int, size: Int) -> Bool {
  claim result or every at in start..start + size { not offsets.has(at) }

  for at in start..start + size {
    if offsets.has(at) { return true }
  }

  false
}
