// Finds the mentions of the old term that a rename has to replace or list.
part of rename

// Returns the page's mentions of the old term. It leaves out one that overlaps an earlier one, or
// is part of the new term, as "Acme" is of "Acme Cloud".
fn Rename.mentions(self, text: Str, outline: Outline) -> List<Mention> {
  claim are_apart(result) and every mention in result { @from.is_at(text, mention) }
  claim every run in outline.runs() {
    avoids(result, mentions_between(@to, text, run.0, run.1), outline)
  }

  claim every run in outline.runs() {
    every mention in @mentions_in_run(text, outline, run.0, run.1) { result.has(mention) }
  }

  var found = List<Mention>()
  runs = outline.runs()
  for index, (start, end) in runs {
    invariant every mention in found {
      any i in 0..index {
        runs[i].0 <= mention.start < mention.end <= runs[i].1
          and @mentions_in_run(text, outline, runs[i].0, runs[i].1).has(mention)
      }
    }

    found.append(@mentions_in_run(text, outline, start, end))
  }

  found
}

fn Rename.mentions_in_run(
  self,
  text: Str,
  outline: Outline,
  start: Size,
  end: Size,
) -> List<Mention> {
  claim are_apart(result)
  claim every mention in result {
    start <= mention.start and mention.end <= end and @from.is_at(text, mention)
  }

  claim avoids(result, mentions_between(@to, text, start, end), outline)
  claim every mention in mentions_between(@from, text, start, end) {
    is_part_of_any(mention, mentions_between(@to, text, start, end))
      or any kept in result { kept.start <= mention.start < kept.end }
  }

  candidates = mentions_between(@from, text, start, end)
  if candidates.is_empty() { return [] }

  // "Acme cloud@example.com" doesn't have the new term Acme Cloud, but a new term may have an
  // address of its own, as "Acme (acme.io/cloud)" does.
  may_have_address = @to.text.bytes.any(byte => byte is '.' | '/' | '@')
  renamed = mentions_between(@to, text, start, end).filter(mention => {
    may_have_address or outline.span_at(mention.start) is some(span) and is_within(mention, span)
  })

  choose(candidates, renamed)
}

fn choose(candidates: [Mention], renamed: [Mention]) -> List<Mention> {
  proved require terms.are_in_order(candidates) and terms.are_in_order(renamed)
  proved require every mention in candidates { mention.start < mention.end }
  claim are_apart(result)
  claim every mention in result {
    candidates.has(mention) and not is_part_of_any(mention, renamed)
  }

  claim every mention in candidates {
    is_part_of_any(mention, renamed)
      or any kept in result { kept.start <= mention.start < kept.end }
  }

  var chosen = List<Mention>(), done = 0

  // How many of `renamed` start before this mention, and how far the farthest of those reaches.
  var passed = 0, reach = 0
  for index, mention in candidates {
    invariant 0 <= passed <= renamed.size and is_reach(reach, renamed[..passed])
    invariant every other in renamed[..passed] {
      index > 0 and other.start < candidates[index - 1].start
    }

    invariant are_apart(chosen) and done == (chosen.last()?.end else 0)
    invariant every kept in chosen {
      kept.end <= done and candidates[..index].has(kept) and not is_part_of_any(kept, renamed)
    }

    while passed < renamed.size and renamed[passed].start < mention.start {
      reach = max(reach, renamed[passed].end)
      passed += 1
    }

    is_inside = mention.end <= reach
      or renamed.get(passed) is some(next)
        and next.start == mention.start
        and mention.end < next.end

    // That's the same as trying every one of `renamed`.
    prove is_inside == is_part_of_any(mention, renamed)
    if mention.start < done or is_inside { continue }
    chosen.push(mention)
    done = mention.end
  }

  chosen
}

fn is_within(mention: Mention, span: Span) -> Bool {
  span.start <= mention.start and mention.end <= span.end
}

pub fn Rename.is_mentioned_in(self, text: Str) -> Bool {
  not @from.mentions(text).is_empty() or not @to.mentions(text).is_empty()
}

// Returns how many mentions each exception covers on this page, of those in prose outside links.
pub fn Rename.count_kept(self, page: Str, text: Str) -> Map<Size, Int> {
  outline = markup.parse(text)
  mentions = @mentions(text, outline).filter(mention => {
    outline.is_all_prose(mention.start, mention.end) and outline.link_at(mention.start) is none
  })

  if mentions.is_empty() { return Map() }
  parts = @exceptions.parts(page, text, outline)
  exceptions.counts(mentions, parts + @exceptions.phrase_covers(text, outline))
}

// ## The terms that the claims use

spec fn is_in_one_span(mention: Mention, outline: Outline) -> Bool {
  any span in outline.spans { span.start <= mention.start < mention.end <= span.end }
}

// The whole of it doesn't count, so that a rename can change just the case.
spec fn is_part_of(start: Int, end: Int, whole: Mention) -> Bool {
  whole.start <= start and end <= whole.end and end - start < whole.end - whole.start
}

spec fn is_part_of_any(mention: Mention, others: [Mention]) -> Bool {
  any other in others { is_part_of(mention.start, mention.end, other) }
}

spec fn avoids(chosen: [Mention], renamed: [Mention], outline: Outline) -> Bool {
  every mention in chosen {
    every other in renamed {
      not (is_in_one_span(other, outline) and is_part_of(mention.start, mention.end, other))
    }
  }
}

spec fn is_reach(reach: Int, mentions: [Mention]) -> Bool {
  (every each in mentions { each.end <= reach })
    and (reach == 0 or any each in mentions { each.end == reach })
}
