// Works out the edits that take a rename back out of a page that may have changed since.
import ./edits { Edit }
import ./headings { Change, Headings }
import ./markup { HeadingLink, Outline }
import ./plans { Lines, Plan }
import ./tracking

// The rename made `renamed` to `original`. `known` has what the undo does to each page's
// headings. A line that's left is given as it is now, or if it's gone, as the rename saved it.
pub fn plan(page: Str, original: Str, renamed: [Edit], text: Str, known: Headings) -> Plan {
  // Each edit takes back one of the rename's, on a line that still reads just as it was saved.
  claim every each in result.edits {
    is_moved_from(
      each,
      edits.reversed(renamed),
      Lines(edits.apply_to_text(original, renamed)),
      Lines(text),
    )
  }

  saved = edits.apply_to_text(original, renamed)
  var plan = relocate(saved, edits.reversed(renamed), text)
  keep_links(edit plan, page, text, known)
  keep_headings(edit plan, text, exact_changes(original, renamed))
  plan
}

// What the undo does to the page's headings if nobody has edited it.
pub fn exact_changes(original: Str, renamed: [Edit]) -> Set<Change> {
  saved = edits.apply_to_text(original, renamed)
  Set.of(headings.changes(saved, markup.parse(saved), edits.reversed(renamed)))
}

spec fn is_moved_from(moved: Edit, back: [Edit], then: Lines, now: Lines) -> Bool {
  any each in back {
    (moved.before, moved.after) == (each.before, each.after) and any i in 0..then.texts.size {
      any j in 0..now.texts.size { is_same_place(then, i, each.at, now, j, moved.at) }
    }
  }
}

spec fn is_same_place(then: Lines, i: Int, from: Int, now: Lines, j: Int, to: Int) -> Bool {
  0 <= i < then.texts.size
    and 0 <= j < now.texts.size
    and i < then.starts.size
    and j < now.starts.size
    and then.holds(i, from)
    and then.texts[i] == now.texts[j]
    and from - then.starts[i] == to - now.starts[j]
}

// Moves each edit from the saved text to where its line is now, or else notes why it's left.
fn relocate(saved: Str, back: [Edit], text: Str) -> Plan {
  claim every each in result.edits { is_moved_from(each, back, Lines(saved), Lines(text)) }

  (then, now) = (Lines(saved), Lines(text))
  (outline_then, outline_now) = (markup.parse(saved), markup.parse(text))
  found = tracking.follow(then.texts, original_lines(then, back), now.texts)
  unclaimed = unclaimed_lines(now, found)

  var plan = Plan {}
  for each in back {
    index = then.index_at(each.at)
    place = found[index] else {
      reason: plans.Reason = if unclaimed.has(then.texts[index]) { :ambiguous } else { :rewritten }
      plans.leave(edit plan.left, then, each.at, reason)
      continue
    }

    at = now.starts[place] + each.at - then.starts[index]
    if is_verbatim(outline_now, at) and not is_verbatim(outline_then, each.at) {
      plans.leave(edit plan.left, now, at, :now_verbatim)
    } else {
      plan.edits.push(Edit { ..each, at })
    }
  }

  plan.edits.sort_by_int(each => each.at)  // Lines may have moved.
  plan
}

// What each saved line would be with the rename taken back.
fn original_lines(saved: Lines, back: [Edit]) -> List<Text> {
  var lines: List<Text> = saved.texts.map(line => "{line}")
  for group in back.chunks_by(each => saved.index_at(each.at)) {
    index = saved.index_at(group[0].at)
    lines[index] = edits.apply_within(saved.texts[index], saved.starts[index], group)
  }

  lines
}

fn unclaimed_lines(now: Lines, found: [Size?]) -> Set<Text> {
  claimed = Set.of(found.filter_map(place => place))
  var lines = Set<Text>()
  for index, line in now.texts {
    if not claimed.has(index) { lines.add(line) }
  }

  lines
}

fn is_verbatim(outline: Outline, at: Int) -> Bool {
  outline.span_at(at)?.kind is some(:code | :quotation)
}

// Drops the edits to any link whose heading keeps the new name, since it would lose its section.
fn keep_links(edit plan: Plan, page: Str, text: Str, known: Headings) {
  claim every each in plan.edits { (old plan.edits).has(each) }

  outline = markup.parse(text)
  lines = Lines(text)
  all = replace(edit plan.edits, [])
  for group in all.chunks_by(each => outline.link_at(each.at)) {
    if outline.link_at(group[0].at) is some(link) and would_break(link, group, page, text, known) {
      plans.leave(edit plan.left, lines, link.start, :heading_stays)
    } else {
      plan.edits.extend(group)
    }
  }
}

fn would_break(link: HeadingLink, changes: [Edit], page: Str, text: Str, known: Headings) -> Bool {
  name = text[link.start..link.end]
  restored = edits.apply_within(name, link.start, changes)
  known.link_fate(link.target(page), name, restored) is :loses_section
}

// Drops the edits to any heading whose old name another now has. Headings that go back as they were
// don't stand in each other's way, so a page that nobody has edited is always restored.
fn keep_headings(edit plan: Plan, text: Str, exact: Set<Change>) {
  claim every each in plan.edits { (old plan.edits).has(each) }

  if exact.all(change => change.before == change.after) { return }
  outline = markup.parse(text)
  loop {
    changes = headings.changes(text, outline, plan.edits)
    others = Set.of(changes.filter(change => not exact.has(change)).map(change => change.after))
    restored = changes.filter(change => exact.has(change) and change.before != change.after)
    taken = others.intersection(Set.of(restored.map(change => change.after)))
    if taken.is_empty() { return }

    // The name that such a heading keeps may be the old name of yet another.
    headings.hold_back(edit plan, Lines(text), outline, changes, taken, :old_name_taken)
  }
}
