// Works out the edits that take a rename back out of a page that may have changed since.
import ./edits { Edit }
import ./headings { Change, Headings }
import ./markup { HeadingLink, Outline }
import ./plans { Left, Lines, Plan, Reason, lists, lists_what_it_drops }
import ./trails { Trail, new_offset }

// Takes back the trail's standing replacements. `known` has what the undo does to each page's
// headings. A line that's left is given as it is now, or if it's gone, as the campaign left it.
pub fn plan(page: Str, trail: Trail, text: Str, known: Headings) -> Plan {
  spec back = edits.reversed(trail.standing)
  spec saved_text = trail.text()
  spec then = Lines(saved_text)
  spec now = Lines(text)
  spec found = trail.places(now)
  spec outline = markup.parse(text)

  // Each edit takes back one of the rename's, on a line that still reads just as it was saved.
  claim every each in result.edits { is_moved_from(each, back, then, now) }

  // That's the line that was found for it, and the place hasn't since become code or a quotation.
  claim every made in result.edits {
    any each in back {
      new_offset(each.at, then, found, now) == made.at
        and not became_verbatim(markup.parse(saved_text), each.at, outline, made.at)
    }
  }

  // Each of the rename's edits is taken back where its line is now, or else that line is listed.
  claim every each in back { is_undone_or_listed(each, result, then, found, now) }

  // On a line that's found, only an edit in code, a quotation, a link or a heading can be skipped.
  claim every each in back { is_undone_if_plain(each, result, then, found, now, outline) }

  // All that's listed counts as skipped, and is quoted rightly.
  claim every left in result.left { is_true_skip(left, then, now) }

  var plan = relocate(trail, text)
  spec moved = plan
  keep_links(edit plan, page, trail.original, trail.standing, text, known)
  spec linked = plan
  keep_headings(edit plan, text, exact_changes(trail))

  // Both of those only drop edits in links and headings, and list the lines that they're on.
  prove every each in back { is_undone_if_plain(each, plan, then, found, now, outline) } by {
    stays_undone(each, moved, plan, then, found, now, outline)
  }

  prove every each in back { is_undone_or_listed(each, plan, then, found, now) } by {
    stays_accounted_for(each, moved, linked, :heading_stays, then, found, now)
    stays_accounted_for(each, linked, plan, :old_name_taken, then, found, now)
  }

  plan
}

// What the undo does to the page's headings if nobody has edited it.
pub fn exact_changes(trail: Trail) -> List<Change> {
  saved = trail.text()
  headings.changes(saved, markup.parse(saved), edits.reversed(trail.standing))
}

// Moves each edit from the saved text to where its line is now, or else notes why it's left.
fn relocate(trail: Trail, text: Str) -> Plan {
  spec wanted = edits.reversed(trail.standing)
  spec saved_text = trail.text()
  spec was = Lines(saved_text)
  spec lines = Lines(text)
  spec paired = trail.places(lines)
  claim every each in result.edits { is_moved_from(each, wanted, was, lines) }
  claim every each in wanted { is_undone_or_listed(each, result, was, paired, lines) }
  claim every left in result.left { is_true_skip(left, was, lines) }
  claim every each in wanted {
    is_undone_if_plain(each, result, was, paired, lines, markup.parse(text))
  }

  claim every made in result.edits {
    any each in wanted {
      new_offset(each.at, was, paired, lines) == made.at
        and not became_verbatim(markup.parse(saved_text), each.at, markup.parse(text), made.at)
    }
  }

  saved = trail.text()
  back = edits.reversed(trail.standing)
  (then, now) = (Lines(saved), Lines(text))
  (outline_then, outline_now) = (markup.parse(saved), markup.parse(text))
  found = trail.places(now)
  unclaimed = unclaimed_lines(now, found)

  var plan = Plan {}
  for count, each in back {
    // The claims on what's undone hold of the edits so far.
    invariant every done in back[..count] { is_undone_or_listed(done, plan, then, found, now) }
    invariant every done in back[..count] {
      is_undone_if_plain(done, plan, then, found, now, outline_now)
    }

    index = then.index_at(each.at)
    place = found[index] else {
      reason: Reason = if unclaimed.has(then.texts[index]) { :ambiguous } else { :rewritten }
      plans.leave(edit plan.left, then, each.at, reason)
      continue
    }

    at = now.starts[place] + each.at - then.starts[index]
    if is_verbatim(outline_now, at) and not is_verbatim(outline_then, each.at) {
      plans.leave(edit plan.left, now, at, :now_verbatim)
    } else {
      plan.edits.push(Edit { ..each, at })
    }
  }

  plan.edits.sort_by_int(each => each.at)  // Lines may have moved.
  plan
}

fn unclaimed_lines(now: Lines, found: [Size?]) -> Set<Text> {
  claimed = Set.of(found.filter_map(place => place))
  var lines = Set<Text>()
  for index, line in now.texts {
    if not claimed.has(index) { lines.add(line) }
  }

  lines
}

fn is_verbatim(outline: Outline, at: Int) -> Bool {
  claim result == outline.has_verbatim_at(at)

  outline.span_at(at)?.kind is some(:code | :quotation)
}

// Drops the edits to any link whose heading keeps the new name, since it would lose its section.
fn keep_links(
  edit plan: Plan,
  page: Str,
  original: Str,
  renamed: [Edit],
  text: Str,
  known: Headings,
) {
  claim lists_what_it_drops(old plan, plan, Lines(text), :heading_stays)
  claim every each in old plan.edits {
    plan.edits.has(each) or markup.parse(text).has_link_at(each.at)
  }

  outline = markup.parse(text)
  lines = Lines(text)
  all = replace(edit plan.edits, [])
  staying = staying_links(link_changes(text, outline, all), page, original, renamed, known)
  for index, each in all {
    invariant lists_what_it_drops(
      Plan { edits: all[..index], left: old plan.left },
      plan,
      lines,
      :heading_stays,
    )

    if outline.link_at(each.at) is some(link) and staying.has(link.start) {
      plans.leave(edit plan.left, lines, each.at, :heading_stays)
    } else {
      plan.edits.push(each)
    }
  }
}

// A link, and the heading that it names before some edits and after them.
data LinkChange { link: HeadingLink, before: Text, after: Text }

// Returns one for each link that has any of the edits.
fn link_changes(text: Str, outline: Outline, made: [Edit]) -> List<LinkChange> {
  made.chunks_by(each => outline.link_at(each.at)).filter_map(group => {
    link = try outline.link_at(group[0].at)
    before = text[link.start..link.end]
    some(LinkChange { link, before, after: edits.apply_within(before, link.start, group) })
  })
}

// The same wherever its line has moved to.
fn LinkChange.wording(self) -> (Text, Text, Text) { (@link.page, @before, @after) }

// Returns the start of each link that would lose its section, unless it wasn't a link before the
// rename. Joining the lines of a wrapped term can make one.
fn staying_links(
  changes: [LinkChange],
  page: Str,
  original: Str,
  renamed: [Edit],
  known: Headings,
) -> Set<Size> {
  breaking = changes.filter(each => {
    known.link_fate(each.link.target(page), each.before, each.after) is :loses_section
  })

  if breaking.is_empty() { return Set() }
  accidents = Set.of(accidental_links(original, renamed).map(each => each.wording()))
  Set.of(breaking.filter(each => not accidents.has(each.wording())).map(each => each.link.start))
}

// What the undo does to the links that have an edit which wasn't made in a link.
fn accidental_links(original: Str, renamed: [Edit]) -> List<LinkChange> {
  outline = markup.parse(original)
  var outside = List<Edit>()
  for index, each in edits.reversed(renamed) {
    if outline.link_at(renamed[index].at) is none { outside.push(each) }
  }

  saved = edits.apply_to_text(original, renamed)
  link_changes(saved, markup.parse(saved), outside)
}

// Drops the edits to any heading whose old name another now has. Headings that go back as they were
// don't stand in each other's way, so a page that nobody has edited is always restored.
fn keep_headings(edit plan: Plan, text: Str, expected: [Change]) {
  claim lists_what_it_drops(old plan, plan, Lines(text), :old_name_taken)
  claim every each in old plan.edits {
    plan.edits.has(each) or is_in_heading(markup.parse(text), Lines(text), each.at)
  }

  if expected.all(change => change.before == change.after) { return }
  outline = markup.parse(text)

  // If more headings keep a name than were expected to, one of them is a colleague's.
  var spare = Map<Change, Int>()
  for change in expected { spare.increment(change) }
  for change in headings.changes(text, outline, plan.edits) {
    if change.before == change.after { spare.get_or_insert(change, 0) -= 1 }
  }

  exact = Set.of(expected.filter(change => spare[change] >= 0))
  loop {
    changes = headings.changes(text, outline, plan.edits)
    others = Set.of(changes.filter(change => not exact.has(change)).map(change => change.after))
    restored = changes.filter(change => exact.has(change) and change.before != change.after)
    taken = others.intersection(Set.of(restored.map(change => change.after)))
    if taken.is_empty() { return }

    // The name that such a heading keeps may be the old name of yet another.
    headings.hold_back(edit plan, Lines(text), outline, changes, taken, :old_name_taken)
  }
}

// ## The terms that the claims use

spec fn is_moved_from(moved: Edit, back: [Edit], then: Lines, now: Lines) -> Bool {
  any each in back {
    (moved.before, moved.after) == (each.before, each.after) and any i in 0..then.texts.size {
      any j in 0..now.texts.size { is_same_place(then, i, each.at, now, j, moved.at) }
    }
  }
}

spec fn is_same_place(then: Lines, i: Int, from: Int, now: Lines, j: Int, to: Int) -> Bool {
  0 <= i < then.texts.size
    and 0 <= j < now.texts.size
    and i < then.starts.size
    and j < now.starts.size
    and then.holds(i, from)
    and then.texts[i] == now.texts[j]
    and from - then.starts[i] == to - now.starts[j]
}

spec fn is_undone_or_listed(
  each: Edit,
  undo: Plan,
  then: Lines,
  found: [Size?],
  now: Lines,
) -> Bool {
  index = then.line_of(each.at)
  at = new_offset(each.at, then, found, now)
    else return lists(undo.left, index, :rewritten) or lists(undo.left, index, :ambiguous)

  is_made_at(at, each, undo.edits) or is_held(now.line_of(at), undo.left)
}

spec fn is_undone_if_plain(
  each: Edit,
  undo: Plan,
  then: Lines,
  found: [Size?],
  now: Lines,
  outline: Outline,
) -> Bool {
  if new_offset(each.at, then, found, now) is some(at) and is_plain_prose(outline, now, at) {
    is_made_at(at, each, undo.edits)
  }
}

spec fn is_made_at(at: Int, wanted: Edit, made: [Edit]) -> Bool {
  any each in made {
    each.at == at and each.before == wanted.before and each.after == wanted.after
  }
}

// Whether a line that's still there is listed.
spec fn is_held(index: Int, left: [Left]) -> Bool {
  lists(left, index, :now_verbatim)
    or lists(left, index, :heading_stays)
    or lists(left, index, :old_name_taken)
}

spec fn became_verbatim(then: Outline, from: Int, now: Outline, to: Int) -> Bool {
  now.has_verbatim_at(to) and not then.has_verbatim_at(from)
}

spec fn is_plain_prose(outline: Outline, page: Lines, at: Int) -> Bool {
  not (outline.has_verbatim_at(at) or outline.has_link_at(at) or is_in_heading(outline, page, at))
}

spec fn is_in_heading(outline: Outline, page: Lines, at: Int) -> Bool {
  any heading in outline.headings { page.line_of(heading.start) == page.line_of(at) }
}

spec fn is_true_skip(left: Left, then: Lines, now: Lines) -> Bool {
  left.reason.is_skip
    and if left.reason is :rewritten | :ambiguous { left.quotes(then) } else { left.quotes(now) }
}

proof fn stays_accounted_for(
  each: Edit,
  earlier: Plan,
  later: Plan,
  reason: Reason,
  then: Lines,
  found: [Size?],
  now: Lines,
) {
  require reason is :heading_stays | :old_name_taken
  require lists_what_it_drops(earlier, later, now, reason)
  require is_undone_or_listed(each, earlier, then, found, now)
  claim is_undone_or_listed(each, later, then, found, now)
}

proof fn stays_undone(
  each: Edit,
  earlier: Plan,
  later: Plan,
  then: Lines,
  found: [Size?],
  now: Lines,
  outline: Outline,
) {
  require every made in earlier.edits {
    later.edits.has(made) or not is_plain_prose(outline, now, made.at)
  }

  require is_undone_if_plain(each, earlier, then, found, now, outline)
  claim is_undone_if_plain(each, later, then, found, now, outline)
}
