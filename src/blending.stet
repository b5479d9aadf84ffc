// If the new term contains the old, leaves each mention where the new term would blend in with its
// neighbors. Another campaign wouldn't see the new term there, and would replace the old again.
part of rename

// How many times a page may be read through to see what a second campaign would do to it.
const max_blend_rounds = 10

// Whether the new term contains the old, and might not be found again where it has replaced that.
// Plain words end just where other plain words do, unless they begin an address, and a single one
// can't lie across the new term's edge, or be spelled by a new article unless it is one.
fn Rename.may_blend(self) -> Bool {
  are_plain = is_plain(@from.text)
    and not @from.text.has(' ')
    and @article?.name != @from.text.lower_ascii()
    and is_plain(@to.text)
    and not @to.text.lower_ascii().ends_with("www")
  not are_plain and @from.mentions(@to.text).any(inner => inner.end - inner.start < @to.text.size)
}

fn is_plain(term: Str) -> Bool {
  term.bytes.all(byte => byte.is_letter() or byte.is_digit() or byte == ' ')
}

// Drops each edit if another campaign would replace any of its text again, as it would the C++ in
// "C++ Pro17", where it can't see the new term C++ Pro. That includes its article's new text.
fn Rename.leave_blending(
  self,
  edit plan: Plan,
  misfits: Map<Size, Edit>,
  text: Str,
  outline: Outline,
  lines: Lines,
) {
  proved require edits.each_has_own_place(text, plan.edits)
  claim edits.each_has_own_place(text, plan.edits)
  claim plans.lists_what_it_drops(old plan, plan, lines, :would_blend)
  claim markup.parse.calls.size <= max_blend_rounds

  plan.drop_edits(@across_new_term(text, outline, plan.edits), lines, :would_blend)
  for round in 0..max_blend_rounds {
    invariant markup.parse.calls.size <= round

    if plan.edits.is_empty() { return }
    all = articles.added(copy plan.edits, misfits)
    renamed = edits.apply_to_text(text, all)
    parsed = markup.parse(renamed)

    // The other campaign may have no exceptions.
    again = @draft(renamed, parsed, Lines(renamed), @mentions(renamed, parsed), Set(), Set()).edits
    var blending = Set<Size>()
    for index, made in edits.reversed(all) {
      next = again.get(again.partition_point(each => each.end() <= made.at)) else break
      if next.at < made.end() { blending.add(all[index].at) }
    }

    if blending.is_empty() { return }
    for mention_start, article in misfits {
      if blending.has(article.at) { blending.add(mention_start) }
    }

    // What's left in their place may blend with yet another.
    plan.drop_edits(blending, lines, :would_blend)
  }

  // It hasn't settled, so no edit is known to be safe.
  plan.drop_edits(Set.of(plan.edits.map(each => each.at)), lines, :would_blend)
}

// Returns where each edit starts that would tear one end off a mention of the new term.
fn Rename.across_new_term(self, text: Str, outline: Outline, made: [Edit]) -> Set<Size> {
  var edges = Set<Int>(), across = Set<Size>()
  for (start, end) in outline.runs() {
    for mention in mentions_between(@to, text, start, end) {
      edges.extend([mention.start, mention.end])
    }
  }

  for each in made {
    for inner in each.at + 1..each.end() {
      if edges.has(inner) { across.add(each.at) }
    }
  }

  across
}
