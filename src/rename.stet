// Works out the edits that rename a term in one page.
import ./articles { Article }
import ./capitals
import ./edits { Edit }
import ./exceptions { Cover, Exceptions, is_kept }
import ./headings { Headings }
import ./markup { Outline, Span }
import ./plans { Lines, Plan, Reason }
import ./terms { Mention, Term, are_apart, mentions_between }
import ./trails { Trail }

// How many times a page may be read through to see what a second campaign would do to it.
const max_blend_rounds = 10

pub data Rename {
  from: Term,
  to: Term,
  exceptions: Exceptions = Exceptions(),
  // The one that the new term takes, if articles are to be changed.
  article: Article? = none,
}

// `known` has what the rename does to each page's headings, including this page's. A link is only
// changed if it then leads to the same section.
pub fn Rename.plan(self, page: Str, text: Str, known: Headings) -> Plan {
  spec kept_parts = @exceptions.parts(page, text, markup.parse(text))
  spec unfit = @misfits(text, markup.parse(text))
  spec whole = @plan_around(kept_parts, unfit, page, text, markup.parse(text), known)

  // It makes just the edits of `plan_around` and those to their articles, and lists just its lines
  // that are in no kept part.
  claim every each in whole.edits {
    result.edits.has(each) and if unfit.get(each.at) is some(article) { result.edits.has(article) }
  }

  claim every each in result.edits { whole.edits.has(each) or each.is_of_article() }
  claim if @article is none { result.edits == whole.edits }
  claim every left in result.left { whole.left.has(left) }
  claim every left in whole.left {
    result.left.has(left) == not exceptions.hides(kept_parts, left.line_number, Lines(text))
  }

  // An article only changes if a mention after it in its block is replaced.
  claim every each in result.edits {
    if each.is_of_article() {
      any mention in result.edits {
        not mention.is_of_article()
          and unfit.get(mention.at) == each
          and articles.precedes(each, mention.at, markup.parse(text))
      }
    }
  }

  // It's the other article, in prose, and in no mention of either term.
  claim every each in result.edits {
    if each.is_of_article() { @is_misfit(each, text, markup.parse(text)) }
  }

  // With the articles too, no byte is replaced twice, and nothing but prose is touched.
  claim edits.fit(text, result.edits)
  claim every each in result.edits { touches_only_prose(each, markup.parse(text)) }

  outline = markup.parse(text)
  parts = @exceptions.parts(page, text, outline)
  misfits = @misfits(text, outline)
  var plan = @plan_around(parts, misfits, page, text, outline, known)
  plan.edits = articles.added(take plan.edits, misfits)
  proof edits.own_places_fit(text, plan.edits)
  exceptions.unlist(edit plan, parts, text)
  plan
}

fn Rename.misfits(self, text: Str, outline: Outline) -> Map<Size, Edit> {
  claim every start, each in result {
    @is_misfit(each, text, outline) and articles.precedes(each, start, outline)
  }

  claim if @article is none { result.is_empty() }

  articles.misfits(@article else return Map(), @from, @to, text, outline)
}

// The same, given the page's kept parts and its misfit articles, except that it edits only the
// mentions, and also lists what's left in those parts.
fn Rename.plan_around(
  self,
  parts: [Cover],
  misfits: Map<Size, Edit>,
  page: Str,
  text: Str,
  outline: Outline,
  known: Headings,
) -> Plan {
  spec covers = parts + @exceptions.phrase_covers(text, outline)

  // No edit touches code, a quotation or an address.
  claim every each in result.edits { touches_only_prose(each, outline) }
  claim every each in result.edits { not each.is_of_article() }

  // Each edit lies in one span of prose, and replaces the old term with the new.
  claim every each in result.edits {
    is_in_prose(each, outline)
      and @from.is_spelled_by(each.before)
      and each.after == capitals.matching(each.before, @from.text, @to.text)
  }

  // No byte is replaced twice, and no edit is part of the new term where the page has that already.
  claim edits.each_has_own_place(text, result.edits)
  claim every run in outline.runs() {
    every renamed in mentions_between(@to, text, run.0, run.1) {
      every each in result.edits {
        not (is_in_one_span(renamed, outline) and is_part_of(each.at, each.end(), renamed))
      }
    }
  }

  // Each mention is replaced, unless it would stay the same or its line is listed.
  claim every mention in @mentions(text, outline) {
    is_replaced_or_listed(mention, result, Lines(text)) or @edit_of(text, mention) is none
  }

  // No edit replaces a mention that's kept. So only in a link does any byte change that's covered.
  claim every each in result.edits { not is_kept(each.at, each.end(), covers, outline) }
  claim every each in result.edits {
    every cover in covers {
      each.end() <= cover.start or cover.end <= each.at or outline.has_link_at(each.at)
    }
  }

  // One in plain prose is only left if it's kept, for a heading's name, or for fear of a second
  // replacement.
  claim every mention in @mentions(text, outline) {
    if @is_due(mention, text, outline)
        and not is_kept(mention.start, mention.end, covers, outline) {
      is_replaced_or_held(mention, result, Lines(text))
    }
  }

  lines = Lines(text)
  mentions = @mentions(text, outline)
  if mentions.is_empty() { return Plan {} }

  staying = @staying_links(page, text, outline, mentions, known)
  kept = exceptions.kept(mentions, parts + @exceptions.phrase_covers(text, outline), outline)
  var plan = @draft(text, outline, lines, mentions, staying, kept)
  spec drafted = plan
  if @may_blend() { @leave_blending(edit plan, misfits, text, outline, lines) }

  wanted = headings.changes(text, outline, articles.added(plan.edits, misfits))
  headings.hold_back(edit plan, lines, outline, wanted, headings.contested(wanted), :name_taken)

  prove every mention in mentions {
    if is_replaced(mention, drafted) { is_replaced_or_held(mention, plan, lines) }
  }

  prove every each in plan.edits { drafted.edits.has(each) }
  plan
}

// For a page that the campaign has saved, changes just the links that it left there and that can
// now follow their headings.
pub fn Rename.plan_links(self, page: Str, trail: Trail, text: Str, known: Headings) -> Plan {
  spec back = edits.reversed(trail.standing)
  spec left_text = trail.text()

  // Each edit is one that a first rename would make, in a link.
  claim every each in result.edits {
    @plan(page, text, known).edits.has(each) and markup.parse(text).has_link_at(each.at)
  }

  // Its line reads as the campaign left it, and no byte of it is part of an earlier replacement.
  claim every each in result.edits {
    trails.is_unreplaced(each, back, Lines(left_text), trail.places(Lines(text)), Lines(text))
  }

  outline = markup.parse(text)
  wanted = @plan(page, text, known).edits.filter(each => outline.link_at(each.at) is not none)
  if wanted.is_empty() { return Plan {} }

  var plan = Plan {}
  offsets = trail.unreplaced_offsets(text, wanted)
  for index, each in wanted {
    invariant every made in plan.edits {
      any i in 0..index { wanted[i] == made and offsets[i] is not none }
    }

    // In a link's heading, the edit that follows an article's is its mention's.
    if each.is_of_article() and offsets[index + 1] is none { continue }
    if offsets[index] is not none { plan.edits.push(each) }
  }

  // A link may be part of a heading's name.
  changes = headings.changes(text, outline, plan.edits)
  headings.hold_back(
    edit plan,
    Lines(text),
    outline,
    changes,
    headings.contested(changes),
    :name_taken,
  )
  exceptions.unlist(edit plan, @exceptions.parts(page, text, outline), text)
  plan
}

// Replaces or lists each mention, going only by where it is.
fn Rename.draft(
  self,
  text: Str,
  outline: Outline,
  lines: Lines,
  mentions: [Mention],
  staying_links: Set<Size>,
  kept: Set<Size>,
) -> Plan {
  proved require are_apart(mentions) and every mention in mentions { @from.is_at(text, mention) }
  claim edits.each_has_own_place(text, result.edits)
  claim every each in result.edits {
    is_in_prose(each, outline)
      and @from.is_spelled_by(each.before)
      and each.after == capitals.matching(each.before, @from.text, @to.text)
  }

  claim every each in result.edits {
    any mention in mentions { replaces(each, mention) }
  }

  claim every mention in mentions {
    is_replaced_or_listed(mention, result, lines) or @edit_of(text, mention) is none
  }

  claim every mention in mentions {
    if @is_due(mention, text, outline) and not kept.has(mention.start) {
      is_replaced(mention, result)
    }
  }

  claim every each in result.edits { not kept.has(each.at) and not each.is_of_article() }

  var plan = Plan {}
  for index, mention in mentions {
    invariant edits.each_has_own_place(text, plan.edits)
    invariant every each in plan.edits {
      any done in mentions[..index] { replaces(each, done) }
    }

    invariant every each in plan.edits {
      is_in_prose(each, outline)
        and @from.is_spelled_by(each.before)
        and each.after == capitals.matching(each.before, @from.text, @to.text)
    }

    invariant every done in mentions[..index] {
      is_replaced_or_listed(done, plan, lines) or @edit_of(text, done) is none
    }

    invariant every done in mentions[..index] {
      if @is_due(done, text, outline) and not kept.has(done.start) { is_replaced(done, plan) }
    }

    span = outline.span_at(mention.start) else panic("a run has no gaps")
    why_left = why_protected(outline, span, staying_links) else why_unfit(mention, span, kept)
    if why_left is some(reason) {
      plans.leave(edit plan.left, lines, mention.start, reason)
    } else if @edit_of(text, mention) is some(made) {
      plan.edits.push(made)
    }
  }

  plan
}

// Returns none if the mention would stay the same, as it may in a rename of just the case.
fn Rename.edit_of(self, text: Str, mention: Mention) -> Edit? {
  claim if result is none {
    capitals.matching(text[mention.start..mention.end], @from.text, @to.text)
      == text[mention.start..mention.end]
  }

  before = text[mention.start..mention.end]
  after = capitals.matching(before, @from.text, @to.text)
  if after == before { none } else { Edit { at: mention.start, before, after } }
}

// Whether the new term contains the old, and might not be found again where it has replaced that.
// Plain words end just where other plain words do, unless they begin an address, and a single one
// can't lie across the new term's edge, or be spelled by a new article unless it is one.
fn Rename.may_blend(self) -> Bool {
  are_plain = is_plain(@from.text)
    and not @from.text.has(' ')
    and @article?.name != @from.text.lower_ascii()
    and is_plain(@to.text)
    and not @to.text.lower_ascii().ends_with("www")
  not are_plain and @from.mentions(@to.text).any(inner => inner.end - inner.start < @to.text.size)
}

fn is_plain(term: Str) -> Bool {
  term.bytes.all(byte => byte.is_letter() or byte.is_digit() or byte == ' ')
}

// Drops each edit if another campaign would replace any of its text again, as it would the C++ in
// "C++ Pro17", where it can't see the new term C++ Pro. That includes its article's new text.
fn Rename.leave_blending(
  self,
  edit plan: Plan,
  misfits: Map<Size, Edit>,
  text: Str,
  outline: Outline,
  lines: Lines,
) {
  proved require edits.each_has_own_place(text, plan.edits)
  claim edits.each_has_own_place(text, plan.edits)
  claim plans.lists_what_it_drops(old plan, plan, lines, :would_blend)
  claim markup.parse.calls.size <= max_blend_rounds

  plan.drop_edits(@across_new_term(text, outline, plan.edits), lines, :would_blend)
  for round in 0..max_blend_rounds {
    invariant markup.parse.calls.size <= round

    if plan.edits.is_empty() { return }
    all = articles.added(copy plan.edits, misfits)
    renamed = edits.apply_to_text(text, all)
    parsed = markup.parse(renamed)

    // The other campaign may have no exceptions.
    again = @draft(renamed, parsed, Lines(renamed), @mentions(renamed, parsed), Set(), Set()).edits
    var blending = Set<Size>()
    for index, made in edits.reversed(all) {
      next = again.get(again.partition_point(each => each.end() <= made.at)) else break
      if next.at < made.end() { blending.add(all[index].at) }
    }

    if blending.is_empty() { return }
    for mention_start, article in misfits {
      if blending.has(article.at) { blending.add(mention_start) }
    }

    // What's left in their place may blend with yet another.
    plan.drop_edits(blending, lines, :would_blend)
  }

  // It hasn't settled, so no edit is known to be safe.
  plan.drop_edits(Set.of(plan.edits.map(each => each.at)), lines, :would_blend)
}

// Returns where each edit starts that would tear one end off a mention of the new term.
fn Rename.across_new_term(self, text: Str, outline: Outline, made: [Edit]) -> Set<Size> {
  var edges = Set<Int>(), across = Set<Size>()
  for (start, end) in outline.runs() {
    for mention in mentions_between(@to, text, start, end) {
      edges.extend([mention.start, mention.end])
    }
  }

  for each in made {
    for inner in each.at + 1..each.end() {
      if edges.has(inner) { across.add(each.at) }
    }
  }

  across
}

// What a heading of this name would become, if it were its page's only one and in no kept part.
pub fn Rename.of_heading(self, name: Str) -> Text {
  line = "# {name}"
  outline = markup.parse(line)
  misfits = @misfits(line, outline)
  plan = @plan_around([], misfits, "", line, outline, Headings())
  edits.apply_to_text(line, articles.added(plan.edits, misfits)).trim_prefix("# ")
}

// Returns how many mentions each exception covers on this page, of those in prose outside links.
pub fn Rename.count_kept(self, page: Str, text: Str) -> Map<Size, Int> {
  outline = markup.parse(text)
  mentions = @mentions(text, outline).filter(mention => {
    outline.is_all_prose(mention.start, mention.end) and outline.link_at(mention.start) is none
  })

  if mentions.is_empty() { return Map() }
  parts = @exceptions.parts(page, text, outline)
  exceptions.counts(mentions, parts + @exceptions.phrase_covers(text, outline))
}

pub fn Rename.is_mentioned_in(self, text: Str) -> Bool {
  not @from.mentions(text).is_empty() or not @to.mentions(text).is_empty()
}

// Returns the start of each link that has one of the mentions, and can't follow its heading.
fn Rename.staying_links(
  self,
  page: Str,
  text: Str,
  outline: Outline,
  mentions: [Mention],
  known: Headings,
) -> Set<Size> {
  older = known.older_links(page, text, outline)
  var staying = Set<Size>()
  for group in mentions.chunks_by(mention => outline.link_at(mention.start)?.start) {
    link = outline.link_at(group[0].start) else continue
    name = text[link.start..link.end]
    if not @may_follow(page, link.target(page), name, known, older.has(link.start)) {
      staying.add(link.start)
    }
  }

  staying
}

// Whether a link on `page` may be changed as the heading that it names on `target` would be.
fn Rename.may_follow(
  self,
  page: Str,
  target: Str,
  name: Str,
  known: Headings,
  is_older: Bool,
) -> Bool {
  new_name = @of_heading(name)
  if not known.may_follow(target, name, new_name, is_older) { return false }

  // A change of case would keep the link's section even if the heading stays.
  new_name == name
    or known.is_edited(target, name)
    or not (@exceptions.names(page) or @exceptions.names(target))
}

fn why_protected(outline: Outline, span: Span, staying_links: Set<Size>) -> Reason? {
  match span.kind {
    :code => :in_code
    :quotation => :in_quotation
    :address => :in_address
    :prose => {
      link = try outline.link_at(span.start)
      if staying_links.has(link.start) { :no_heading } else { none }
    }
  }
}

// A term has no backtick or quotation mark, so an address is all that it can run into from prose.
fn why_unfit(mention: Mention, span: Span, kept: Set<Size>) -> Reason? {
  if not is_within(mention, span) { return :in_address }
  if kept.has(mention.start) { return :kept }
  if mention.is_split { :split } else { none }
}

fn is_within(mention: Mention, span: Span) -> Bool {
  span.start <= mention.start and mention.end <= span.end
}

// Returns the page's mentions of the old term. It leaves out one that overlaps an earlier one, or
// is part of the new term, as "Acme" is of "Acme Cloud".
fn Rename.mentions(self, text: Str, outline: Outline) -> List<Mention> {
  claim are_apart(result) and every mention in result { @from.is_at(text, mention) }
  claim every run in outline.runs() {
    avoids(result, mentions_between(@to, text, run.0, run.1), outline)
  }

  claim every run in outline.runs() {
    every mention in @mentions_in_run(text, outline, run.0, run.1) { result.has(mention) }
  }

  var found = List<Mention>()
  runs = outline.runs()
  for index, (start, end) in runs {
    invariant every mention in found {
      any i in 0..index {
        runs[i].0 <= mention.start < mention.end <= runs[i].1
          and @mentions_in_run(text, outline, runs[i].0, runs[i].1).has(mention)
      }
    }

    found.append(@mentions_in_run(text, outline, start, end))
  }

  found
}

fn Rename.mentions_in_run(
  self,
  text: Str,
  outline: Outline,
  start: Size,
  end: Size,
) -> List<Mention> {
  claim are_apart(result)
  claim every mention in result {
    start <= mention.start and mention.end <= end and @from.is_at(text, mention)
  }

  claim avoids(result, mentions_between(@to, text, start, end), outline)
  claim every mention in mentions_between(@from, text, start, end) {
    is_part_of_any(mention, mentions_between(@to, text, start, end))
      or any kept in result { kept.start <= mention.start < kept.end }
  }

  candidates = mentions_between(@from, text, start, end)
  if candidates.is_empty() { return [] }

  // "Acme cloud@example.com" doesn't have the new term Acme Cloud, but a new term may have an
  // address of its own, as "Acme (acme.io/cloud)" does.
  may_have_address = @to.text.bytes.any(byte => byte is '.' | '/' | '@')
  renamed = mentions_between(@to, text, start, end).filter(mention => {
    may_have_address or outline.span_at(mention.start) is some(span) and is_within(mention, span)
  })

  choose(candidates, renamed)
}

fn choose(candidates: [Mention], renamed: [Mention]) -> List<Mention> {
  proved require terms.are_in_order(candidates) and terms.are_in_order(renamed)
  proved require every mention in candidates { mention.start < mention.end }
  claim are_apart(result)
  claim every mention in result {
    candidates.has(mention) and not is_part_of_any(mention, renamed)
  }

  claim every mention in candidates {
    is_part_of_any(mention, renamed)
      or any kept in result { kept.start <= mention.start < kept.end }
  }

  var chosen = List<Mention>(), done = 0

  // How many of `renamed` start before this mention, and how far the farthest of those reaches.
  var passed = 0, reach = 0
  for index, mention in candidates {
    invariant 0 <= passed <= renamed.size and is_reach(reach, renamed[..passed])
    invariant every other in renamed[..passed] {
      index > 0 and other.start < candidates[index - 1].start
    }

    invariant are_apart(chosen) and done == (chosen.last()?.end else 0)
    invariant every kept in chosen {
      kept.end <= done and candidates[..index].has(kept) and not is_part_of_any(kept, renamed)
    }

    while passed < renamed.size and renamed[passed].start < mention.start {
      reach = max(reach, renamed[passed].end)
      passed += 1
    }

    is_inside = mention.end <= reach
      or renamed.get(passed) is some(next)
        and next.start == mention.start
        and mention.end < next.end

    // That's the same as trying every one of `renamed`.
    prove is_inside == is_part_of_any(mention, renamed)
    if mention.start < done or is_inside { continue }
    chosen.push(mention)
    done = mention.end
  }

  chosen
}

// ## The terms that the claims use

spec fn is_in_prose(each: Edit, outline: Outline) -> Bool {
  any span in outline.spans {
    span.kind is :prose and span.start <= each.at < each.end() <= span.end
  }
}

spec fn touches_only_prose(each: Edit, outline: Outline) -> Bool {
  every span in outline.spans {
    span.kind is :prose or each.end() <= span.start or span.end <= each.at
  }
}

spec fn Rename.is_misfit(self, each: Edit, text: Str, outline: Outline) -> Bool {
  @article is some(wanted)
    and articles.is_misfit(each, wanted, text, outline)
    and articles.is_outside(each.at, @from, text, outline)
    and articles.is_outside(each.at, @to, text, outline)
}

spec fn is_in_one_span(mention: Mention, outline: Outline) -> Bool {
  any span in outline.spans { span.start <= mention.start < mention.end <= span.end }
}

// The whole of it doesn't count, so that a rename can change just the case.
spec fn is_part_of(start: Int, end: Int, whole: Mention) -> Bool {
  whole.start <= start and end <= whole.end and end - start < whole.end - whole.start
}

spec fn is_part_of_any(mention: Mention, others: [Mention]) -> Bool {
  any other in others { is_part_of(mention.start, mention.end, other) }
}

spec fn avoids(chosen: [Mention], renamed: [Mention], outline: Outline) -> Bool {
  every mention in chosen {
    every other in renamed {
      not (is_in_one_span(other, outline) and is_part_of(mention.start, mention.end, other))
    }
  }
}

spec fn is_reach(reach: Int, mentions: [Mention]) -> Bool {
  (every each in mentions { each.end <= reach })
    and (reach == 0 or any each in mentions { each.end == reach })
}

spec fn replaces(each: Edit, mention: Mention) -> Bool {
  each.at == mention.start and each.end() == mention.end
}

// The mention would change, and lies whole in prose outside any link.
spec fn Rename.is_due(self, mention: Mention, text: Str, outline: Outline) -> Bool {
  not mention.is_split and @edit_of(text, mention) is not none and any span in outline.spans {
    span.kind is :prose
      and span.start <= mention.start < mention.end <= span.end
      and not outline.has_link_at(span.start)
  }
}

spec fn is_replaced(mention: Mention, plan: Plan) -> Bool {
  any each in plan.edits { replaces(each, mention) }
}

spec fn is_replaced_or_held(mention: Mention, plan: Plan, lines: Lines) -> Bool {
  is_replaced(mention, plan)
    or plans.lists(plan.left, lines.line_of(mention.start), :would_blend)
    or plans.lists(plan.left, lines.line_of(mention.start), :name_taken)
}

spec fn is_replaced_or_listed(mention: Mention, plan: Plan, lines: Lines) -> Bool {
  is_replaced(mention, plan)
    or any left in plan.left { left.line_number == lines.line_of(mention.start) + 1 }
}
