// Works out the edits that rename a term in one page.
// - mentions.stet finds the old term, and counts what exceptions keep of it.
// - following.stet decides which links may follow their headings.
// - blending.stet leaves a mention that another campaign would replace again.
part blending, following, mentions

import ./articles { Article }
import ./capitals
import ./edits { Edit }
import ./exceptions { Cover, Exceptions, is_kept }
import ./headings { Headings }
import ./markup { Outline, Span }
import ./plans { Lines, Plan, Reason }
import ./terms { Mention, Term, are_apart, mentions_between }
import ./trails { Trail }

pub data Rename {
  from: Term,
  to: Term,
  exceptions: Exceptions = Exceptions(),
  // The one that the new term takes, if articles are to be changed.
  article: Article? = none,
}

// `known` has what the rename does to each page's headings, including this page's. A link is only
// changed if it then leads to the same section.
pub fn Rename.plan(self, page: Str, text: Str, known: Headings) -> Plan {
  spec kept_parts = @exceptions.parts(page, text, markup.parse(text))
  spec unfit = @misfits(text, markup.parse(text))
  spec whole = @plan_mentions(kept_parts, unfit, page, text, markup.parse(text), known)

  // It makes just the edits of `plan_mentions` and those to their articles, and lists just its
  // lines that are in no kept part.
  claim every each in whole.edits {
    result.edits.has(each) and if unfit.get(each.at) is some(article) { result.edits.has(article) }
  }

  claim every each in result.edits { whole.edits.has(each) or each.is_of_article() }
  claim if @article is none { result.edits == whole.edits }
  claim every left in result.left { whole.left.has(left) }
  claim every left in whole.left {
    result.left.has(left) == not exceptions.hides(kept_parts, left.line_number, Lines(text))
  }

  // An article only changes if a mention after it in its block is replaced.
  claim every each in result.edits {
    if each.is_of_article() {
      any mention in result.edits {
        not mention.is_of_article()
          and unfit.get(mention.at) == each
          and articles.precedes(each, mention.at, markup.parse(text))
      }
    }
  }

  // It's the other article, in prose, and in no mention of either term.
  claim every each in result.edits {
    if each.is_of_article() { @is_misfit(each, text, markup.parse(text)) }
  }

  // With the articles too, no byte is replaced twice, and nothing but prose is touched.
  claim edits.fit(text, result.edits)
  claim every each in result.edits { touches_only_prose(each, markup.parse(text)) }

  outline = markup.parse(text)
  parts = @exceptions.parts(page, text, outline)
  misfits = @misfits(text, outline)
  var plan = @plan_mentions(parts, misfits, page, text, outline, known)
  plan.edits = articles.added(take plan.edits, misfits)
  proof edits.own_places_fit(text, plan.edits)
  exceptions.unlist(edit plan, parts, text)
  plan
}

// Plans the edits to the page's mentions, given its kept parts and its misfit articles. `plan` goes
// on to add the edits to the articles, and to strike what's in those parts off the list.
fn Rename.plan_mentions(
  self,
  parts: [Cover],
  misfits: Map<Size, Edit>,
  page: Str,
  text: Str,
  outline: Outline,
  known: Headings,
) -> Plan {
  spec covers = parts + @exceptions.phrase_covers(text, outline)

  // No edit touches code, a quotation or an address.
  claim every each in result.edits { touches_only_prose(each, outline) }
  claim every each in result.edits { not each.is_of_article() }

  // Each edit lies in one span of prose, and replaces the old term with the new.
  claim every each in result.edits {
    is_in_prose(each, outline)
      and @from.is_spelled_by(each.before)
      and each.after == capitals.matching(each.before, @from.text, @to.text)
  }

  // No byte is replaced twice, and no edit is part of the new term where the page has that already.
  claim edits.each_has_own_place(text, result.edits)
  claim every run in outline.runs() {
    every renamed in mentions_between(@to, text, run.0, run.1) {
      every each in result.edits {
        not (is_in_one_span(renamed, outline) and is_part_of(each.at, each.end(), renamed))
      }
    }
  }

  // Each mention is replaced, unless it would stay the same or its line is listed.
  claim every mention in @mentions(text, outline) {
    is_replaced_or_listed(mention, result, Lines(text)) or @edit_of(text, mention) is none
  }

  // No edit replaces a mention that's kept. So only in a link does any byte change that's covered.
  claim every each in result.edits { not is_kept(each.at, each.end(), covers, outline) }
  claim every each in result.edits {
    every cover in covers {
      each.end() <= cover.start or cover.end <= each.at or outline.has_link_at(each.at)
    }
  }

  // One in plain prose is only left if it's kept, for a heading's name, or for fear of a second
  // replacement.
  claim every mention in @mentions(text, outline) {
    if @is_due(mention, text, outline)
        and not is_kept(mention.start, mention.end, covers, outline) {
      is_replaced_or_held(mention, result, Lines(text))
    }
  }

  lines = Lines(text)
  mentions = @mentions(text, outline)
  if mentions.is_empty() { return Plan {} }

  staying = @staying_links(page, text, outline, mentions, known)
  kept = exceptions.kept(mentions, parts + @exceptions.phrase_covers(text, outline), outline)
  var plan = @draft(text, outline, lines, mentions, staying, kept)
  spec drafted = plan
  if @may_blend() { @leave_blending(edit plan, misfits, text, outline, lines) }

  wanted = headings.changes(text, outline, articles.added(plan.edits, misfits))
  headings.hold_back(edit plan, lines, outline, wanted, headings.contested(wanted), :name_taken)

  prove every mention in mentions {
    if is_replaced(mention, drafted) { is_replaced_or_held(mention, plan, lines) }
  }

  prove every each in plan.edits { drafted.edits.has(each) }
  plan
}

// For a page that the campaign has saved, changes just the links that it left there and that can
// now follow their headings.
pub fn Rename.plan_links(self, page: Str, trail: Trail, text: Str, known: Headings) -> Plan {
  spec back = edits.reversed(trail.standing)
  spec left_text = trail.text()

  // Each edit is one that a first rename would make, in a link.
  claim every each in result.edits {
    @plan(page, text, known).edits.has(each) and markup.parse(text).has_link_at(each.at)
  }

  // Its line reads as the campaign left it, and no byte of it is part of an earlier replacement.
  claim every each in result.edits {
    trails.is_unreplaced(each, back, Lines(left_text), trail.places(Lines(text)), Lines(text))
  }

  outline = markup.parse(text)
  wanted = @plan(page, text, known).edits.filter(each => outline.link_at(each.at) is not none)
  if wanted.is_empty() { return Plan {} }

  var plan = Plan {}
  offsets = trail.unreplaced_offsets(text, wanted)
  for index, each in wanted {
    invariant every made in plan.edits {
      any i in 0..index { wanted[i] == made and offsets[i] is not none }
    }

    // In a link's heading, the edit that follows an article's is its mention's.
    if each.is_of_article() and offsets[index + 1] is none { continue }
    if offsets[index] is not none { plan.edits.push(each) }
  }

  // A link may be part of a heading's name.
  changes = headings.changes(text, outline, plan.edits)
  headings.hold_back(
    edit plan,
    Lines(text),
    outline,
    changes,
    headings.contested(changes),
    :name_taken,
  )
  exceptions.unlist(edit plan, @exceptions.parts(page, text, outline), text)
  plan
}

// ## The first draft of a plan

// Replaces or lists each mention, going only by where it is.
fn Rename.draft(
  self,
  text: Str,
  outline: Outline,
  lines: Lines,
  mentions: [Mention],
  staying_links: Set<Size>,
  kept: Set<Size>,
) -> Plan {
  proved require are_apart(mentions) and every mention in mentions { @from.is_at(text, mention) }
  claim edits.each_has_own_place(text, result.edits)
  claim every each in result.edits {
    is_in_prose(each, outline)
      and @from.is_spelled_by(each.before)
      and each.after == capitals.matching(each.before, @from.text, @to.text)
  }

  claim every each in result.edits {
    any mention in mentions { replaces(each, mention) }
  }

  claim every mention in mentions {
    is_replaced_or_listed(mention, result, lines) or @edit_of(text, mention) is none
  }

  claim every mention in mentions {
    if @is_due(mention, text, outline) and not kept.has(mention.start) {
      is_replaced(mention, result)
    }
  }

  claim every each in result.edits { not kept.has(each.at) and not each.is_of_article() }

  var plan = Plan {}
  for index, mention in mentions {
    invariant edits.each_has_own_place(text, plan.edits)
    invariant every each in plan.edits {
      any done in mentions[..index] { replaces(each, done) }
    }

    invariant every each in plan.edits {
      is_in_prose(each, outline)
        and @from.is_spelled_by(each.before)
        and each.after == capitals.matching(each.before, @from.text, @to.text)
    }

    invariant every done in mentions[..index] {
      is_replaced_or_listed(done, plan, lines) or @edit_of(text, done) is none
    }

    invariant every done in mentions[..index] {
      if @is_due(done, text, outline) and not kept.has(done.start) { is_replaced(done, plan) }
    }

    span = outline.span_at(mention.start) else panic("a run has no gaps")
    why_left = why_protected(outline, span, staying_links) else why_unfit(mention, span, kept)
    if why_left is some(reason) {
      plans.leave(edit plan.left, lines, mention.start, reason)
    } else if @edit_of(text, mention) is some(made) {
      plan.edits.push(made)
    }
  }

  plan
}

// Returns none if the mention would stay the same, as it may in a rename of just the case.
fn Rename.edit_of(self, text: Str, mention: Mention) -> Edit? {
  claim if result is none {
    capitals.matching(text[mention.start..mention.end], @from.text, @to.text)
      == text[mention.start..mention.end]
  }

  before = text[mention.start..mention.end]
  after = capitals.matching(before, @from.text, @to.text)
  if after == before { none } else { Edit { at: mention.start, before, after } }
}

// Returns the edit that each mention's article needs, if it needs one, by where the mention starts.
fn Rename.misfits(self, text: Str, outline: Outline) -> Map<Size, Edit> {
  claim every start, each in result {
    @is_misfit(each, text, outline) and articles.precedes(each, start, outline)
  }

  claim if @article is none { result.is_empty() }

  articles.misfits(@article else return Map(), @from, @to, text, outline)
}

fn why_protected(outline: Outline, span: Span, staying_links: Set<Size>) -> Reason? {
  match span.kind {
    :code => :in_code
    :quotation => :in_quotation
    :address => :in_address
    :prose => {
      link = try outline.link_at(span.start)
      if staying_links.has(link.start) { :no_heading } else { none }
    }
  }
}

// A term has no backtick or quotation mark, so an address is all that it can run into from prose.
fn why_unfit(mention: Mention, span: Span, kept: Set<Size>) -> Reason? {
  if not is_within(mention, span) { return :in_address }
  if kept.has(mention.start) { return :kept }
  if mention.is_split { :split } else { none }
}

// ## The terms that the claims use

spec fn is_in_prose(each: Edit, outline: Outline) -> Bool {
  any span in outline.spans {
    span.kind is :prose and span.start <= each.at < each.end() <= span.end
  }
}

spec fn touches_only_prose(each: Edit, outline: Outline) -> Bool {
  every span in outline.spans {
    span.kind is :prose or each.end() <= span.start or span.end <= each.at
  }
}

spec fn Rename.is_misfit(self, each: Edit, text: Str, outline: Outline) -> Bool {
  @article is some(wanted)
    and articles.is_misfit(each, wanted, text, outline)
    and articles.is_outside(each.at, @from, text, outline)
    and articles.is_outside(each.at, @to, text, outline)
}

spec fn replaces(each: Edit, mention: Mention) -> Bool {
  each.at == mention.start and each.end() == mention.end
}

// The mention would change, and lies whole in prose outside any link.
spec fn Rename.is_due(self, mention: Mention, text: Str, outline: Outline) -> Bool {
  not mention.is_split and @edit_of(text, mention) is not none and any span in outline.spans {
    span.kind is :prose
      and span.start <= mention.start < mention.end <= span.end
      and not outline.has_link_at(span.start)
  }
}

spec fn is_replaced(mention: Mention, plan: Plan) -> Bool {
  any each in plan.edits { replaces(each, mention) }
}

spec fn is_replaced_or_held(mention: Mention, plan: Plan, lines: Lines) -> Bool {
  is_replaced(mention, plan)
    or plans.lists(plan.left, lines.line_of(mention.start), :would_blend)
    or plans.lists(plan.left, lines.line_of(mention.start), :name_taken)
}

spec fn is_replaced_or_listed(mention: Mention, plan: Plan, lines: Lines) -> Bool {
  is_replaced(mention, plan)
    or any left in plan.left { left.line_number == lines.line_of(mention.start) + 1 }
}
