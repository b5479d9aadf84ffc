// Works out the edits that rename a term in one page.
import ./capitals
import ./edits { Edit }
import ./headings { Change, Headings }
import ./markup { Outline, Span }
import ./plans { Lines, Plan, Reason }
import ./terms { Mention, Term }

pub data Rename { from: Term, to: Term }

// `known` has what the rename does to each page's headings, including this page's. A link is only
// changed if it then leads to the same section.
pub fn Rename.plan(self, page: Str, text: Str, known: Headings) -> Plan {
  // No edit touches code, a quotation or an address.
  claim every each in result.edits {
    every span in markup.parse(text).spans {
      span.kind is :prose or each.end() <= span.start or span.end <= each.at
    }
  }

  outline = markup.parse(text)
  lines = Lines(text)
  mentions = @mentions(text, outline)
  staying = @staying_links(page, text, outline, mentions, known)
  var plan = @draft(text, outline, lines, mentions, staying)
  if @may_blend() { @leave_blending(edit plan, text, lines) }
  wanted = headings.changes(text, outline, plan.edits)
  headings.hold_back(edit plan, lines, outline, wanted, contested(wanted), :name_taken)
  plan
}

// Replaces or lists each mention, going only by where it is.
fn Rename.draft(
  self,
  text: Str,
  outline: Outline,
  lines: Lines,
  mentions: [Mention],
  staying_links: Set<Size>,
) -> Plan {
  var plan = Plan {}
  for mention in mentions {
    span = outline.span_at(mention.start) else panic("a run has no gaps")
    if (why_protected(outline, span, staying_links) else why_unfit(mention, span)) is some(reason) {
      plans.leave(edit plan.left, lines, mention.start, reason)
      continue
    }

    before = text[mention.start..mention.end]
    after = capitals.matching(before, @from.text, @to.text)
    if after != before { plan.edits.push(Edit { at: mention.start, before, after }) }
  }

  plan
}

// Whether the new term contains the old, and might not be found again where it has replaced that.
// Plain words end just where other plain words do, unless they begin an address.
fn Rename.may_blend(self) -> Bool {
  are_plain =
    is_plain(@from.text) and is_plain(@to.text) and not @to.text.lower_ascii().ends_with("www")
  not are_plain and @from.mentions(@to.text).any(inner => inner.end - inner.start < @to.text.size)
}

fn is_plain(term: Str) -> Bool {
  term.bytes.all(byte => byte.is_letter() or byte.is_digit() or byte == ' ')
}

// Drops each edit whose text another campaign would replace again, as it would the C++ in
// "C++ Pro17", where it can't see the new term C++ Pro.
fn Rename.leave_blending(self, edit plan: Plan, text: Str, lines: Lines) {
  while not plan.edits.is_empty() {
    renamed = edits.apply_to_text(text, plan.edits)
    outline = markup.parse(renamed)
    again = @draft(renamed, outline, Lines(renamed), @mentions(renamed, outline), Set()).edits
    var blending = Set<Size>()
    for index, made in edits.reversed(plan.edits) {
      next = again.get(again.partition_point(each => each.at < made.at)) else break
      if next.end() <= made.end() { blending.add(plan.edits[index].at) }
    }

    if blending.is_empty() { return }

    // What's left in their place may blend with yet another.
    plan.drop_edits(blending, lines, :would_blend)
  }
}

// Returns each name that two headings with different names either have or would get.
fn contested(changes: [Change]) -> Set<Text> {
  // A heading's new name is in the result just if another heading has it or would get it.
  claim every one in changes {
    result.has(one.after) == any other in changes {
      other.before != one.before and (other.before == one.after or other.after == one.after)
    }
  }

  // If those headings are held back, any two that have different names still do.
  claim every one in changes {
    every other in changes {
      one.before == other.before or final_name(one, result) != final_name(other, result)
    }
  }

  var owners = Map<Text, Text>(), names = Set<Text>()
  for change in changes { owners[change.before] = change.before }
  for index, change in changes {
    invariant every each in changes { owners.get(each.before) == each.before }
    invariant every name, owner in owners {
      any each in changes {
        each.before == owner and (each.before == name or each.after == name)
      }
    }

    invariant every each in changes[..index] {
      names.has(each.after) or owners.get(each.after) == each.before
    }

    if owners.get_or_insert(change.after, change.before) != change.before {
      names.add(change.after)
    }
  }

  names
}

spec fn final_name(change: Change, taken: Set<Text>) -> Text {
  if taken.has(change.after) { change.before } else { change.after }
}

// What a heading of this name would become, if it were its page's only one.
pub fn Rename.of_heading(self, name: Str) -> Text {
  line = "# {name}"
  edits.apply_to_text(line, @plan("", line, Headings()).edits).trim_prefix("# ")
}

pub fn Rename.is_mentioned_in(self, text: Str) -> Bool {
  not @from.mentions(text).is_empty() or not @to.mentions(text).is_empty()
}

// Returns the start of each link that has one of the mentions, and can't follow its heading.
fn Rename.staying_links(
  self,
  page: Str,
  text: Str,
  outline: Outline,
  mentions: [Mention],
  known: Headings,
) -> Set<Size> {
  var staying = Set<Size>()
  for group in mentions.chunks_by(mention => outline.link_at(mention.start)?.start) {
    link = outline.link_at(group[0].start) else continue
    name = text[link.start..link.end]
    if not known.may_follow(link.target(page), name, @of_heading(name)) { staying.add(link.start) }
  }

  staying
}

fn why_protected(outline: Outline, span: Span, staying_links: Set<Size>) -> Reason? {
  match span.kind {
    :code => :in_code
    :quotation => :in_quotation
    :address => :in_address
    :prose => {
      link = try outline.link_at(span.start)
      if staying_links.has(link.start) { :no_heading } else { none }
    }
  }
}

// A term has no backtick or quotation mark, so an address is all that it can run into from prose.
fn why_unfit(mention: Mention, span: Span) -> Reason? {
  if not is_within(mention, span) { return :in_address }
  if mention.is_split { :split } else { none }
}

fn is_within(mention: Mention, span: Span) -> Bool {
  span.start <= mention.start and mention.end <= span.end
}

// Returns the page's mentions of the old term. It leaves out one that overlaps an earlier one, or
// is part of the new term, as "Acme" is of "Acme Cloud".
fn Rename.mentions(self, text: Str, outline: Outline) -> List<Mention> {
  var found = List<Mention>()
  for (start, end) in outline.runs() { found.append(@mentions_in_run(text, outline, start, end)) }
  found
}

fn Rename.mentions_in_run(
  self,
  text: Str,
  outline: Outline,
  start: Size,
  end: Size,
) -> List<Mention> {
  candidates = mentions_between(@from, text, start, end)
  if candidates.is_empty() { return [] }

  // "Acme cloud@example.com" doesn't have the new term Acme Cloud, but a new term may have an
  // address of its own, as "Acme (acme.io/cloud)" does.
  may_have_address = @to.text.bytes.any(byte => byte is '.' | '/' | '@')
  renamed = mentions_between(@to, text, start, end).filter(mention => {
    may_have_address or outline.span_at(mention.start) is some(span) and is_within(mention, span)
  })

  var chosen = List<Mention>(), done = 0
  for mention in candidates {
    if mention.start < done or is_inside(mention, renamed) { continue }
    chosen.push(mention)
    done = mention.end
  }

  chosen
}

// Their offsets are in the page.
fn mentions_between(term: Term, text: Str, start: Size, end: Size) -> List<Mention> {
  term.mentions(text[start..end])
    .map(mention => Mention { ..mention, start: start + mention.start, end: start + mention.end })
}

// A mention with the very same extent doesn't count, so that a rename can change just the case.
fn is_inside(mention: Mention, others: [Mention]) -> Bool {
  count = others.partition_point(other => other.start <= mention.start)
  others[..count].last() is some(nearest) and mention.end <= nearest.end and nearest != mention
}
