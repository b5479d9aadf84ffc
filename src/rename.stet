// Works out the edits that rename a term in one page.
import ./capitals
import ./edits { Edit }
import ./headings { Headings }
import ./markup { Outline, Span }
import ./plans { Lines, Plan, Reason }
import ./terms { Mention, Term }

pub data Rename { from: Term, to: Term }

// `headings` has each page's headings as they were before the rename, including this page's. A link
// to one of them gets the same edits as its heading does.
pub fn Rename.plan(self, page: Str, text: Str, headings: Headings) -> Plan {
  // No edit touches code, a quotation or an address.
  claim every each in result.edits {
    every span in markup.parse(text).spans {
      span.kind is :prose or each.end() <= span.start or span.end <= each.at
    }
  }

  outline = markup.parse(text)
  lines = Lines(text)
  var plan = Plan {}
  for span in outline.spans {
    mentions = @mentions(text, span)
    if mentions.is_empty() { continue }
    protection = why_protected(page, text, outline, span, headings)
    for mention in mentions {
      if (if mention.is_split { protection else :split } else { protection }) is some(reason) {
        plans.leave(edit plan.left, lines, mention.start, reason)
        continue
      }

      before = text[mention.start..mention.end]
      after = capitals.matching(before, @from.text, @to.text)
      if after != before { plan.edits.push(Edit { at: mention.start, before, after }) }
    }
  }

  plan
}

// What a heading of this name would become.
pub fn Rename.of_heading(self, name: Str) -> Text {
  line = "# {name}"
  edits.apply_to_text(line, @plan("", line, Headings()).edits).trim_prefix("# ")
}

pub fn Rename.is_mentioned_in(self, text: Str) -> Bool {
  not @from.mentions(text).is_empty() or not @to.mentions(text).is_empty()
}

fn why_protected(
  page: Str,
  text: Str,
  outline: Outline,
  span: Span,
  headings: Headings,
) -> Reason? {
  match span.kind {
    :code => :in_code
    :quotation => :in_quotation
    :address => :in_address
    :prose => {
      link = try outline.link_at(span.start)
      if headings.has(link.target(page), text[link.start..link.end]) { none } else { :no_heading }
    }
  }
}

// Returns the span's mentions of the old term, at their offsets in the page. It leaves out one that
// overlaps an earlier one, or is part of the new term, as "Acme" is of "Acme Cloud".
fn Rename.mentions(self, text: Str, span: Span) -> List<Mention> {
  claim every mention in result { span.start <= mention.start and mention.end <= span.end }

  part = text[span.start..span.end]
  candidates = @from.mentions(part)
  if candidates.is_empty() { return [] }

  renamed = @to.mentions(part)
  var chosen = List<Mention>(), done = 0
  for mention in candidates {
    if mention.start < done or is_inside(mention, renamed) { continue }
    chosen.push(Mention {
      ..mention,
      start: span.start + mention.start,
      end: span.start + mention.end,
    })

    done = mention.end
  }

  chosen
}

// A mention with the very same extent doesn't count, so that a rename can change just the case.
fn is_inside(mention: Mention, others: [Mention]) -> Bool {
  count = others.partition_point(other => other.start <= mention.start)
  others[..count].last() is some(nearest) and mention.end <= nearest.end and nearest != mention
}
