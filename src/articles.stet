// Makes "a" and "an" fit the new term.
import ./capitals
import ./edits { Edit }
import ./markup { Outline }
import ./ranges { Range }
import ./terms { Mention, Term, mentions_between }

pub type Article = a | an

// The word that this one takes the place of.
fn Article.other(self) -> Term {
  Term(if self is :a { "an" } else { "a" }) catch _ { panic("an article is a valid term") }
}

// Returns the edit that each mention of `from` would need to the article just before it, by where
// the mention starts.
pub fn misfits(
  wanted: Article,
  from: Term,
  to: Term,
  text: Str,
  outline: Outline,
) -> Map<Size, Edit> {
  // Each edit replaces the other article and nothing more, in prose.
  claim every _, each in result { is_misfit(each, wanted, text, outline) }

  // It comes before its mention, in the same block.
  claim every start, each in result { precedes(each, start, outline) }

  // It doesn't start in a mention of either term.
  claim every _, each in result {
    is_outside(each.at, from, text, outline) and is_outside(each.at, to, text, outline)
  }

  mentions = all_mentions(from, text, outline)
  if mentions.is_empty() { return Map() }
  by_start = Map.of(mentions, mention => (mention.start, mention))

  // The "A" in a term such as Plan A isn't an article.
  of_either = mentions + all_mentions(to, text, outline)
  named =
    ranges.offsets_in(of_either.map(mention => Range { start: mention.start, end: mention.end }))
  prove every at: Size {
    named.has(at) or is_outside(at, from, text, outline) and is_outside(at, to, text, outline)
  }

  other = wanted.other()
  var found = Map<Size, Edit>()
  for (start, end) in outline.blocks {
    invariant every _, each in found {
      is_misfit(each, wanted, text, outline) and not named.has(each.at)
    }

    labels = outline.label_starts(text[..end], start)
    for word in mentions_between(other, text, start, end) {
      invariant every _, each in found {
        is_misfit(each, wanted, text, outline) and not named.has(each.at)
      }

      if word.is_split or not outline.is_all_prose(word.start, word.end) { continue }
      if named.has(word.start) or joins_next_word(text[..word.start]) { continue }
      mention = mention_after(text[..end], word.end, labels, by_start) else continue
      before = text[word.start..word.end]
      after =
        capitals.matching_article(before, wanted.name, text[mention.start..mention.end], from.text)
      found[mention.start] = Edit { at: word.start, before, after, article: wanted }
    }
  }

  found
}

// Returns these edits of mentions, with the edits to their articles among them.
pub fn added(take made: List<Edit>, misfits: Map<Size, Edit>) -> List<Edit> {
  // It has just those edits, and the article of each.
  claim every each in old made {
    result.has(each) and if misfits.get(each.at) is some(article) { result.has(article) }
  }

  claim every each in result {
    (old made).has(each) or any mention in old made { misfits.get(mention.at) == each }
  }

  claim if edits.are_apart(old made) { edits.are_apart(result) }
  claim if misfits.is_empty() { result == old made }

  if misfits.is_empty() { return made }
  var all = List<Edit>()
  for each in made {
    all.push(each)
    article = misfits.get(each.at) else continue

    // A link's heading may have edits between an article and a mention in the link's label.
    place = all.partition_point(other => other.end() <= article.at)
    if all[place].at < article.end() { panic("an article is part of no mention") }
    all.insert(place, article)
  }

  all
}

fn all_mentions(term: Term, text: Str, outline: Outline) -> List<Mention> {
  claim every run in outline.runs() {
    every mention in mentions_between(term, text, run.0, run.1) { result.has(mention) }
  }

  var found = List<Mention>()
  for (start, end) in outline.runs() { found.append(mentions_between(term, text, start, end)) }
  found
}

// Whether what follows this text is only the end of a word, as in Q&A, USB-A or Ka'a.
fn joins_next_word(text: Str) -> Bool {
  var before = text
  last = before.next_back() else return false
  last is '-' | '/' | '&' or last is '\'' | '’' and terms.last_letter(before) is not none
}

// Returns the mention that comes next, if only white space, emphasis and the start of a link lead
// up to it. `text` is the page up to the end of the block.
fn mention_after(
  text: Str,
  from: Size,
  labels: Map<Size, Size>,
  mentions: Map<Size, Mention>,
) -> Mention? {
  proved require from <= text.size and every link, label in labels { link < label <= text.size }
  claim if result is some(found) {
    any at in from..=text.size { mentions.get(at) == found }
  }

  var at = from
  loop {
    if mentions.get(at) is some(mention) { return mention }
    next = try text[at..].chars.first()
    at = if next.is_space() or terms.is_emphasis(next) {
      at + next.utf8_size()
    } else {
      try labels.get(at)
    }
  }
}

// ## The terms that the claims use

pub spec fn is_misfit(each: Edit, wanted: Article, text: Str, outline: Outline) -> Bool {
  each.article == wanted
    and wanted.other().is_spelled_by(each.before)
    and each.is_in(text)
    and any span in outline.spans {
      span.kind is :prose and span.start <= each.at < each.end() <= span.end
    }
}

pub spec fn precedes(each: Edit, mention_start: Size, outline: Outline) -> Bool {
  any block in outline.blocks {
    block.0 <= each.at and each.end() <= mention_start <= block.1
  }
}

pub spec fn is_outside(at: Size, term: Term, text: Str, outline: Outline) -> Bool {
  every run in outline.runs() {
    every mention in mentions_between(term, text, run.0, run.1) {
      not (mention.start <= at < mention.end)
    }
  }
}
