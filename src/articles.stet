// Makes "a" and "an" fit the new term.
import ./capitals
import ./edits { Edit }
import ./markup { Outline }
import ./terms { Mention, Term, mentions_between }

pub type Article = a | an

// The word that this one takes the place of.
fn Article.other(self) -> Term {
  Term(if self is :a { "an" } else { "a" }) catch _ { panic("an article is a valid term") }
}

// Returns the edit that each mention of `from` would need to the article just before it, by where
// the mention starts.
pub fn misfits(
  wanted: Article,
  from: Term,
  to: Term,
  text: Str,
  outline: Outline,
) -> Map<Size, Edit> {
  mentions = all_mentions(from, text, outline)
  if mentions.is_empty() { return Map() }
  by_start = Map.of(mentions, mention => (mention.start, mention))

  // The "A" in a term such as Plan A isn't an article.
  named = offsets_in(mentions + all_mentions(to, text, outline))
  other = wanted.other()
  var found = Map<Size, Edit>()
  for (start, end) in outline.blocks {
    labels = outline.label_starts(text[..end], start)
    for word in mentions_between(other, text, start, end) {
      if named.has(word.start) or not is_prose(word, outline) { continue }
      mention = mention_after(text[..end], word.end, labels, by_start) else continue
      before = text[word.start..word.end]
      after =
        capitals.matching_article(before, wanted.name, text[mention.start..mention.end], from.text)
      found[mention.start] = Edit { at: word.start, before, after, article: wanted }
    }
  }

  found
}

// Returns these edits of mentions, with the edits to their articles among them.
pub fn added(take made: List<Edit>, misfits: Map<Size, Edit>) -> List<Edit> {
  if misfits.is_empty() { return made }
  var all = List<Edit>()
  for each in made {
    all.push(each)
    article = misfits.get(each.at) else continue

    // A link's heading may have edits between an article and a mention in the link's label.
    place = all.partition_point(other => other.end() <= article.at)
    if all[place].at < article.end() { panic("an article is part of no mention") }
    all.insert(place, article)
  }

  all
}

fn all_mentions(term: Term, text: Str, outline: Outline) -> List<Mention> {
  outline.runs().flat_map(((start, end)) => mentions_between(term, text, start, end))
}

fn offsets_in(mentions: [Mention]) -> Set<Int> {
  var offsets = Set<Int>()
  for mention in mentions {
    for at in mention.start..mention.end { offsets.add(at) }
  }

  offsets
}

fn is_prose(word: Mention, outline: Outline) -> Bool {
  outline.span_at(word.start) is some(span) and span.kind is :prose and word.end <= span.end
}

// Returns the mention that comes next, if only white space, emphasis and the start of a link lead
// up to it. `text` is the page up to the end of the block.
fn mention_after(
  text: Str,
  from: Size,
  labels: Map<Size, Size>,
  mentions: Map<Size, Mention>,
) -> Mention? {
  var at = from
  loop {
    if mentions.get(at) is some(mention) { return mention }
    next = try text[at..].chars.first()
    at = if next.is_space() or terms.is_emphasis(next) {
      at + next.utf8_size()
    } else {
      try labels.get(at)
    }
  }
}
