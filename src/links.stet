// How the links between pages bear on a rename: which pages to save first, and which links it
// broke.
import ./anchors
import ./edits
import ./headings { Headings, OlderLinks, key }
import ./markup { AnchorLink, HeadingLink, Outline }
import ./plans { Lines }
import ./record { Attempt }
import ./rename { Rename }
import ./wiki { Page }

// Returns the other pages that this one links to by a heading that has either term.
pub fn targets(rename: Rename, page: Str, text: Str) -> List<Text> {
  claim every target in result { target != page }

  var found = Set<Text>()
  for link in markup.parse(text).links {
    target = link.target(page)
    if target != page and rename.is_mentioned_in(text[link.start..link.end]) { found.add(target) }
  }

  found.keys()
}

// Puts each page after its targets, except where they form a circle. A link then changes only once
// it's known that its heading has.
pub fn targets_first(targets_by_page: Map<Text, List<Text>>) -> List<Text> {
  var order = List<Text>(), seen = Set<Text>()
  var stack: List<Step> = targets_by_page.keys().reversed().map(page => Step.enter(page))
  while stack.pop() is some(step) {
    match step {
      :finish(page) => order.push(page)
      :enter(page) => if not seen.has(page) and targets_by_page.get(page) is some(linked) {
        seen.add(page)
        stack.push(:finish(page))
        for target in linked { stack.push(:enter(target)) }
      }
    }
  }

  order
}

type Step = enter(Text) | finish(Text)

// Counts each page's links to the `wanted` headings, which are each a page's name and a `key`.
pub fn counted(pages: Map<Text, Page>, wanted: Set<(Text, Text)>) -> List<OlderLinks> {
  if wanted.is_empty() { return [] }
  var found = List<OlderLinks>()
  for name, page in pages {
    by_name = headings.links_by_name(name, page.text, markup.parse(page.text))
    for named, starts in by_name {
      if not wanted.has(named) { continue }
      found.push(OlderLinks { page: name, target: named.0, heading: named.1, count: starts.size })
    }
  }

  found
}

// ## Broken links

// `target` is in its brackets, as in [[Page#Heading]] or (#anchor).
pub data BrokenLink { page: Text, line_number: Int, target: Text }

// Returns the links that the run has parted from their sections, and those that miss their heading
// because one has the old term and the other the new. `saves_of` gives a page's saves in the
// run's direction, and `earlier` has how many of those were made by earlier runs.
pub fn broken(
  rename: Rename,
  pages: Map<Text, Page>,
  known: Headings,
  earlier: Map<Text, Size>,
  saves_of: fn(Str) -> List<Attempt>,
) -> List<BrokenLink> {
  names = HeadingNames(rename, pages)
  var found = List<BrokenLink>()
  for name, page in pages {
    outline = markup.parse(page.text)
    saves = saves_of(name)
    var parted = parted_links(name, page.text, outline.links, saves, known, passed_over: Map())

    // A link may have come to a section since an earlier run saved its page.
    if earlier.get(name) is some(count) {
      parted.add_all(parted_links(name, page.text, outline.links, saves[count..], known, earlier))
    }

    to_headings = outline.links.filter(link => {
      parted.has(link.start)
        or names.differ_by_term(rename, link.target(name), page.text[link.start..link.end])
    })

    found.append(rows(name, page.text, to_headings, parted_anchors(page.text, outline, saves)))
  }

  found
}

// Returns one for each of these links of the page, in the page's order.
fn rows(
  page: Str,
  text: Str,
  to_headings: [HeadingLink],
  to_anchors: [AnchorLink],
) -> List<BrokenLink> {
  lines = Lines(text)
  by_offset = to_anchors.map(link => (link.start, "(#{link.anchor})"))
    + to_headings.map(link => (link.start, "[[{link.page}#{text[link.start..link.end]}]]"))
  by_offset.sorted()
    .map(((at, target)) => BrokenLink { page, line_number: lines.index_at(at) + 1, target })
}

// The wiki's headings, each as its page's name and its `key`: as they are, and as they would be if
// each that isn't kept were renamed.
type HeadingNames { actual: Set<(Text, Text)> = Set(), if_renamed: Set<(Text, Text)> = Set() }

fn HeadingNames.new(rename: Rename, pages: Map<Text, Page>) -> HeadingNames {
  var names = HeadingNames {}
  for name, page in pages {
    outline = markup.parse(page.text)
    kept = rename.exceptions.kept_headings(name, page.text, outline)
    for heading in outline.headings {
      title = page.text[heading.start..heading.end]
      names.actual.add((name, key(title)))
      if not kept.has(heading.start) { names.if_renamed.add((name, key(rename.of_heading(title)))) }
    }
  }

  names
}

// Whether a link misses its heading just because one has the old term and the other the new.
fn HeadingNames.differ_by_term(self, rename: Rename, target: Str, heading: Str) -> Bool {
  named: (Text, Text) = (target, key(heading))
  not @actual.has(named)
    and (@if_renamed.has(named) or @actual.has((target, key(rename.of_heading(heading)))))
}

// Returns the start of each link that led to a section before these saves of its page, and doesn't
// lead there now. `passed_over` has how many of each target's own saves don't count.
fn parted_links(
  page: Str,
  text: Str,
  links: [HeadingLink],
  saves: [Attempt],
  known: Headings,
  passed_over: Map<Text, Size>,
) -> Set<Size> {
  formerly = former_names(text, links, saves)
  var parted = Set<Size>()
  for index, link in links {
    former = formerly[index] else continue
    target = link.target(page)
    fate =
      known.link_fate(target, former, text[link.start..link.end], passed_over.get(target) else 0)
    if fate is :loses_section { parted.add(link.start) }
  }

  parted
}

fn parted_anchors(text: Str, outline: Outline, saves: [Attempt]) -> List<AnchorLink> {
  if outline.anchor_links.is_empty() { return [] }
  var parted = Set<Text>()
  for save in saves {
    parted.add_all(anchors.parted(save.base.text, save.plan.edits, text, outline))
  }

  outline.anchor_links.filter(link => parted.has(link.anchor))
}

// Returns the heading that each link named before these saves, or none if it's been added since the
// first of them. Links that read alike are taken to be in the same order as they were then.
fn former_names(text: Str, links: [HeadingLink], saves: [Attempt]) -> List<Text?> {
  if links.is_empty() { return [] }
  var names: List<Text> = links.map(link => "{text[link.start..link.end]}")
  var formerly = names.map(name => some(name))
  for _, save in reverse saves {
    var by_saved_link = Map<(Text, Text), List<Text>>()
    for _, link in reverse markup.parse(save.base.text).links {
      former = save.base.text[link.start..link.end]
      heading = edits.apply_within(former, link.start, save.plan.edits)
      by_saved_link.get_or_insert((link.page, heading), []).push(former)
    }

    for index, link in links {
      formerly[index] = by_saved_link.get_or_insert((link.page, names[index]), []).pop()
      if formerly[index] is some(former) { names[index] = former }
    }
  }

  formerly
}
