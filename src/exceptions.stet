// A campaign's exceptions, which say where the old term stays.
import unicode
import ./headings
import ./markup { Outline }
import ./plans { Lines, Plan }
import ./terms { Mention, Phrases }

// Each exception is known by its index in `lines`.
pub type Exceptions {
  // As they were written, without the white space around them.
  pub readonly lines: List<Text> = [],
  rules: Set<Rule> = Set(),
  phrases: Phrases = Phrases(),
  pages: List<(Size, Pattern)> = [],
  // By the `key` of their heading.
  sections: Map<Text, List<(Size, Pattern)>> = Map(),
}

// A phrase or a heading is in one form for any case and spacing.
type Rule = phrase(Text) | page(Pattern) | section(Pattern, heading: Text)

// A page's name, or how the names of several begin.
type Pattern = exactly(Text) | starting(Text)

fn Pattern.matches(self, page: Str) -> Bool {
  match self {
    :exactly(name) => page == name
    :starting(start) => page.starts_with(start)
  }
}

// Lines are numbered from 1.
pub data BadLine { number: Int }

pub fn Exceptions.new() -> Exceptions { Exceptions {} }

// Reads the lines of a file of exceptions.
pub fn parse(lines: [Str]) -> Exceptions {
  var all = Exceptions()
  for index, written in lines {
    line = unicode.trim(written)
    if line.is_empty() or line.starts_with("#") { continue }
    (keyword, rest) = unicode.split_prefix_where(line, c => not c.is_space())
    rule = parse_rule(keyword, rest) else fail BadLine { number: index + 1 }
    id = all.lines.size
    match rule {
      :phrase(_) => all.phrases.add(id, rest)
      :page(pattern) => all.pages.push((id, pattern))
      :section(pattern, heading) => all.sections.get_or_insert(heading, []).push((id, pattern))
    }

    all.rules.add(rule)
    all.lines.push(line)
  }

  all
}

fn parse_rule(keyword: Str, rest: Str) -> Rule? {
  match keyword {
    "phrase" => :phrase(unicode.nfc(unicode.fold_simple(unicode.words(try filled(rest)).join(" "))))
    "page" => :page(try parse_pattern(rest))
    "section" => {
      (name, heading) = rest.cut('#')
      :section(try parse_pattern(name), headings.key(try filled(try heading)))
    }
    else => none
  }
}

fn parse_pattern(written: Str) -> Pattern? {
  name = try filled(written)
  if name.strip_suffix("*") is some(start) { :starting(start) } else { :exactly(name) }
}

// The part without the white space around it, unless that's all there is.
fn filled(part: Str) -> Str? {
  trimmed = unicode.trim(part)
  if trimmed.is_empty() { none } else { trimmed }
}

pub fn Exceptions.is_same_as(self, other: Exceptions) -> Bool { @rules == other.rules }

// Whether a `page` or a `section` exception names this page.
pub fn Exceptions.names(self, page: Str) -> Bool {
  @pages.any(each => each.1.matches(page))
    or @sections.any((_, named) => named.any(each => each.1.matches(page)))
}

// A stretch of a page that an exception covers.
pub data Cover { start: Size, end: Size, exception: Size }

// Returns each place where the page has one of the phrases.
pub fn Exceptions.phrase_covers(self, text: Str, outline: Outline) -> List<Cover> {
  if @phrases.is_empty() { return [] }
  var covers = List<Cover>()
  for (start, end) in outline.blocks {
    for (exception, found) in @phrases.mentions(text[start..end]) {
      covers.push(Cover { start: start + found.start, end: start + found.end, exception })
    }
  }

  covers
}

// Returns the parts of the page that are kept, which are the whole of it or sections.
pub fn Exceptions.parts(self, page: Str, text: Str, outline: Outline) -> List<Cover> {
  var parts = List<Cover>()
  for (exception, pattern) in @pages {
    if pattern.matches(page) { parts.push(Cover { start: 0, end: text.size, exception }) }
  }

  if @sections.is_empty() { return parts }
  for index, heading in outline.headings {
    named = @sections.get(headings.key(text[heading.start..heading.end])) else continue
    next = outline.headings[index + 1..].first_where(each => each.level <= heading.level)
    start = line_start(text, heading.start)
    end = if next is some(found) { line_start(text, found.start) } else { text.size }
    for (exception, pattern) in named {
      if pattern.matches(page) { parts.push(Cover { start, end, exception }) }
    }
  }

  parts
}

// Returns where the name starts of each heading in the page's kept parts.
pub fn Exceptions.kept_headings(self, page: Str, text: Str, outline: Outline) -> Set<Size> {
  var starts = Set<Size>()
  for part in @parts(page, text, outline) {
    later = outline.headings[outline.headings.partition_point(each => each.start < part.start)..]
    for heading in later {
      if heading.start >= part.end { break }
      starts.add(heading.start)
    }
  }

  starts
}

fn line_start(text: Str, at: Size) -> Size {
  if text[..at].find_last('\n') is some(ending) { ending + 1 } else { 0 }
}

// Strikes what's in the page's kept parts off the plan's list of what's left.
pub fn unlist(edit plan: Plan, parts: [Cover], text: Str) {
  if parts.is_empty() or plan.left.is_empty() { return }
  starts = Lines(text).starts
  var hidden = Set<Int>()
  for part in parts {
    first = starts.partition_point(start => start < part.start)
    for index in first..starts.partition_point(start => start < part.end) { hidden.add(index + 1) }
  }

  plan.left.retain(left => not hidden.has(left.line_number))
}

// Returns where each mention starts that the covers keep. The mentions are in order and apart.
pub fn kept(mentions: [Mention], covers: [Cover], outline: Outline) -> Set<Size> {
  var starts = Set<Size>()
  for cover in covers {
    for mention in cover.overlapping(mentions) {
      if cover.applies_at(mention.start, outline) { starts.add(mention.start) }
    }
  }

  starts
}

// Returns how many of the mentions each exception covers, if it covers any.
pub fn counts(mentions: [Mention], covers: [Cover]) -> Map<Size, Int> {
  var covered = Set<(Size, Size)>(), by_exception = Map<Size, Int>()
  for cover in covers {
    for mention in cover.overlapping(mentions) { covered.add((cover.exception, mention.start)) }
  }

  for (exception, _) in covered { by_exception.increment(exception) }
  by_exception
}

fn Cover.overlapping(self, mentions: [Mention]) -> [Mention] {
  later = mentions[mentions.partition_point(each => each.end <= @start)..]
  later[..later.partition_point(each => each.start < @end)]
}

// A link's heading does as the heading that it leads to, so what's around it doesn't count.
fn Cover.applies_at(self, at: Size, outline: Outline) -> Bool {
  link = outline.link_at(at) else return true
  link.start <= @start and @end <= link.end
}
