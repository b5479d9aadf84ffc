// A campaign's exceptions, which say where the old term stays.
import unicode
import ./headings
import ./markup { Outline }
import ./plans { Lines, Plan }
import ./terms { Mention, Phrases }

// Each exception is known by its index in `lines`.
pub type Exceptions {
  // As they were written, without the white space around them.
  pub readonly lines: List<Text> = [],
  rules: Set<Rule> = Set(),
  phrases: Phrases = Phrases(),
  pages: List<(Size, Pattern)> = [],
  // By the `key` of their heading.
  sections: Map<Text, List<(Size, Pattern)>> = Map(),
}

// A phrase or a heading is in one form for any case and spacing.
type Rule = phrase(Text) | page(Pattern) | section(Pattern, heading: Text)

// A page's name, or how the names of several begin.
type Pattern = exactly(Text) | starting(Text)

fn Pattern.matches(self, page: Str) -> Bool {
  match self {
    :exactly(name) => page == name
    :starting(start) => page.starts_with(start)
  }
}

// Lines are numbered from 1.
pub data BadLine { number: Int }

pub fn Exceptions.new() -> Exceptions { Exceptions {} }

// Reads the lines of a file of exceptions.
pub fn parse(lines: [Str]) -> Exceptions {
  var all = Exceptions()
  for index, written in lines {
    line = unicode.trim(written)
    if line.is_empty() or line.starts_with("#") { continue }
    (keyword, rest) = unicode.split_prefix_where(line, c => not c.is_space())
    rule = parse_rule(keyword, rest) else fail BadLine { number: index + 1 }
    id = all.lines.size
    match rule {
      :phrase(_) => all.phrases.add(id, rest)
      :page(pattern) => all.pages.push((id, pattern))
      :section(pattern, heading) => all.sections.get_or_insert(heading, []).push((id, pattern))
    }

    all.rules.add(rule)
    all.lines.push(line)
  }

  all
}

fn parse_rule(keyword: Str, rest: Str) -> Rule? {
  match keyword {
    "phrase" => :phrase(unicode.nfc(unicode.fold_simple(unicode.words(try filled(rest)).join(" "))))
    "page" => :page(try parse_pattern(rest))
    "section" => {
      (name, heading) = rest.cut('#')
      :section(try parse_pattern(name), headings.key(try filled(try heading)))
    }
    else => none
  }
}

fn parse_pattern(written: Str) -> Pattern? {
  name = try filled(written)
  if name.strip_suffix("*") is some(start) { :starting(start) } else { :exactly(name) }
}

// The part without the white space around it, unless that's all there is.
fn filled(part: Str) -> Str? {
  trimmed = unicode.trim(part)
  if trimmed.is_empty() { none } else { trimmed }
}

pub fn Exceptions.is_same_as(self, other: Exceptions) -> Bool { @rules == other.rules }

// Whether a `page` or a `section` exception names this page.
pub fn Exceptions.names(self, page: Str) -> Bool {
  @pages.any(each => each.1.matches(page))
    or @sections.any((_, named) => named.any(each => each.1.matches(page)))
}

// A stretch of a page that an exception covers.
pub data Cover { start: Size, end: Size, exception: Size }

// Returns each place where the page has one of the phrases.
pub fn Exceptions.phrase_covers(self, text: Str, outline: Outline) -> List<Cover> {
  if @phrases.is_empty() { return [] }
  var covers = List<Cover>()
  for (start, end) in outline.blocks {
    for (exception, found) in @phrases.mentions(text[start..end]) {
      covers.push(Cover { start: start + found.start, end: start + found.end, exception })
    }
  }

  covers
}

// Returns the parts of the page that are kept, which are the whole of it or sections.
pub fn Exceptions.parts(self, page: Str, text: Str, outline: Outline) -> List<Cover> {
  // A page that's named is kept whole.
  claim every named in @pages {
    if named.1.matches(page) {
      any part in result { part.start == 0 and part.end == text.size }
    }
  }

  var parts = List<Cover>()
  for (exception, pattern) in @pages {
    if pattern.matches(page) { parts.push(Cover { start: 0, end: text.size, exception }) }
  }

  if @sections.is_empty() { return parts }
  for index, heading in outline.headings {
    named = @sections.get(headings.key(text[heading.start..heading.end])) else continue
    next = outline.headings[index + 1..].first_where(each => each.level <= heading.level)
    start = line_start(text, heading.start)
    end = if next is some(found) { line_start(text, found.start) } else { text.size }
    for (exception, pattern) in named {
      if pattern.matches(page) { parts.push(Cover { start, end, exception }) }
    }
  }

  parts
}

// Returns where the name starts of each heading in the page's kept parts.
pub fn Exceptions.kept_headings(self, page: Str, text: Str, outline: Outline) -> Set<Size> {
  var starts = Set<Size>()
  for part in @parts(page, text, outline) {
    later = outline.headings[outline.headings.partition_point(each => each.start < part.start)..]
    for heading in later {
      if heading.start >= part.end { break }
      starts.add(heading.start)
    }
  }

  starts
}

fn line_start(text: Str, at: Size) -> Size {
  if text[..at].find_last('\n') is some(ending) { ending + 1 } else { 0 }
}

// Strikes what's in the page's kept parts off the plan's list of what's left.
pub fn unlist(edit plan: Plan, parts: [Cover], text: Str) {
  claim plan.edits == old plan.edits
  claim every left in plan.left { (old plan.left).has(left) }
  claim every left in old plan.left {
    plan.left.has(left) == not hides(parts, left.line_number, Lines(text))
  }

  if parts.is_empty() or plan.left.is_empty() { return }
  hidden = lines_in(parts, Lines(text))
  plan.left.retain(left => not hidden.has(left.line_number))
}

// Returns the number of each line that starts in one of the parts.
fn lines_in(parts: [Cover], page: Lines) -> Set<Int> {
  claim every number: Int { result.has(number) == hides(parts, number, page) }

  var numbers = Set<Int>()
  for done, part in parts {
    invariant every number: Int { numbers.has(number) == hides(parts[..done], number, page) }

    first = page.starts.partition_point(start => start < part.start)
    end = page.starts.partition_point(start => start < part.end)
    for index in first..end {
      invariant every number: Int {
        numbers.has(number) == (hides(parts[..done], number, page) or first < number <= index)
      }

      numbers.add(index + 1)
    }
  }

  numbers
}

// Returns where each mention starts that the covers keep.
pub fn kept(mentions: [Mention], covers: [Cover], outline: Outline) -> Set<Size> {
  proved require are_sound(mentions)
  claim every mention in mentions {
    result.has(mention.start) == is_kept(mention.start, mention.end, covers, outline)
  }

  var starts = Set<Size>()
  for done, cover in covers {
    invariant every each in mentions {
      starts.has(each.start) == is_kept(each.start, each.end, covers[..done], outline)
    }

    overlapping = cover.overlapping(mentions)
    for index, mention in overlapping {
      invariant every each in mentions {
        starts.has(each.start)
          == (is_kept(each.start, each.end, covers[..done], outline)
            or overlapping[..index].has(each) and cover.applies_at(each.start, outline))
      }

      if cover.applies_at(mention.start, outline) { starts.add(mention.start) }
    }
  }

  starts
}

// Returns how many of the mentions each exception covers, if it covers any.
pub fn counts(mentions: [Mention], covers: [Cover]) -> Map<Size, Int> {
  var covered = Set<(Size, Size)>(), by_exception = Map<Size, Int>()
  for cover in covers {
    for mention in cover.overlapping(mentions) { covered.add((cover.exception, mention.start)) }
  }

  for (exception, _) in covered { by_exception.increment(exception) }
  by_exception
}

fn Cover.overlapping(self, mentions: [Mention]) -> [Mention] {
  claim if are_sound(mentions) {
    every each in mentions {
      result.has(each) == (@start < each.end and each.start < @end)
    }
  }

  claim every each in result { mentions.has(each) }

  later = mentions[mentions.partition_point(each => each.end <= @start)..]
  later[..later.partition_point(each => each.start < @end)]
}

// A link's heading does as the heading that it leads to, so what's around it doesn't count.
fn Cover.applies_at(self, at: Size, outline: Outline) -> Bool {
  link = outline.link_at(at) else return true
  link.start <= @start and @end <= link.end
}

// ## The terms that the claims use

spec fn are_sound(mentions: [Mention]) -> Bool {
  terms.are_apart(mentions) and every each in mentions { each.start < each.end }
}

// Whether a cover overlaps these bytes, and lies within the link's heading if they start in one.
pub spec fn is_kept(start: Size, end: Int, covers: [Cover], outline: Outline) -> Bool {
  any cover in covers {
    cover.start < end
      and start < cover.end
      and if outline.link_at(start) is some(link) {
        link.start <= cover.start and cover.end <= link.end
      }
  }
}

// Whether the line with this number starts in one of the parts.
pub spec fn hides(parts: [Cover], number: Int, page: Lines) -> Bool {
  1 <= number <= page.starts.size
    and any part in parts { part.start <= page.starts[number - 1] < part.end }
}
