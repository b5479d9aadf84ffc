// What a run does to each page's headings, for deciding where a link leads before it and after.
import unicode
import ./edits { Edit }
import ./markup { Outline }
import ./plans { Lines, Plan, Reason }

// A name before some edits and after them, each as its `key`.
pub data Change { before: Text, after: Text }

// A link finds its heading whatever their case and spacing.
pub fn key(heading: Str) -> Text {
  unicode.nfc(unicode.fold_full(unicode.words(heading).join(" ")))
}

// Returns one for each of the outline's headings, whether the edits touch it or not.
pub fn changes(text: Str, outline: Outline, made: [Edit]) -> List<Change> {
  claim result.size == outline.headings.size

  outline.headings.map(heading => {
    name = text[heading.start..heading.end]
    new_name = edits.apply_within(name, heading.start, made)
    before = key(name)
    Change { before, after: if new_name == name { before } else { key(new_name) } }
  })
}

// Returns each name that two headings with different names either have or would get. These are
// the names that a rename has `hold_back` keep any heading from taking.
pub fn contested(changes: [Change]) -> Set<Text> {
  // A heading's new name is in the result just if another heading has it or would get it.
  claim every one in changes {
    result.has(one.after) == any other in changes {
      other.before != one.before and (other.before == one.after or other.after == one.after)
    }
  }

  // If those headings are held back, any two that have different names still do.
  claim every one in changes {
    every other in changes {
      one.before == other.before or final_name(one, result) != final_name(other, result)
    }
  }

  var owners = Map<Text, Text>(), names = Set<Text>()
  for change in changes { owners[change.before] = change.before }
  for index, change in changes {
    invariant every each in changes { owners.get(each.before) == each.before }
    invariant every name, owner in owners {
      any each in changes {
        each.before == owner and (each.before == name or each.after == name)
      }
    }

    invariant every each in changes[..index] {
      names.has(each.after) or owners.get(each.after) == each.before
    }

    if owners.get_or_insert(change.after, change.before) != change.before {
      names.add(change.after)
    }
  }

  names
}

// Drops all the edits to each heading that they would give one of the `taken` names. `wanted` is
// the `changes` that the plan would make.
pub fn hold_back(
  edit plan: Plan,
  page: Lines,
  outline: Outline,
  wanted: [Change],
  taken: Set<Text>,
  reason: Reason,
) {
  require wanted.size == outline.headings.size

  // It drops the edits on those headings' lines, and keeps all the others, in order.
  claim plan.edits == (old plan.edits).filter(each => {
    not has_clash(page.line_of(each.at), page, outline, wanted, taken)
  })

  // It lists those lines, and no others.
  claim every i in 0..wanted.size {
    if wanted[i].clashes(taken) {
      plans.lists(plan.left, page.line_of(outline.headings[i].start), reason)
    }
  }

  claim (old plan.left).is_prefix_of(plan.left)
  claim every added in plan.left[old plan.left.size..] {
    added.reason == reason
      and added.quotes(page)
      and has_clash(added.line_number - 1, page, outline, wanted, taken)
  }

  if taken.is_empty() { return }
  var held = Set<Size>()
  for index, change in wanted {
    invariant every line: Size {
      held.has(line) == has_clash(line, page, outline, wanted[..index], taken)
    }

    if change.after == change.before or not taken.has(change.after) { continue }
    start = outline.headings[index].start
    held.add(page.index_at(start))
    plans.leave(edit plan.left, page, start, reason)
  }

  plan.edits.retain(each => not held.has(page.index_at(each.at)))
}

pub spec fn Change.clashes(self, taken: Set<Text>) -> Bool {
  @after != @before and taken.has(@after)
}

// Whether the line with this index is a heading that would be given one of the `taken` names.
pub spec fn has_clash(
  line: Int,
  page: Lines,
  outline: Outline,
  wanted: [Change],
  taken: Set<Text>,
) -> Bool {
  any i in 0..min(wanted.size, outline.headings.size) {
    wanted[i].clashes(taken) and page.line_of(outline.headings[i].start) == line
  }
}

pub spec fn final_name(change: Change, taken: Set<Text>) -> Text {
  if taken.has(change.after) { change.before } else { change.after }
}

// For each page, what each of the campaign's saves in this direction does, oldest first.
pub type Headings {
  by_page: Map<Text, List<Sections>>,
  // The counts of the campaign's OlderLinks, by their page and then their target and heading.
  older: Map<Text, Map<(Text, Text), Int>> = Map(),
}

// How many links `page` had to a heading of `target`, before a save passed that heading's name on
// to a kept one. The heading is given as its `key`.
pub data OlderLinks { page: Text, target: Text, heading: Text, count: Int }

data Sections {
  changes: List<Change> = [],
  // The index of the section that each name leads to, which is the first with that name.
  before: Map<Text, Size> = Map(),
  after: Map<Text, Size> = Map(),
  // In an undo, the changes that give back the headings that the page had before the rename.
  exact: Set<Change>,
  // The index of each section whose heading is edited, if only in its case.
  edited: Set<Size> = Set(),
  // Whether the save had been made when the page was last read.
  is_past: Bool = false,
}

fn Sections.add(edit self, change: Change) {
  _ = @before.get_or_insert(change.before, @changes.size)
  _ = @after.get_or_insert(change.after, @changes.size)
  @changes.push(change)
}

pub fn Headings.new() -> Headings { Headings { by_page: Map() } }

// Adds a save of the page, which makes these edits to this text.
pub fn Headings.learn(edit self, page: Str, text: Str, made: [Edit], exact: Set<Change> = Set()) {
  var sections = Sections { exact }
  outline = markup.parse(text)
  for change in changes(text, outline, made) { sections.add(change) }
  for index, heading in outline.headings {
    next = made.get(made.partition_point(each => each.at < heading.start)) else break
    if next.at < heading.end { sections.edited.add(index) }
  }

  @by_page.get_or_insert(page, []).push(sections)
}

// Takes in the names that have been added or removed since each of the page's saves.
pub fn Headings.catch_up(edit self, page: Str, text: Str) {
  present = Set.of(changes(text, markup.parse(text), []))
  for edit sections in @by_page[page] {
    sections.is_past = true
    sections.before.retain((_, index) => {
      name = sections.changes[index].after
      present.has(Change { before: name, after: name })
    })

    for change in present {
      if not sections.after.has(change.after) { sections.add(change) }
    }
  }
}

pub fn Headings.forget(edit self, page: Str) { _ = @by_page.swap_remove(page) }

pub type LinkFate = had_no_section | keeps_section | loses_section

// The first of the page's saves that takes this name from its section, or else the first of all.
fn Headings.deciding_save(self, page: Str, name: Str, passed_over: Size) -> read Sections? {
  saves = try @by_page.get(page)
  wanted = key(name)
  for index in passed_over..saves.size {
    section = saves[index].before.get(wanted) else continue
    if saves[index].after.get(wanted) != section { return saves[index] }
  }

  if passed_over == 0 { saves.first() } else { none }
}

// What becomes of a link to this page that has `name` before its saves, and `new_name` after them.
// The first `passed_over` of those saves don't count.
pub fn Headings.link_fate(
  self,
  page: Str,
  name: Str,
  new_name: Str,
  passed_over: Size = 0,
) -> LinkFate {
  sections = @deciding_save(page, name, passed_over) else return :had_no_section
  from = sections.before.get(key(name)) else return :had_no_section
  to = sections.after.get(key(new_name)) else return :loses_section
  if from == to { return :keeps_section }

  // An undo may take a link back to the section that it had before the rename led it astray, as
  // the first release's could by merging headings.
  (former, latter) = (sections.changes[from], sections.changes[to])
  was_meant = key(new_name) != key(name) or latter.before == former.before
  goes_back = was_meant and sections.exact.has(former) and sections.exact.has(latter)
  if goes_back { :keeps_section } else { :loses_section }
}

// Whether a rename may change a link from `name` to `new_name`. If a heading has had `name` since
// the page was saved, there's no telling which of the two the link means, unless it `is_older`.
pub fn Headings.may_follow(self, page: Str, name: Str, new_name: Str, is_older: Bool) -> Bool {
  if @link_fate(page, name, new_name) is not :keeps_section { return false }
  first = @by_page[page][0]
  key(new_name) == key(name)
    or not first.after.has(key(name))
    or (is_older or not first.is_past) and first.passes_on(key(name))
}

// Whether the save renames the first heading that has this name, and leaves it to a later one.
fn Sections.passes_on(self, name: Str) -> Bool {
  @after.get(name) is some(heir) and @changes[heir].before == name and @before.get(name) != heir
}

// The names that the page's first save passes on.
pub fn Headings.passed_on(self, page: Str) -> List<Text> {
  first = @by_page[page][0]
  first.before.keys().filter(name => first.passes_on(name))
}

pub fn Headings.learn_older(edit self, noted: [OlderLinks]) {
  for links in noted {
    @older.get_or_insert(links.page, Map())[(links.target, links.heading)] = links.count
  }
}

// Returns the start of each link that's known to be older than its target's save. If the page now
// has more links of a name than it had, there's no telling which those are.
pub fn Headings.older_links(self, page: Str, text: Str, outline: Outline) -> Set<Size> {
  counts = @older.get(page) else return Set()
  var older = Set<Size>()
  for named, starts in links_by_name(page, text, outline) {
    if counts.get(named) is some(count) and starts.size <= count { older.extend(starts) }
  }

  older
}

// Returns where the page's links start, by their target and their heading's `key`.
pub fn links_by_name(page: Str, text: Str, outline: Outline) -> Map<(Text, Text), List<Size>> {
  var starts = Map<(Text, Text), List<Size>>()
  for link in outline.links {
    target: Text = link.target(page)
    starts.get_or_insert((target, key(text[link.start..link.end])), []).push(link.start)
  }

  starts
}

// Whether the heading that this name leads to is edited at all.
pub fn Headings.is_edited(self, page: Str, name: Str) -> Bool {
  sections = @deciding_save(page, name, 0) else return false
  sections.before.get(key(name)) is some(section) and sections.edited.has(section)
}
