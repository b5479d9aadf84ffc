// What a run does to each page's headings, for deciding where a link leads before it and after.
import unicode
import ./edits { Edit }
import ./markup { Outline }
import ./plans { Lines, Plan, Reason }

// A name before some edits and after them, each as its `key`.
pub data Change { before: Text, after: Text }

// A link finds its heading whatever their case and spacing.
pub fn key(heading: Str) -> Text {
  unicode.nfc(unicode.fold_full(unicode.words(heading).join(" ")))
}

// Returns one for each of the outline's headings, whether the edits touch it or not.
pub fn changes(text: Str, outline: Outline, made: [Edit]) -> List<Change> {
  outline.headings.map(heading => Change {
    before: key(text[heading.start..heading.end]),
    after: key(edits.apply_within(text[heading.start..heading.end], heading.start, made)),
  })
}

// Drops all the edits to each heading that they would give one of the `taken` names.
pub fn hold_back(edit plan: Plan, text: Str, outline: Outline, taken: Set<Text>, reason: Reason) {
  claim every each in plan.edits { (old plan.edits).has(each) }

  if taken.is_empty() { return }
  lines = Lines(text)
  var held = Set<Size>()
  for index, change in changes(text, outline, plan.edits) {
    if change.after == change.before or not taken.has(change.after) { continue }
    start = outline.headings[index].start
    held.add(lines.index_at(start))
    plans.leave(edit plan.left, lines, start, reason)
  }

  plan.edits.retain(each => not held.has(lines.index_at(each.at)))
}

pub type Headings { by_page: Map<Text, Sections> }

// The number of the section that each name leads to, which is the first with that name.
data Sections { before: Map<Text, Size> = Map(), after: Map<Text, Size> = Map() }

pub fn Headings.new() -> Headings { Headings { by_page: Map() } }

// `made` is the edits that the run makes to this text.
pub fn Headings.learn(edit self, page: Str, text: Str, made: [Edit]) {
  var sections = Sections {}
  for index, change in reverse changes(text, markup.parse(text), made) {
    sections.before[change.before] = index
    sections.after[change.after] = index
  }

  @by_page[page] = sections
}

pub fn Headings.forget(edit self, page: Str) { _ = @by_page.swap_remove(page) }

pub fn Headings.will_have(self, page: Str, name: Str) -> Bool {
  @by_page.get(page) is some(sections) and sections.after.has(key(name))
}

// Whether `name` led to a section before the run, and `new_name` leads to the same one after it.
pub fn Headings.is_same_section(self, page: Str, name: Str, new_name: Str) -> Bool {
  sections = @by_page.get(page) else return false
  sections.before.get(key(name)) is some(index) and sections.after.get(key(new_name)) == index
}
