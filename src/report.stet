// What the command prints about each page and about the whole run.
import printf
import ./edits
import ./links { BrokenLink }
import ./plans { Left, Lines, Plan }

// What became of one page. In a preview, it's what would.
pub type Outcome =
  | planned(text: Text, plan: Plan)
  | done_earlier(unresolved: List<Left>)
  | refused(Text)
  | unfinished(Text)

spec fn Outcome.left(self) -> [Left] {
  match self {
    :planned(_, plan) => plan.left
    :done_earlier(unresolved) => unresolved
    :refused(_) | :unfinished(_) => []
  }
}

pub data Tally {
  replacements: Int = 0,
  changed_pages: Int = 0,
  skipped_passages: Int = 0,
  needs_person: Bool = false,
  earlier_pages: Int = 0,
  refused_pages: Int = 0,
  unfinished_pages: Int = 0,
  broken_links: Int = 0,
  // An exception that covers nothing is probably a typo.
  has_idle_exception: Bool = false,
  // A page that's saved twice in a row has two outcomes, but it's named and counted once.
  last_changed: Text? = none,
}

pub fn Tally.print_page(edit self, name: Str, outcome: Outcome) {
  // Each line that's left is printed, and one that needs a person is noted for the exit code.
  claim every left in outcome.left() {
    is_printed(indented(numbered(left.line_number, left_row(left))))
  }

  claim @needs_person
    == (old @needs_person or any left in outcome.left() { left.reason.needs_person })

  is_new = @last_changed != name
  var lines = List<Text>()
  match outcome {
    :planned(text, plan) => {
      // An article and its mention count as one.
      @replacements += plan.edits.count(each => not each.is_of_article())
      if is_new and not plan.edits.is_empty() {
        @changed_pages += 1
        @last_changed = name
      }

      @count(plan.left)
      lines = plan_lines(text, plan)
    }
    :done_earlier(unresolved) => {
      if is_new { @earlier_pages += 1 }
      @count(unresolved)
      lines = unresolved.map(left => numbered(left.line_number, left_row(left)))
    }
    :refused(why) => {
      @refused_pages += 1
      lines.push("refused: {why}")
    }
    :unfinished(why) => {
      @unfinished_pages += 1
      lines.push("unfinished: {why}")
    }
  }

  if is_new and not lines.is_empty() { print(name) }
  for index, line in lines {
    invariant every done in lines[..index] { is_printed(indented(done)) }

    print(indented(line))
  }
}

spec fn is_printed(line: Str) -> Bool {
  any print(shown) returned _ { shown == line }
}

fn Tally.count(edit self, left: [Left]) {
  @skipped_passages += left.count(each => each.reason.is_skip)
  if left.any(each => each.reason.needs_person) { @needs_person = true }
}

pub fn Tally.print_broken_link(edit self, link: BrokenLink) {
  @broken_links += 1
  print("Broken link: {link.target} in {link.page}, line {link.line_number}")
}

pub fn Tally.print_kept(edit self, exception: Str, count: Int) {
  claim @has_idle_exception == (old @has_idle_exception or count == 0)

  if count == 0 { @has_idle_exception = true }
  print("Kept {count.with_noun("mention", "mentions")}: {exception}")
}

pub fn Tally.print_summary(self, is_preview: Bool) {
  changes = "{@replacements.with_noun("replacement", "replacements")} in {pages(@changed_pages)}"
  print(if is_preview { "Would make {changes}. Add --apply to save." } else { "Made {changes}." })
  if @earlier_pages > 0 { print("An earlier run did {pages(@earlier_pages)}.") }
  if @skipped_passages > 0 {
    print("Skipped {@skipped_passages.with_noun("passage", "passages")}.")
  }

  if @refused_pages > 0 { print("The wiki refused {pages(@refused_pages)}.") }
  if @unfinished_pages > 0 {
    print("Couldn't finish {pages(@unfinished_pages)}. Run the same command again.")
  }
}

pub fn Tally.exit_code(self) -> u8 {
  claim if result == 0 {
    not @needs_person
      and not @has_idle_exception
      and max(@unfinished_pages, max(@refused_pages, @broken_links)) <= 0
  }

  if @unfinished_pages > 0 { return 1 }
  if @needs_person or @has_idle_exception or @refused_pages > 0 or @broken_links > 0 {
    3
  } else {
    0
  }
}

fn pages(count: Int) -> Text { count.with_noun("page", "pages") }

// Anyone can write a wiki's text, so it mustn't be able to control the terminal.
fn print(line: Str) {
  Console.print(printf.replace_control_chars(line.replace("\t", " ")))
}

// Each changed line before and after, and each line where something is left, in the page's order.
fn plan_lines(text: Str, plan: Plan) -> List<Text> {
  claim every left in plan.left { result.has(numbered(left.line_number, left_row(left))) }

  if plan.edits.is_empty() and plan.left.is_empty() { return [] }
  new_text = edits.apply_to_text(text, plan.edits)
  before = Lines(text)
  after = Lines(new_text)
  back = edits.reversed(plan.edits)

  // An edit of a wrapped term joins or splits lines, so edits that share a line are shown together.
  var rows = List<(Int, Text)>(), first = 0
  for index, each in plan.edits {
    last_line = before.index_at(each.end())
    if plan.edits.get(index + 1) is some(next) and before.index_at(next.at) == last_line {
      continue
    }

    for line in before.index_at(plan.edits[first].at)..=last_line {
      rows.push((line + 1, "- {before.texts[line]}"))
    }

    for line in after.index_at(back[first].at)..=after.index_at(back[index].end()) {
      rows.push((last_line + 1, "+ {after.texts[line]}"))
    }

    first = index + 1
  }

  rows.append(plan.left.map(left => (left.line_number, left_row(left))))
  rows.sort_by(row => row.0)
  prove every left in plan.left { rows.has((left.line_number, left_row(left))) }
  rows.map(((number, row)) => numbered(number, row))
}

fn numbered(number: Int, row: Str) -> Text { "{number} {row}" }
fn indented(line: Str) -> Text { "  {line}" }

fn left_row(left: Left) -> Text {
  "{if left.reason.is_skip { "skipped" } else { "left" }} ({left.reason.label}): {left.line}"
}
