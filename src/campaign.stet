// One run over the whole wiki: it reads every page, and then goes through them one at a time.
part planning, writes

import io
import tasks
import ./edits
import ./headings { Change, Headings }
import ./links
import ./markup
import ./plans { Plan }
import ./record { Attempt, Direction, Entry, Record, trail_of }
import ./rename { Rename }
import ./report { Outcome, Tally }
import ./saving
import ./trails { Trail }
import ./undo
import ./wiki { Page, Saving, Trouble, Wiki }

// A page that others save first this many times is left for the next run.
const max_tries = 20

type Run {
  wiki: Wiki,
  record: Record,
  rename: Rename,
  // Only writes.stet acts on this.
  is_preview: Bool,
  // How many times earlier runs in this direction had saved each page, if they had.
  earlier_saves: Map<Text, Size> = Map(),
  // The latest that's known of each page. In a preview, it's what the page would become.
  pages: Map<Text, Page> = Map(),
  headings: Headings = Headings(),
  // The pages whose turn hasn't come yet.
  waiting: Set<Text> = Set(),
  given_up: Map<Text, Trouble> = Map(),
  // Whether a rate limit has held up a page for good, and no other has been read or saved since.
  is_limited: Bool = false,
  tally: Tally = Tally {},
}

// Fails if the wiki can't be reached or the record can't be written. Trouble with one page is only
// reported.
pub fn run(wiki: Wiki, take record: Record, rename: Rename, is_preview: Bool) -> Tally {
  claim if is_preview { Wiki.save never called and io.save never called }

  var run = Run { wiki, record, rename, is_preview }
  for name in run.record.entries.keys() {
    if run.save_count(name) > 0 { run.earlier_saves[name] = run.save_count(name) }
  }

  var names = Set.of(wiki.names())
  names.extend(run.record.entries.keys())  // An undo reports pages that have been deleted.
  run.write_campaign()
  for name in names {
    run.read(name) catch Trouble(trouble) {
      run.give_up(name, trouble)
      continue
    }

    run.waiting.add(name)
    run.is_limited = false
  }

  if run.direction() is :rename { run.note_older_links() }
  targets = Map.of(run.waiting.keys(), name => (name, run.unsettled_targets(name)))
  for name in links.targets_first(targets) {
    _ = run.waiting.swap_remove(name)
    run.finish(name) catch Trouble(trouble) { run.give_up(name, trouble) }
  }

  for link in run.broken_links() { run.tally.print_broken_link(link) }
  if run.direction() is :rename and run.record.campaign.owes_kept_lines { run.print_kept() }
  run.tally
}

// Once a save has passed a heading's name on to a kept heading, a link of that name may mean
// either. So the record first notes the links that there are, for a later run to finish.
fn Run.note_older_links(edit self) {
  unsaved = Set.of(@waiting.keys().filter(name => @pages.has(name) and @save_count(name) == 0))
  var passed_on = Set<(Text, Text)>()
  for name in unsaved {
    for heading in @headings.passed_on(name) { passed_on.add((name, heading)) }
  }

  noted = @record.campaign.older_links.filter(each => not unsaved.has(each.target))
    + links.counted(@pages, passed_on)
  @headings.learn_older(noted)
  if noted == @record.campaign.older_links { return }
  @record.note_older_links(noted)
  @write_campaign()
}

// Each page counts as it was last read, before the campaign changed it.
fn Run.print_kept(edit self) {
  var totals = List.filled(@rename.exceptions.lines.size, 0)
  for name, page in @pages {
    saves = @record.saves(name, :rename)
    base = if saves.is_empty() { page } else { saves[0].base }
    for exception, count in @rename.count_kept(name, base.text) { totals[exception] += count }
  }

  for exception, line in @rename.exceptions.lines { @tally.print_kept(line, totals[exception]) }
  @note_kept_lines_printed()
}

fn Run.broken_links(self) -> List<links.BrokenLink> {
  links.broken(
    @rename,
    @pages,
    @headings,
    @earlier_saves,
    name => @record.saves(name, @direction()),
  )
}

// Fetches a page, and resolves any doubt about an earlier save of it that can be.
fn Run.read(edit self, name: Str) {
  claim if succeeds {
    any Wiki.read(_, asked) returned found { asked == name and @pages.get(name) == found }
  }

  claim @record.campaign == old @record.campaign
  claim every other: Text {
    other == name or @record.entries.get(other) == (old @record.entries).get(other)
  }

  page = @wiki.read(name) else {
    _ = @pages.swap_remove(name)
    return @headings.forget(name)
  }

  if saving.settled(@wiki, @record, name, page) is some(entry) { @write_entry(entry) }
  @learn_headings(name, page)
  @pages[name] = page
}

fn Run.direction(self) -> Direction { @record.campaign.direction }

fn Run.save_count(self, name: Str) -> Size { @record.save_count(name, @direction()) }

// Gives the page its turn, and prints what became of it. An attempt that was in doubt was planned
// by an earlier run, so it may leave something that can be done now.
fn Run.finish(edit self, name: Str) {
  claim if old @is_preview { Wiki.save never called and io.save never called }

  was_in_doubt = @record.attempt(name, @direction(), :in_doubt) is not none
  var outcome = @change(name)
  if was_in_doubt and @pages.has(name) and outcome is :planned(text, plan) {
    @learn_headings(name, @pages[name])
    if not @plan(name, @pages[name].text, @headings).edits.is_empty() {
      // The next plan lists again whatever still needs a person.
      left = plan.left.filter(each => not each.reason.needs_person)
      @tally.print_page(name, :planned(text, Plan { ..plan, left }))
      outcome = @change(name)
    }
  }

  @tally.print_page(name, outcome)
}

// Saves the page once, if there's anything to do.
fn Run.change(edit self, name: Str) -> Outcome {
  // What's sent is what was planned for this page.
  claim before Run.send(_, sent_name, sent) {
    sent_name == name
      and any Run.next_attempt(_, planned_name, _, _) returned planned {
        planned_name == name and planned == sent
      }
  }

  var refusal = @cancel_unwanted_save(name)
  save_count = @save_count(name)
  for tries in 0..max_tries {
    page = @pages.get(name) else {
      plan = @plan_for_missing(name)
      return if save_count > 0 { :done_earlier(plan.unresolved()) } else { :planned("", plan) }
    }

    // A page that's been saved only waits for others if it has more to do.
    if save_count > 0 {
      plan = @next_attempt(name, page, @headings).plan
      if plan.edits.is_empty() { return :done_earlier(plan.unresolved()) }
    }

    @check_targets(name, is_retry: tries > 0)
    attempt = @next_attempt(name, page, @headings)
    outcome: Outcome = :planned(attempt.base.text, attempt.plan)
    if attempt.plan.edits.is_empty() {
      return if save_count > 0 { :done_earlier(attempt.plan.unresolved()) } else { outcome }
    }

    // Nothing else can be sent while that save may still arrive in its place.
    if @has_unwanted_save(name) {
      fail refusal else Trouble.unavailable("a save of it is still in doubt")
    }

    if @send(name, attempt) is :confirmed {
      @pages[name] = attempt.result()
      @is_limited = false
      return outcome
    }

    // The pause keeps this run from staying in step with another program that edits the page.
    _ = tasks.sleep(1ms * Random.below(1 + 50 * tries))
    @read(name)
    refusal = @cancel_unwanted_save(name)
    if @save_count(name) > save_count { return outcome }
  }

  fail Trouble.unavailable("others saved it first {max_tries} times")
}

// Whether a save is in doubt that mustn't take effect. Its page may have been made again since. If
// it's a rename, it may be too late for it, or an earlier release may have planned it, that changed
// more than this one would.
fn Run.has_unwanted_save(self, name: Str) -> Bool {
  entry = @record.entries.get(name) else return false
  attempt = entry.latest()
  if attempt.fate is not :in_doubt { return false }
  if entry.direction() != @direction() or @pages.get(name) != attempt.base { return true }
  if @direction() is :undo { return false }
  outline = markup.parse(attempt.base.text)
  wanted = Set.of(@rename.plan(name, attempt.base.text, @headings).edits)

  // Whether a link changes depended on what was then known of its heading.
  attempt.plan.edits.any(each => {
    outline.span_at(each.at)?.kind is not some(:prose)
      or outline.link_at(each.at) is none and not wanted.has(each)
  })
}

// Returns the wiki's refusal, if there's one.
fn Run.cancel_unwanted_save(edit self, name: Str) -> Trouble? {
  for _ in 0..max_tries {
    if not @pages.has(name) or not @has_unwanted_save(name) { return none }
    if @cancel_in_doubt(name) is some(refusal) { return refusal }
  }

  fail Trouble.unavailable("others saved it first {max_tries} times")
}

fn Run.targets(self, name: Str) -> List<Text> {
  if @pages.get(name) is some(page) { links.targets(@rename, name, page.text) } else { [] }
}

// A rename only goes back for links, so a page that it has saved needn't come before any other.
// That page is then in no circle, and its links never change ahead of their headings.
fn Run.unsettled_targets(self, name: Str) -> List<Text> {
  @targets(name).filter(target => @direction() is :undo or @save_count(target) == 0)
}

// Fails if the page has to wait, because what becomes of a heading that it links to isn't known.
// A colleague's new link may be to a new heading, so a retry rereads targets that are still to be
// done.
fn Run.check_targets(edit self, name: Str, is_retry: Bool) {
  claim @record.campaign == old @record.campaign
  claim @record.entries.get(name) == (old @record.entries).get(name)

  for target in @targets(name) {
    match @given_up.get(target) {
      some(:unavailable(_) | :limited) =>
        fail Trouble.unavailable("it links to {target}, which is unfinished")
      some(:refused(_)) => {}
      none => if is_retry and @waiting.has(target) {
        @read(target) catch Trouble(trouble) {
          fail Trouble.unavailable("it links to {target}: {trouble.message()}")
        }
      }
    }
  }
}

// An attempt that's in doubt may yet take effect, so it's sent again just as it was recorded.
fn Run.next_attempt(self, name: Str, page: Page, headings: Headings) -> Attempt {
  claim if @record.attempt(name, @direction(), :in_doubt) is none {
    result.base == page and result.plan == @plan(name, page.text, headings)
  }

  claim if not result.plan.edits.is_empty()
      and (@direction() is :rename or @record.attempt(name, :rename, :in_doubt) is none) {
    @record.may_try(name, result)
  }

  @record.attempt(name, @direction(), :in_doubt)
    else Attempt { base: page, plan: @plan(name, page.text, headings) }
}

// Fails if the whole wiki is down or rate-limited, so that the run doesn't wait for each page in
// turn.
fn Run.give_up(edit self, name: Str, trouble: Trouble) {
  @given_up[name] = trouble
  @assume_unchanged(name)
  match trouble {
    :refused(why) => @tally.print_page(name, :refused(why))
    :unavailable(why) => {
      @tally.print_page(name, :unfinished(why))
      if not @wiki.is_up() { fail trouble }
    }
    :limited => {
      @tally.print_page(name, :unfinished(trouble.message()))
      if replace(edit @is_limited, true) { fail trouble }
    }
  }
}

// Takes the page to stay as it was last seen, by this run or else by an earlier one.
fn Run.assume_unchanged(edit self, name: Str) {
  if not @pages.has(name) {
    @pages[name] = (@record.entries.get(name) else return).last_seen()
  }

  if @save_count(name) == 0 {
    @headings.forget(name)
    @headings.learn(name, @pages[name].text, [])
  } else {
    @learn_saves(name, Attempt { base: @pages[name], plan: Plan {} })
  }
}
