// One run over the whole wiki: it reads every page, and then goes through them one at a time.
import tasks
import ./headings { Change, Headings }
import ./links
import ./plans { Plan }
import ./record { Attempt, Direction, Record }
import ./rename { Rename }
import ./report { Outcome, Tally }
import ./saving
import ./trails { Trail }
import ./undo
import ./wiki { Page, Trouble, Wiki }

// A page that others save first this many times is left for the next run.
const max_tries = 20

type Run {
  wiki: Wiki,
  record: Record,
  rename: Rename,
  // The latest that's known of each page. In a preview, it's what the page would become.
  pages: Map<Text, Page> = Map(),
  headings: Headings = Headings(),
  // The pages whose turn hasn't come yet.
  waiting: Set<Text> = Set(),
  given_up: Map<Text, Trouble> = Map(),
  tally: Tally = Tally {},
}

// Fails if the wiki can't be reached or the record can't be written. Trouble with one page is only
// reported.
pub fn run(wiki: Wiki, take record: Record, rename: Rename, is_preview: Bool) -> Tally {
  var run = Run { wiki, record, rename }
  var names = Set.of(wiki.names())
  names.extend(run.record.entries.keys())  // An undo reports pages that have been deleted.
  if not is_preview { run.record.save_campaign() }
  for name in names {
    run.read(name, is_preview) catch Trouble(trouble) {
      run.give_up(name, trouble)
      continue
    }

    run.waiting.add(name)
  }

  targets = Map.of(run.waiting.keys(), name => (name, run.targets(name)))
  for name in links.targets_first(targets) {
    _ = run.waiting.swap_remove(name)
    outcome = run.change(name, is_preview) catch Trouble(trouble) {
      run.give_up(name, trouble)
      continue
    }

    run.tally.print_page(name, outcome)
  }

  for link in run.broken_links() { run.tally.print_broken_link(link) }
  run.tally
}

fn Run.broken_links(self) -> List<links.BrokenLink> {
  links.broken(@rename, @pages, @headings, name => @record.attempt(name, @direction(), :saved))
}

// Fetches a page, and resolves any doubt about an earlier save of it that can be.
fn Run.read(edit self, name: Str, is_preview: Bool) {
  claim if succeeds {
    any Wiki.read(_, asked) returned found { asked == name and @pages.get(name) == found }
  }

  claim @record.campaign == old @record.campaign
  claim every other: Text {
    other == name or @record.entries.get(other) == (old @record.entries).get(other)
  }

  page = @wiki.read(name) else {
    _ = @pages.swap_remove(name)
    return @headings.forget(name)
  }

  if saving.settled(@wiki, @record, name, page) is some(entry) {
    if is_preview { @record.remember(entry) } else { @record.save(entry) }
  }

  @learn_headings(name, page)
  @pages[name] = page
}

fn Run.direction(self) -> Direction { @record.campaign.direction }

// A heading that can be linked to has no link in it, so its fate can be planned before any other
// page's is known.
fn Run.learn_headings(edit self, name: Str, page: Page) {
  done = @record.attempt(name, @direction(), :saved)
  attempt = done else @next_attempt(name, page, Headings())
  @headings.learn(name, attempt.base.text, attempt.plan.edits, @exact_changes(name, page))
  if done is not none { @headings.catch_up(name, page.text) }
}

fn Run.exact_changes(self, name: Str, page: Page) -> Set<Change> {
  if @direction() is :rename { return Set() }
  renamed =
    @record.attempt(name, :rename, :saved) else return undo.exact_changes(Trail(page.text, []))
  undo.exact_changes(Trail(renamed.base.text, renamed.plan.edits))
}

fn Run.plan(self, name: Str, text: Str, headings: Headings) -> Plan {
  if @direction() is :rename { return @rename.plan(name, text, headings) }
  renamed = @record.attempt(name, :rename, :saved) else return Plan {}
  undo.plan(name, Trail(renamed.base.text, renamed.plan.edits), text, headings)
}

// With the history gone, a rename that's in doubt has to be taken to have arrived.
fn Run.plan_for_missing(self, name: Str) -> Plan {
  if @direction() is :rename { return Plan {} }
  renamed = @record.entries.get(name)?.rename else return Plan {}
  if renamed.fate is :lost { return Plan {} }
  undo.plan(name, Trail(renamed.base.text, renamed.plan.edits), "", @headings)
}

fn Run.change(edit self, name: Str, is_preview: Bool) -> Outcome {
  // What's sent is what was planned for this page.
  claim before Run.send(_, sent_name, sent) {
    sent_name == name
      and any Run.next_attempt(_, planned_name, _, _) returned planned {
        planned_name == name and planned == sent
      }
  }

  if @direction() is :undo and not is_preview { @cancel_rename_in_doubt(name) }
  if @record.attempt(name, @direction(), :saved) is some(done) {
    return :done_earlier(done.plan.unresolved())
  }

  for tries in 0..max_tries {
    invariant @record.attempt(name, @direction(), :saved) is none

    page = @pages.get(name) else return :planned("", @plan_for_missing(name))
    @check_targets(name, is_preview, is_retry: tries > 0)
    attempt = @next_attempt(name, page, @headings)
    outcome: Outcome = :planned(attempt.base.text, attempt.plan)
    if attempt.plan.edits.is_empty() { return outcome }
    if is_preview or @send(name, attempt) {
      if is_preview {
        @record.remember(@record.entry_with(name, attempt).with_fate(:saved))
      }

      @pages[name] = attempt.result()
      return outcome
    }

    // The pause keeps this run from staying in step with another program that edits the page.
    _ = tasks.sleep(1ms * Random.below(1 + 50 * tries))
    @read(name, is_preview)
    if @record.attempt(name, @direction(), :saved) is not none { return outcome }
  }

  fail Trouble.unavailable("others saved it first {max_tries} times")
}

// Returns false if the page has moved on or is gone.
fn Run.send(edit self, name: Str, attempt: Attempt) -> Bool {
  proved require @record.may_try(name, attempt)
  claim before saving.send(_, _, sent_name, sent) { sent_name == name and sent == attempt }

  saving.send(@wiki, edit @record, name, attempt) catch Trouble(:refused(why)) {
    // What was refused may only be the repeat of a save that arrived.
    @read(name, is_preview: false)
    if @record.attempt(name, @direction(), :saved) is none { fail Trouble.refused(why) }
    true
  }
}

// Otherwise the rename could take effect after the undo had found nothing to do.
fn Run.cancel_rename_in_doubt(edit self, name: Str) {
  claim before saving.cancel(_, _, saved_name, saved_page) {
    saved_name == name
      and (old @pages).get(name) == saved_page
      and (old @record).attempt(name, :rename, :in_doubt) is not none
  }

  page = @pages.get(name) else return
  if @record.attempt(name, :rename, :in_doubt) is none { return }
  saving.cancel(@wiki, @record.campaign, name, page)
  @read(name, is_preview: false)
}

fn Run.targets(self, name: Str) -> List<Text> {
  if @pages.get(name) is some(page) { links.targets(@rename, name, page.text) } else { [] }
}

// Fails if the page has to wait, because what becomes of a heading that it links to isn't known.
// A colleague's new link may be to a new heading, so a retry rereads targets that are still to be
// done.
fn Run.check_targets(edit self, name: Str, is_preview: Bool, is_retry: Bool) {
  claim @record.campaign == old @record.campaign
  claim @record.entries.get(name) == (old @record.entries).get(name)

  for target in @targets(name) {
    match @given_up.get(target) {
      some(:unavailable(_)) => fail Trouble.unavailable("it links to {target}, which is unfinished")
      some(:refused(_)) => {}
      none => if is_retry and @waiting.has(target) {
        @read(target, is_preview) catch Trouble(trouble) {
          fail Trouble.unavailable("it links to {target}: {trouble.message()}")
        }
      }
    }
  }
}

// An attempt that's in doubt may yet take effect, so it's sent again just as it was recorded.
fn Run.next_attempt(self, name: Str, page: Page, headings: Headings) -> Attempt {
  claim if @record.attempt(name, @direction(), :in_doubt) is none {
    result.base == page and result.plan == @plan(name, page.text, headings)
  }

  claim if @record.attempt(name, @direction(), :saved) is none
      and not result.plan.edits.is_empty() {
    @record.may_try(name, result)
  }

  @record.attempt(name, @direction(), :in_doubt)
    else Attempt { base: page, plan: @plan(name, page.text, headings) }
}

// Fails if the whole wiki is down, so that the run doesn't wait for each page in turn.
fn Run.give_up(edit self, name: Str, trouble: Trouble) {
  @given_up[name] = trouble
  @assume_unchanged(name)
  match trouble {
    :refused(why) => @tally.print_page(name, :refused(why))
    :unavailable(why) => {
      @tally.print_page(name, :unfinished(why))
      if not @wiki.is_up() { fail trouble }
    }
  }
}

// Takes the page to stay as it was last seen, by this run or else by an earlier one.
fn Run.assume_unchanged(edit self, name: Str) {
  if not @pages.has(name) {
    @pages[name] = (@record.entries.get(name) else return).last_seen()
  }

  if @record.attempt(name, @direction(), :saved) is none {
    @headings.learn(name, @pages[name].text, [])
  } else {
    @learn_headings(name, @pages[name])
  }
}
