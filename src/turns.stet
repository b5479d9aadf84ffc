// One page's turn: it's planned, saved, and planned again if a colleague saves first.
part of campaign

// A page that others save first this many times is left for the next run.
const max_tries = 20

fn saved_first_too_often() -> Trouble { :unavailable("others saved it first {max_tries} times") }

// Gives the page its turn, and prints what became of it.
fn Run.take_turn(edit self, name: Str) {
  claim if old @is_preview { Wiki.save never called and io.save never called }

  outcome = if @save_in_doubt(name) is none { @change(name) } else { @change_after_doubt(name) }
  @tally.print_page(name, outcome)
}

// Saves the page once, if there's anything to do.
fn Run.change(edit self, name: Str) -> Outcome {
  // What's sent is what was planned for this page.
  claim before Run.send(_, sent_name, sent) {
    sent_name == name
      and any Run.next_attempt(_, planned_name, _, _) returned planned {
        planned_name == name and planned == sent
      }
  }

  var refusal = @cancel_unwanted_save(name)
  save_count = @save_count(name)
  for tries in 0..max_tries {
    attempt = match @next_step(name, is_retry: tries > 0) {
      :save(wanted) => wanted
      :report(outcome) => return outcome
    }

    @check_no_unwanted_save(name, refusal)
    if @send(name, attempt) is :confirmed {
      @note_saved(name, attempt)
      return outcome_of(attempt)
    }

    @read_after_conflict(name, tries)
    refusal = @cancel_unwanted_save(name)

    // The save that got there first may have been a copy of this one.
    if @save_count(name) > save_count { return outcome_of(attempt) }
  }

  fail saved_first_too_often()
}

type Step = save(Attempt) | report(Outcome)

// Plans the page as it was last read. Fails if it has to wait for a page that it links to.
fn Run.next_step(edit self, name: Str, is_retry: Bool) -> Step {
  page = @pages.get(name) else return :report(@nothing_to_save(name, "", @plan_for_missing(name)))

  // A page that's been saved only waits for others if it has more to do.
  if @save_count(name) > 0 {
    plan = @next_attempt(name, page, @headings).plan
    if plan.edits.is_empty() { return :report(@nothing_to_save(name, page.text, plan)) }
  }

  @check_targets(name, is_retry)
  attempt = @next_attempt(name, page, @headings)
  if not attempt.plan.edits.is_empty() { return :save(attempt) }
  :report(@nothing_to_save(name, attempt.base.text, attempt.plan))
}

fn Run.nothing_to_save(self, name: Str, text: Str, plan: Plan) -> Outcome {
  if @save_count(name) > 0 { :done_earlier(plan.unresolved()) } else { :planned(text, plan) }
}

fn outcome_of(saved: Attempt) -> Outcome { :planned(saved.base.text, saved.plan) }

fn Run.note_saved(edit self, name: Str, attempt: Attempt) {
  @pages[name] = attempt.result()
  @is_limited = false
}

// The pause keeps this run from staying in step with another program that edits the page.
fn Run.read_after_conflict(edit self, name: Str, earlier_tries: Int) {
  _ = tasks.sleep(1ms * Random.below(1 + 50 * earlier_tries))
  @read(name)
}

// ## The pages that a page links to

fn Run.targets(self, name: Str) -> List<Text> {
  if @pages.get(name) is some(page) { links.targets(@rename, name, page.text) } else { [] }
}

// A rename only goes back for links, so a page that it has saved needn't come before any other.
// That page is then in no circle, and its links never change ahead of their headings.
fn Run.unsettled_targets(self, name: Str) -> List<Text> {
  @targets(name).filter(target => @direction() is :undo or @save_count(target) == 0)
}

// Fails if the page has to wait, because what becomes of a heading that it links to isn't known.
// A colleague's new link may be to a new heading, so a retry rereads targets that are still to be
// done.
fn Run.check_targets(edit self, name: Str, is_retry: Bool) {
  claim @record.campaign == old @record.campaign
  claim @record.entries.get(name) == (old @record.entries).get(name)

  for target in @targets(name) {
    match @given_up.get(target) {
      some(:unavailable(_) | :limited) =>
        fail Trouble.unavailable("it links to {target}, which is unfinished")
      some(:refused(_)) => {}
      none => if is_retry and @waiting.has(target) {
        @read(target) catch Trouble(trouble) {
          fail Trouble.unavailable("it links to {target}: {trouble.message()}")
        }
      }
    }
  }
}
