// What becomes of a save that's in doubt, which may have arrived, or may still.
// 1. Whenever its page is read, the page's history settles the doubt if it can.
// 2. If the save mustn't take effect any more, it's canceled when the page's turn comes. No other
//    edits are sent until that has worked.
// 3. Otherwise it's sent again just as it was, and then whatever it left is done.
part of campaign

// One that's in this run's direction.
fn Run.save_in_doubt(self, name: Str) -> Attempt? { @record.attempt(name, @direction(), :in_doubt) }

// ## 1. Settling it

fn Run.settle(edit self, name: Str, current: Page) {
  if saving.settled(@wiki, @record, name, current) is some(entry) { @write_entry(entry) }
}

// ## 2. Canceling it

fn Run.has_unwanted_save(self, name: Str) -> Bool {
  entry = @record.entries.get(name) else return false
  attempt = entry.latest()
  if attempt.fate is not :in_doubt { return false }
  is_too_late = entry.direction() != @direction()
  is_page_made_again = @pages.get(name) != attempt.base
  is_too_late or is_page_made_again or @direction() is :rename and @changes_too_much(name, attempt)
}

// Whether a rename's attempt has an edit that wouldn't be made now, as an earlier release's may.
fn Run.changes_too_much(self, name: Str, attempt: Attempt) -> Bool {
  outline = markup.parse(attempt.base.text)
  wanted = Set.of(@rename.plan(name, attempt.base.text, @headings).edits)

  // Whether a link changes depended on what was then known of its heading.
  attempt.plan.edits.any(each => {
    outline.span_at(each.at)?.kind is not some(:prose)
      or outline.link_at(each.at) is none and not wanted.has(each)
  })
}

// Returns the wiki's refusal, if there's one. That only matters if there are edits to send.
fn Run.cancel_unwanted_save(edit self, name: Str) -> Trouble? {
  for _ in 0..max_tries {
    if not @pages.has(name) or not @has_unwanted_save(name) { return none }
    if @cancel_in_doubt(name) is some(refusal) { return refusal }
  }

  fail saved_first_too_often()
}

// Nothing else can be sent while that save may still arrive in its place.
fn Run.check_no_unwanted_save(self, name: Str, refusal: Trouble?) {
  if @has_unwanted_save(name) {
    fail refusal else Trouble.unavailable("a save of it is still in doubt")
  }
}

// ## 3. Sending it again

// An attempt that's in doubt may yet take effect, so it's sent again just as it was recorded.
fn Run.next_attempt(self, name: Str, page: Page, headings: Headings) -> Attempt {
  claim if @record.attempt(name, @direction(), :in_doubt) is none {
    result.base == page and result.plan == @plan(name, page.text, headings)
  }

  claim if not result.plan.edits.is_empty()
      and (@direction() is :rename or @record.attempt(name, :rename, :in_doubt) is none) {
    @record.may_try(name, result)
  }

  @save_in_doubt(name) else Attempt { base: page, plan: @plan(name, page.text, headings) }
}

// An attempt that was in doubt was planned by an earlier run, so it may leave something that can be
// done now. Then this prints the first save, and returns what became of a second.
fn Run.change_after_doubt(edit self, name: Str) -> Outcome {
  outcome = @change(name)
  :planned(text, plan) = outcome else return outcome
  page = @pages.get(name) else return outcome
  @learn_headings(name, page)
  if @plan(name, page.text, @headings).edits.is_empty() { return outcome }

  // The next plan lists again whatever still needs a person.
  left = plan.left.filter(each => not each.reason.needs_person)
  @tally.print_page(name, :planned(text, Plan { ..plan, left }))
  @change(name)
}
