// The three kinds of plan: for a first rename, a later one, and an undo. Nothing here calls the
// wiki or changes the record.
part of campaign

// What's still to be done to the page, after the saves that the record has.
fn Run.plan(self, name: Str, text: Str, headings: Headings) -> Plan {
  spec renamed = @record.saves(name, :rename)
  spec undone = @record.saves(name, :undo)

  // Once a page has been saved, any more edits are planned from the trail of all its saves.
  claim if @direction() is :rename and not renamed.is_empty() and not result.edits.is_empty() {
    result.edits == @rename.plan_links(name, trail_of(renamed, []), text, headings).edits
  }

  claim if @direction() is :undo and not result.edits.is_empty() {
    result == undo.plan(name, trail_of(renamed, undone), text, headings)
  }

  renames = @record.saves(name, :rename)
  if @direction() is :undo {
    return plan_undo(name, renames, @record.saves(name, :undo), text, headings)
  }

  if renames.is_empty() { return @rename.plan(name, text, headings) }
  @plan_later_rename(name, renames, text, headings)
}

// On a page that it has saved, a rename only goes back for links. It also lists again whatever
// its first save left for a person.
fn Run.plan_later_rename(self, name: Str, renames: [Attempt], text: Str, known: Headings) -> Plan {
  first = renames[0]
  var plan = Plan {}
  if @may_have_left_link(name, first) {
    plan = @rename.plan_links(name, trail_of(renames, []), text, known)
  }

  for each in first.plan.unresolved() { plan.left.push_unique(each) }
  plan
}

// A quick test, so that most saved pages needn't be planned again. A link that the save left is on
// a line that it listed, or else in a kept part, where nothing is listed.
fn Run.may_have_left_link(self, name: Str, save: Attempt) -> Bool {
  save.plan.left.any(each => markup.may_have_link(each.line))
    or markup.may_have_link(save.base.text) and @rename.exceptions.names(name)
}

// If the page's last undo skipped nothing, there's nothing more to take back.
fn plan_undo(name: Str, renames: [Attempt], undos: [Attempt], text: Str, known: Headings) -> Plan {
  if renames.is_empty() or undos.last() is some(last) and last.plan.left.is_empty() {
    return Plan {}
  }

  undo.plan(name, trail_of(renames, undos), text, known)
}

// With the history gone, a rename that's in doubt has to be taken to have arrived.
fn Run.plan_for_missing(self, name: Str) -> Plan {
  if @direction() is :rename { return @plan(name, "", @headings) }
  var renames = @record.saves(name, :rename)
  if @record.attempt(name, :rename, :in_doubt) is some(attempt) { renames.push(attempt) }
  plan_undo(name, renames, @record.saves(name, :undo), "", @headings)
}

// ## What the plans do to headings

// A heading that can be linked to has no link in it, so its fate can be planned before any other
// page's is known.
fn Run.learn_headings(edit self, name: Str, page: Page) {
  @learn_saves(name, @next_attempt(name, page, Headings()))
}

// Works out what the page's saves so far, and then the next, do to its headings.
fn Run.learn_saves(edit self, name: Str, next: Attempt) {
  var saves = @record.saves(name, @direction())
  if saves.is_empty() or not next.plan.edits.is_empty() { saves.push(next) }
  exact = @exact_changes(name, next.base.text)
  @headings.forget(name)
  for save in saves {
    @headings.learn(name, save.base.text, save.plan.edits, exact)
  }

  if @save_count(name) > 0 {
    @headings.catch_up(name, edits.apply_to_text(next.base.text, next.plan.edits))
  }
}

fn Run.exact_changes(self, name: Str, text: Str) -> Set<Change> {
  if @direction() is :rename { return Set() }
  renames = @record.saves(name, :rename)
  Set.of(
    undo.exact_changes(if renames.is_empty() { Trail(text, []) } else { trail_of(renames, []) })
  )
}
