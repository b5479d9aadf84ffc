// Saves a page so that the record always knows of it, and finds out what became of a save.
//
// The wiki accepts a save only on top of the revision that it was made for. So an attempt can be
// sent any number of times and takes effect at most once, as the revision right after its base.
import ./edits
import ./record { Attempt, Campaign, Direction, Entry, Fate, Record }
import ./wiki { Page, Saving, Trouble, Wiki }

// Records the attempt, sends it, and records what became of it. It stays in doubt if it isn't
// confirmed and any copy of it may have been accepted, as after a conflict or a failure.
pub fn send(wiki: Wiki, edit record: Record, name: Str, attempt: Attempt) -> Saving {
  proved require record.may_try(name, attempt)

  // The wiki is sent the base's text with just the attempt's edits, to go on top of that base.
  claim before Wiki.save(_, page, base, text, sent_comment) {
    page == name
      and sent_comment == comment(
        old record.campaign,
        old record.campaign.direction,
        (old record).save_count(name, old record.campaign.direction) + 1,
      )
      and base == attempt.base
      and text.bytes == edits.edited(attempt.base.text, attempt.plan.edits)
  }

  // By then the record has the attempt.
  claim before Wiki.save(_, _, _, _, _) {
    any Record.save(_, entry) returned _ { entry.page == name and entry.latest() == attempt }
  }

  // It's recorded as saved just if the wiki confirmed it.
  claim if succeeds {
    (result is :confirmed) == (Wiki.save returned :confirmed)
      and (result is :confirmed)
        == (record.attempt(name, record.campaign.direction, :saved) is not none)
  }

  is_repeat = record.attempt(name, record.campaign.direction, :in_doubt) is not none
  entry = record.entry_with(name, attempt)
  record.save(entry)
  summary = comment(record.campaign, entry.direction(), entry.save_number())
  saving = wiki.save(name, attempt.base, attempt.result().text, summary)
  match saving {
    :confirmed => record.save(entry.with_fate(:saved))
    // A copy that was sent earlier may still arrive.
    :withheld => if not is_repeat { record.save(entry.with_fate(:lost)) }
    :conflict => {}
  }

  saving
}

// Saves a page unchanged, so that an attempt on this revision that's still on its way can't take
// effect. If the wiki refuses that, it would refuse the attempt too, and this returns why.
pub fn cancel(wiki: Wiki, campaign: Campaign, of: Direction, name: Str, page: Page) -> Trouble? {
  // The wiki is sent the page's own text, to go on top of its own revision.
  claim before Wiki.save(_, saved_name, base, text, _) {
    saved_name == name and base == page and text == page.text
  }

  // Its comment can't be taken for the rename's or the undo's, so `fate` finds the attempt lost.
  claim before Wiki.save(_, _, _, _, sent_comment) {
    every direction: Direction {
      every number: Int { sent_comment != comment(campaign, direction, number) }
    }
  }

  claim Wiki.save.calls.size == 1
  claim if succeeds { Wiki.save never failed :unavailable(_) | :limited }

  summary = "Cancel an unconfirmed {of.name} ({campaign.id})"
  _ = wiki.save(name, page, page.text, summary) catch :refused(why) { return Trouble.refused(why) }

  none
}

// Given the page as it is now, returns its entry with the doubt resolved, if there was one and it
// can be.
pub fn settled(wiki: Wiki, record: Record, name: Str, current: Page) -> Entry? {
  claim if succeeds and result is some(resolved) {
    resolved.page == name and record.accepts(resolved)
  }

  // A doubt ends only when the history shows whose save came right after the attempt's base, or
  // when that base went with a deleted page, as the page of this name has fewer revisions.
  claim if succeeds and result is some(resolved) {
    resolved.latest().fate is :lost and current.revision < resolved.latest().base.revision
      or any Wiki.comment_of(_, page, revision) returned some(found) {
        page == name
          and revision == resolved.latest().base.revision + 1
          and (resolved.latest().fate is :saved)
            == (found == comment(record.campaign, resolved.direction(), resolved.save_number()))
      }
  }

  entry = try record.entries.get(name)
  attempt = entry.latest()
  if attempt.fate is not :in_doubt or current.revision == attempt.base.revision { return none }
  if current.revision < attempt.base.revision { return entry.with_fate(:lost) }
  our_comment = comment(record.campaign, entry.direction(), entry.save_number())
  entry.with_fate(fate(wiki, name, attempt, our_comment))
}

// The comment decides and not the text, since a colleague may have made the very same change.
fn fate(wiki: Wiki, name: Str, attempt: Attempt, our_comment: Str) -> Fate {
  found = wiki.comment_of(name, attempt.base.revision + 1)
    else fail Trouble.unavailable("the page's history doesn't show whether it was saved")
  if found == our_comment { :saved } else { :lost }
}

// Each of a page's saves has its own, so that one can't be taken for another.
fn comment(campaign: Campaign, direction: Direction, save_number: Int) -> Text {
  verb = match direction {
    :rename => "Rename"
    :undo => "Undo renaming"
  }

  part = if save_number == 1 { "" } else { ", part {save_number}" }
  "{verb} {campaign.old_term} to {campaign.new_term}{part} ({campaign.id})"
}
