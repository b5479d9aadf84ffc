// Saves a page so that the record always knows of it, and finds out what became of a save.
//
// The wiki accepts a save only on top of the revision that it was made for. So an attempt can be
// sent any number of times and takes effect at most once, as the revision right after its base.
import ./record { Attempt, Entry, Fate, Record }
import ./wiki { Page, Trouble, Wiki }

// Returns false if the page has moved on or is gone. Then, as after a failure, the attempt stays in
// doubt, because an earlier copy of it may have been accepted.
pub fn send(wiki: Wiki, edit record: Record, name: Str, attempt: Attempt) -> Bool {
  record.save(Entry { page: name, rename: attempt })
  text = attempt.result().text
  if not wiki.save(name, attempt.base.revision, text, comment(record)) { return false }
  record.save(Entry { page: name, rename: Attempt { ..attempt, fate: :saved } })
  true
}

// Given the page as it is now, returns its entry with the doubt resolved, if there was one and it
// can be.
pub fn settled(wiki: Wiki, record: Record, name: Str, current: Page) -> Entry? {
  entry = try record.entries.get(name)
  attempt = entry.rename
  if attempt.fate is not :in_doubt or current == attempt.base { return none }
  Entry { ..entry, rename: Attempt { ..attempt, fate: fate(wiki, name, attempt, comment(record)) } }
}

// The comment decides and not the text, since a colleague may have made the very same change.
fn fate(wiki: Wiki, name: Str, attempt: Attempt, our_comment: Str) -> Fate {
  found = wiki.comment_of(name, attempt.base.revision + 1)
    else fail Trouble.unavailable("the page's history doesn't show whether it was saved")
  if found == our_comment { :saved } else { :lost }
}

fn comment(record: Record) -> Text {
  campaign = record.campaign
  "Rename {campaign.old_term} to {campaign.new_term} ({campaign.id})"
}
