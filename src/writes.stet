// All that a run writes to the wiki or to the record. A preview writes nothing. It only remembers
// what it would have done, so that the rest of the run goes on just as a real one would.
part of campaign

fn Run.write_campaign(self) {
  if not @is_preview { @record.save_campaign() }
}

fn Run.write_entry(edit self, entry: Entry) {
  proved require @record.accepts(entry)

  if @is_preview { @record.remember(entry) } else { @record.save(entry) }
}

fn Run.note_kept_lines_printed(edit self) {
  // Lines that never got out are still owed.
  if @is_preview or Stdout.flush() is not :done { return }
  @record.note_kept_lines_printed()
  @record.save_campaign()
}

fn Run.send(edit self, name: Str, attempt: Attempt) -> Saving {
  proved require @record.may_try(name, attempt)
  claim before saving.send(_, _, sent_name, sent) { sent_name == name and sent == attempt }

  if @is_preview {
    @record.remember(@record.entry_with(name, attempt).with_fate(:saved))
    return :confirmed
  }

  save_count = @save_count(name)
  saving.send(@wiki, edit @record, name, attempt) catch Trouble(:refused(why)) {
    // What was refused may only be the repeat of a save that arrived.
    @read(name)
    if @save_count(name) == save_count { fail Trouble.refused(why) }
    :confirmed
  }
}

// Makes sure that the page's save in doubt can't take effect, if it hasn't yet. Returns the wiki's
// refusal, if there's one.
fn Run.cancel_in_doubt(edit self, name: Str) -> Trouble? {
  claim before saving.cancel(_, _, _, saved_name, saved_page) {
    saved_name == name
      and (old @pages).get(name) == saved_page
      and (old @record).entries.get(name)?.latest().fate is some(:in_doubt)
  }

  page = copy try @pages.get(name)
  entry = try @record.entries.get(name)
  if entry.latest().fate is not :in_doubt { return none }
  if @is_preview {
    @record.remember(entry.with_fate(:lost))
    @learn_headings(name, page)
    return none
  }

  refusal = saving.cancel(@wiki, @record.campaign, entry.direction(), name, page)
  @read(name)
  refusal
}
