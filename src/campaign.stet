// One run over the whole wiki: it reads every page, and then goes through them one at a time.
// - turns.stet takes one page through its turn.
// - planning.stet works out what's still to be done to a page.
// - doubts.stet deals with a save that the wiki never confirmed.
// - writes.stet makes every save, or only pretends to in a preview.
part doubts, planning, turns, writes

import io
import tasks
import ./edits
import ./headings { Change, Headings }
import ./links
import ./markup
import ./plans { Plan }
import ./record { Attempt, Direction, Entry, Record, trail_of }
import ./rename { Rename }
import ./report { Outcome, Tally }
import ./saving
import ./trails { Trail }
import ./undo
import ./wiki { Page, Saving, Trouble, Wiki }

type Run {
  wiki: Wiki,
  record: Record,
  rename: Rename,
  // Only writes.stet acts on this.
  is_preview: Bool,
  // How many times earlier runs in this direction had saved each page, if they had.
  earlier_saves: Map<Text, Size> = Map(),
  // The latest that's known of each page. In a preview, it's what the page would become.
  pages: Map<Text, Page> = Map(),
  headings: Headings = Headings(),
  // The pages whose turn hasn't come yet.
  waiting: Set<Text> = Set(),
  given_up: Map<Text, Trouble> = Map(),
  // Whether a rate limit has held up a page for good, and no other has been read or saved since.
  is_limited: Bool = false,
  tally: Tally = Tally {},
}

// Fails if the wiki can't be reached or the record can't be written. Trouble with one page is only
// reported.
pub fn run(wiki: Wiki, take record: Record, rename: Rename, is_preview: Bool) -> Tally {
  claim if is_preview { Wiki.save never called and io.save never called }

  var run = Run { wiki, record, rename, is_preview }
  for name in run.record.entries.keys() {
    if run.save_count(name) > 0 { run.earlier_saves[name] = run.save_count(name) }
  }

  var names = Set.of(wiki.names())
  names.extend(run.record.entries.keys())  // An undo reports pages that have been deleted.
  run.write_campaign()
  for name in names {
    run.read(name) catch Trouble(trouble) {
      run.give_up(name, trouble)
      continue
    }

    run.waiting.add(name)
    run.is_limited = false
  }

  if run.direction() is :rename { run.note_older_links() }
  targets = Map.of(run.waiting.keys(), name => (name, run.unsettled_targets(name)))
  for name in links.targets_first(targets) {
    _ = run.waiting.swap_remove(name)
    run.take_turn(name) catch Trouble(trouble) { run.give_up(name, trouble) }
  }

  for link in run.broken_links() { run.tally.print_broken_link(link) }
  if run.direction() is :rename and run.record.campaign.owes_kept_lines { run.print_kept() }
  run.tally
}

// Once a save has passed a heading's name on to a kept heading, a link of that name may mean
// either. So the record first notes the links that there are, for a later run to finish.
fn Run.note_older_links(edit self) {
  unsaved = Set.of(@waiting.keys().filter(name => @pages.has(name) and @save_count(name) == 0))
  var passed_on = Set<(Text, Text)>()
  for name in unsaved {
    for heading in @headings.passed_on(name) { passed_on.add((name, heading)) }
  }

  noted = @record.campaign.older_links.filter(each => not unsaved.has(each.target))
    + links.counted(@pages, passed_on)
  @headings.learn_older(noted)
  if noted == @record.campaign.older_links { return }
  @record.note_older_links(noted)
  @write_campaign()
}

// Each page counts as it was last read, before the campaign changed it.
fn Run.print_kept(edit self) {
  var totals = List.filled(@rename.exceptions.lines.size, 0)
  for name, page in @pages {
    saves = @record.saves(name, :rename)
    base = if saves.is_empty() { page } else { saves[0].base }
    for exception, count in @rename.count_kept(name, base.text) { totals[exception] += count }
  }

  for exception, line in @rename.exceptions.lines { @tally.print_kept(line, totals[exception]) }
  @note_kept_lines_printed()
}

fn Run.broken_links(self) -> List<links.BrokenLink> {
  links.broken(
    @rename,
    @pages,
    @headings,
    @earlier_saves,
    name => @record.saves(name, @direction()),
  )
}

// Fetches a page, and resolves any doubt about an earlier save of it that can be.
fn Run.read(edit self, name: Str) {
  claim if succeeds {
    any Wiki.read(_, asked) returned found { asked == name and @pages.get(name) == found }
  }

  claim @record.campaign == old @record.campaign
  claim every other: Text {
    other == name or @record.entries.get(other) == (old @record.entries).get(other)
  }

  page = @wiki.read(name) else {
    _ = @pages.swap_remove(name)
    return @headings.forget(name)
  }

  @settle(name, page)
  @learn_headings(name, page)
  @pages[name] = page
}

fn Run.direction(self) -> Direction { @record.campaign.direction }

fn Run.save_count(self, name: Str) -> Size { @record.save_count(name, @direction()) }

// Fails if the whole wiki is down or rate-limited, so that the run doesn't wait for each page in
// turn.
fn Run.give_up(edit self, name: Str, trouble: Trouble) {
  @given_up[name] = trouble
  @assume_unchanged(name)
  match trouble {
    :refused(why) => @tally.print_page(name, :refused(why))
    :unavailable(why) => {
      @tally.print_page(name, :unfinished(why))
      if not @wiki.is_up() { fail trouble }
    }
    :limited => {
      @tally.print_page(name, :unfinished(trouble.message()))
      if replace(edit @is_limited, true) { fail trouble }
    }
  }
}

// Takes the page to stay as it was last seen, by this run or else by an earlier one.
fn Run.assume_unchanged(edit self, name: Str) {
  if not @pages.has(name) {
    @pages[name] = (@record.entries.get(name) else return).last_seen()
  }

  if @save_count(name) == 0 {
    @headings.forget(name)
    @headings.learn(name, @pages[name].text, [])
  } else {
    @learn_saves(name, Attempt { base: @pages[name], plan: Plan {} })
  }
}
