// A campaign's record: a folder with campaign.json, and a file for each page that it tried to save.
// Each file is replaced whole, so a crash leaves the old one or the new one.
import codec
import io
import json { Json }
import sha256
import ./articles { Article }
import ./edits
import ./headings { OlderLinks }
import ./plans { Plan }
import ./trails { Trail }
import ./wiki { Page }

// `id` goes in the comment of each save, so that the wiki's history shows which were ours.
pub data Campaign {
  id: Text,
  wiki_url: Text,
  old_term: Text,
  new_term: Text,
  direction: Direction = :rename,
  // The lines of its file of exceptions.
  exceptions: List<Text> = [],
  older_links: List<OlderLinks> = [],
  article: Article? = none,
  // Whether it has exceptions, and no run that saves has printed their counts yet.
  owes_kept_lines: Bool = false,
}

pub Campaign is Json { is_saved = true }

pub type Direction = rename | undo

// One try at saving a page. It's `in_doubt` from before it's sent until the wiki shows its fate.
pub data Attempt { base: Page, plan: Plan, fate: Fate = :in_doubt }
pub type Fate = in_doubt | saved | lost

// The page once the attempt has taken effect.
pub fn Attempt.result(self) -> Page {
  Page { revision: @base.revision + 1, text: edits.apply_to_text(@base.text, @plan.edits) }
}

// What these saves have done to their page. There has to be a rename.
pub fn trail_of(renames: [Attempt], undos: [Attempt]) -> Trail {
  // It takes in every save.
  claim every save in undos {
    any Trail.add_undo(_, text, made) returned _ {
      text == save.base.text and made == save.plan.edits
    }
  }

  var trail = trail_of_renames(renames) else panic("each rename was planned from those before it")
  for save in undos { trail.add_undo(save.base.text, save.plan.edits) }
  trail
}

fn trail_of_renames(renames: [Attempt]) -> Trail? {
  claim if result is some(found) {
    found.original == renames[0].base.text
      and found.standing.size == renames.sum(save => save.plan.edits.size)
  }

  var trail = Trail(renames[0].base.text, renames[0].plan.edits)
  for save in renames[1..] {
    if not trail.add_rename(save.base.text, save.plan.edits) { return none }
  }

  trail
}

// A page's latest attempt in each direction, and the saves that came before those, oldest first.
pub data Entry {
  page: Text,
  rename: Attempt,
  undo: Attempt? = none,
  earlier_renames: List<Attempt> = [],
  earlier_undos: List<Attempt> = [],
}

pub Entry is Json { is_saved = true }

// Only a page that a rename has saved gets an undo, and not while another rename is in doubt.
fn Entry.is_in_order(self) -> Bool {
  if @undo is none { return @earlier_undos.is_empty() }
  @save_count(:rename) > 0 and @rename.fate is not :in_doubt
}

// The attempts in this direction that have taken effect, oldest first.
fn Entry.saves(self, direction: Direction) -> List<Attempt> {
  match direction {
    :rename => with_if_saved(@earlier_renames, @rename)
    :undo => with_if_saved(@earlier_undos, @undo)
  }
}

fn with_if_saved(earlier: [Attempt], latest: Attempt?) -> List<Attempt> {
  var saves = copy earlier
  if latest is some(attempt) and attempt.fate is :saved { saves.push(attempt) }
  saves
}

fn Entry.save_count(self, direction: Direction) -> Size {
  match direction {
    :rename => @earlier_renames.size + if @rename.fate is :saved { 1 } else { 0 }
    :undo => @earlier_undos.size + if @undo?.fate is some(:saved) { 1 } else { 0 }
  }
}

pub fn Entry.direction(self) -> Direction {
  if @undo is none { :rename } else { :undo }
}

pub fn Entry.latest(self) -> Attempt { @undo else @rename }

// Which of the page's saves in its direction the latest attempt is, or would be, counting from 1.
pub fn Entry.save_number(self) -> Int {
  1 + if @undo is none { @earlier_renames.size } else { @earlier_undos.size }
}

pub fn Entry.last_seen(self) -> Page {
  attempt = @latest()
  if attempt.fate is :saved { attempt.result() } else { attempt.base }
}

pub fn Entry.with_fate(self, fate: Fate) -> Entry {
  attempt = Attempt { ..@latest(), fate }
  if @undo is none { Entry { ..self, rename: attempt } } else { Entry { ..self, undo: attempt } }
}

pub type Record {
  folder: Path,
  pub readonly campaign: Campaign,
  pub readonly entries: Map<Text, Entry>,
}
  claim every name, entry in @entries { entry.page == name and entry.is_in_order() }
  claim @campaign.direction is :undo or every _, entry in @entries { entry.undo is none }
  // An attempt that has taken effect, or still may, is never changed or forgotten.
  claim every method {
    every name, earlier in old @entries { @entries.get(name) is some(now) and now.keeps(earlier) }
  }

pub data Damaged { why: Text }

const campaign_file = "campaign.json"

// The record of a campaign that hasn't begun. Nothing is written yet.
pub fn Record.new(folder: Path, campaign: Campaign) -> Record {
  Record { folder, campaign, entries: Map() }
}

// Keeps other runs out until the result is dropped. Fails with `busy` if one is using the record.
pub fn lock(folder: Path, may_create: Bool = true) -> io.Lock {
  // A new folder is private, since it will hold the wiki's text. One that's there still has to be
  // made durable, since the run that made it may have stopped short of that.
  if may_create {
    if io.exists(folder) { io.make_folders(folder) } else { io.make_private_folders(folder) }
  }

  io.lock("{folder}/", 0s)
}

// Returns none if no campaign has begun in this folder.
pub fn load(folder: Path) -> Record? {
  names = io.list_names(folder) catch io.Error { reason: :missing, .. } { return none }
  page_files = names.filter(name => name.starts_with("page-") and name.ends_with(".json"))
  if not names.has(campaign_file) and page_files.is_empty() { return none }

  var record = Record(folder, read<Campaign>(folder, campaign_file))
  for name in page_files {
    entry = read<Entry>(folder, name)
    if name != file_name(entry.page) or not entry.is_in_order() or not entry.is_sound() {
      fail Damaged { why: "{name} doesn't agree with itself" }
    }

    if entry.undo is not none and record.campaign.direction is :rename {
      fail Damaged { why: "{name} has an undo that {campaign_file} doesn't know of" }
    }

    record.entries[entry.page] = entry
  }

  record
}

fn read<T: Json + Owned>(folder: Path, name: Str) -> T {
  contents = io.read("{folder}/{name}")
  json.decode_saved<T>(contents) catch e { fail Damaged { why: "{name}: {e}" } }
}

fn Entry.is_sound(self) -> Bool {
  @rename.is_sound(:rename)
    and (@undo?.is_sound(:undo) else true)
    and @earlier_renames.all(save => save.fate is :saved and save.is_sound(:rename))
    and @earlier_undos.all(save => save.fate is :saved and save.is_sound(:undo))
    and (@earlier_renames.is_empty() or trail_of_renames(@earlier_renames + [@rename]) is not none)
}

// The new term is never wrapped over two lines.
fn Attempt.is_sound(self, direction: Direction) -> Bool {
  @base.revision < Int.max_value()
    and @plan.edits.all(
      each => not (if direction is :undo { each.before } else { each.after }).has('\n')
    )
    and edits.apply(@base.text, @plan.edits) is some(bytes)
    and bytes.utf8() is not none
}

// The page's latest attempt in this direction, if that has this fate.
pub fn Record.attempt(self, name: Str, direction: Direction, fate: Fate) -> Attempt? {
  entry = try @entries.get(name)
  attempt = if direction is :undo { try entry.undo } else { entry.rename }
  if attempt.fate == fate { attempt } else { none }
}

// The page's attempts in this direction that have taken effect, oldest first.
pub fn Record.saves(self, name: Str, direction: Direction) -> List<Attempt> {
  (@entries.get(name) else return []).saves(direction)
}

pub fn Record.save_count(self, name: Str, direction: Direction) -> Size {
  (@entries.get(name) else return 0).save_count(direction)
}

// While an attempt is in doubt, nothing is tried but that same one.
pub spec fn Record.may_try(self, name: Str, next: Attempt) -> Bool {
  direction = @campaign.direction
  next.fate is :in_doubt
    and (@attempt(name, direction, :in_doubt) else next) == next
    and if direction is :undo {
      @save_count(name, :rename) > 0 and @attempt(name, :rename, :in_doubt) is none
    }
}

// The page's entry as it would be with a new attempt in the campaign's direction.
pub fn Record.entry_with(self, name: Str, attempt: Attempt) -> Entry {
  claim if @may_try(name, attempt) { @accepts(result) and @accepts(result.with_fate(:saved)) }

  earlier = @saves(name, @campaign.direction)
  match @campaign.direction {
    :rename => Entry { page: name, rename: attempt, earlier_renames: earlier }
    :undo => Entry { ..@entries[name], undo: attempt, earlier_undos: earlier }
  }
}

// Turns the campaign around for good, once `save_campaign` is called.
pub fn Record.begin_undo(edit self) { @campaign.direction = :undo }

// This too only lasts once `save_campaign` is called.
pub fn Record.note_older_links(edit self, noted: [OlderLinks]) { @campaign.older_links = noted }

// And so does this.
pub fn Record.note_kept_lines_printed(edit self) { @campaign.owes_kept_lines = false }

pub fn Record.save_campaign(self) {
  claim before io.save(path, contents, is_durable) {
    path == @path_of(campaign_file) and json.spells(contents, @campaign) and is_durable
  }

  claim if succeeds { io.save returned _ }

  io.save(@path_of(campaign_file), json.encode(@campaign))
}

pub fn Record.save(edit self, entry: Entry) {
  proved require @accepts(entry)

  // It writes only the page's own file, durably, with JSON that reads back as this entry.
  claim before io.save(path, contents, is_durable) {
    path == (old self).path_of(file_name(entry.page))
      and json.spells(contents, entry)
      and is_durable
  }

  claim never uses files except [io.save]

  // The run knows of the entry just if the file was saved.
  claim if succeeds { io.save returned _ and @entries.get(entry.page) == entry }
  claim if fails { identical(self, old self) }

  io.save(@path_of(file_name(entry.page)), json.encode(entry))
  @remember(entry)
}

// Changes the entry for this run only.
pub fn Record.remember(edit self, entry: Entry) {
  proved require @accepts(entry)

  @entries[entry.page] = entry
}

pub spec fn Record.accepts(self, entry: Entry) -> Bool {
  entry.is_in_order()
    and (@campaign.direction is :undo or entry.undo is none)
    and if @entries.get(entry.page) is some(earlier) { entry.keeps(earlier) }
}

spec fn Entry.keeps(self, earlier: Entry) -> Bool {
  may_become(earlier.earlier_renames, earlier.rename, @earlier_renames, @rename)
    and may_become(earlier.earlier_undos, earlier.undo, @earlier_undos, @undo)
}

// Each pair is a page's earlier saves in one direction, and its latest attempt.
spec fn may_become(
  saves: [Attempt],
  latest: Attempt?,
  new_saves: [Attempt],
  new: Attempt?,
) -> Bool {
  was = latest else return new_saves == saves
  match was.fate {
    :saved => new_saves == saves and new == was or new_saves == saves + [was]
    :in_doubt =>
      new_saves == saves and new is some(now) and now.base == was.base and now.plan == was.plan
    :lost => new_saves == saves
  }
}

fn Record.path_of(self, file: Str) -> Path { "{@folder}/{file}" }

// A page's name may be too long for a file's, or differ from another's only in case.
fn file_name(page: Str) -> Text { "page-{codec.hex(sha256.sha256(page))}.json" }
