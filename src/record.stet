// A campaign's record: a folder with campaign.json, and a file for each page that it tried to save.
// Each file is replaced whole, so a crash leaves the old one or the new one.
import codec
import io
import json { Json }
import sha256
import ./edits
import ./plans { Plan }
import ./wiki { Page }

// `id` goes in the comment of each save, so that the wiki's history shows which were ours.
pub data Campaign {
  id: Text,
  wiki_url: Text,
  old_term: Text,
  new_term: Text,
  direction: Direction = :rename,
}

pub Campaign is Json { is_saved = true }

pub type Direction = rename | undo

// One try at saving a page. It's `in_doubt` from before it's sent until the wiki shows its fate.
pub data Attempt { base: Page, plan: Plan, fate: Fate = :in_doubt }
pub type Fate = in_doubt | saved | lost

// The page once the attempt has taken effect.
pub fn Attempt.result(self) -> Page {
  Page { revision: @base.revision + 1, text: edits.apply_to_text(@base.text, @plan.edits) }
}

// A page's latest attempt in each direction.
pub data Entry { page: Text, rename: Attempt, undo: Attempt? = none }
pub Entry is Json { is_saved = true }

// Only a rename that was saved gets an undo.
fn Entry.is_in_order(self) -> Bool { @undo is none or @rename.fate is :saved }

pub fn Entry.direction(self) -> Direction {
  if @undo is none { :rename } else { :undo }
}

pub fn Entry.latest(self) -> Attempt { @undo else @rename }

pub fn Entry.last_seen(self) -> Page {
  attempt = @latest()
  if attempt.fate is :saved { attempt.result() } else { attempt.base }
}

pub fn Entry.with_fate(self, fate: Fate) -> Entry {
  attempt = Attempt { ..@latest(), fate }
  if @undo is none { Entry { ..self, rename: attempt } } else { Entry { ..self, undo: attempt } }
}

pub type Record {
  folder: Path,
  pub readonly campaign: Campaign,
  pub readonly entries: Map<Text, Entry>,
}
  claim every name, entry in @entries { entry.page == name and entry.is_in_order() }
  // An attempt that has taken effect, or still may, is never changed or forgotten.
  claim every method {
    every name, earlier in old @entries { @entries.get(name) is some(now) and now.keeps(earlier) }
  }

pub data Damaged { why: Text }

const campaign_file = "campaign.json"

// The record of a campaign that hasn't begun. Nothing is written yet.
pub fn Record.new(folder: Path, campaign: Campaign) -> Record {
  Record { folder, campaign, entries: Map() }
}

// Keeps other runs out until the result is dropped. Fails with `busy` if one is using the record.
pub fn lock(folder: Path, may_create: Bool = true) -> io.Lock {
  // The folder is private, since it will hold the wiki's text.
  if may_create and not io.exists(folder) { io.make_private_folders(folder) }
  io.lock("{folder}/", 0s)
}

// Returns none if no campaign has begun in this folder.
pub fn load(folder: Path) -> Record? {
  names = io.list_names(folder) catch io.Error { reason: :missing, .. } { return none }
  page_files = names.filter(name => name.starts_with("page-") and name.ends_with(".json"))
  if not names.has(campaign_file) and page_files.is_empty() { return none }

  var record = Record(folder, read<Campaign>(folder, campaign_file))
  for name in page_files {
    entry = read<Entry>(folder, name)
    if name != file_name(entry.page)
        or not entry.is_in_order()
        or not entry.rename.is_sound()
        or not entry.latest().is_sound() {
      fail Damaged { why: "{name} doesn't agree with itself" }
    }

    record.entries[entry.page] = entry
  }

  record
}

fn read<T: Json + Owned>(folder: Path, name: Str) -> T {
  contents = io.read("{folder}/{name}")
  json.decode_saved<T>(contents) catch e { fail Damaged { why: "{name}: {e}" } }
}

fn Attempt.is_sound(self) -> Bool {
  edits.apply(@base.text, @plan.edits) is some(bytes) and bytes.utf8() is not none
}

// The page's latest attempt in this direction, if that has this fate.
pub fn Record.attempt(self, name: Str, direction: Direction, fate: Fate) -> Attempt? {
  entry = try @entries.get(name)
  attempt = if direction is :undo { try entry.undo } else { entry.rename }
  if attempt.fate == fate { attempt } else { none }
}

// A page that's been saved is never tried again, and one that's in doubt only just as it was
// before.
pub spec fn Record.may_try(self, name: Str, next: Attempt) -> Bool {
  direction = @campaign.direction
  next.fate is :in_doubt
    and @attempt(name, direction, :saved) is none
    and (@attempt(name, direction, :in_doubt) else next) == next
    and (direction is :rename or @attempt(name, :rename, :saved) is not none)
}

// The page's entry as it would be with a new attempt in the campaign's direction.
pub fn Record.entry_with(self, name: Str, attempt: Attempt) -> Entry {
  claim if @may_try(name, attempt) { @accepts(result) and @accepts(result.with_fate(:saved)) }

  match @campaign.direction {
    :rename => Entry { page: name, rename: attempt }
    :undo => Entry { page: name, rename: @entries[name].rename, undo: attempt }
  }
}

// Turns the campaign around for good, once `save_campaign` is called.
pub fn Record.begin_undo(edit self) { @campaign.direction = :undo }

pub fn Record.save_campaign(self) {
  claim before io.save(path, contents, is_durable) {
    path == @path_of(campaign_file) and json.spells(contents, @campaign) and is_durable
  }

  claim if succeeds { io.save returned _ }

  io.save(@path_of(campaign_file), json.encode(@campaign))
}

pub fn Record.save(edit self, entry: Entry) {
  proved require @accepts(entry)

  // It writes only the page's own file, durably, with JSON that reads back as this entry.
  claim before io.save(path, contents, is_durable) {
    path == (old self).path_of(file_name(entry.page))
      and json.spells(contents, entry)
      and is_durable
  }

  claim never uses files except [io.save]

  // The run knows of the entry just if the file was saved.
  claim if succeeds { io.save returned _ and @entries.get(entry.page) == entry }
  claim if fails { identical(self, old self) }

  io.save(@path_of(file_name(entry.page)), json.encode(entry))
  @remember(entry)
}

// Changes the entry for this run only.
pub fn Record.remember(edit self, entry: Entry) {
  proved require @accepts(entry)

  @entries[entry.page] = entry
}

pub spec fn Record.accepts(self, entry: Entry) -> Bool {
  entry.is_in_order() and if @entries.get(entry.page) is some(earlier) { entry.keeps(earlier) }
}

spec fn Entry.keeps(self, earlier: Entry) -> Bool {
  may_become(earlier.rename, @rename) and may_become(earlier.undo, @undo)
}

spec fn may_become(earlier: Attempt?, later: Attempt?) -> Bool {
  was = earlier else return true
  match was.fate {
    :saved => later == was
    :in_doubt => later is some(now) and now.base == was.base and now.plan == was.plan
    :lost => true
  }
}

fn Record.path_of(self, file: Str) -> Path { "{@folder}/{file}" }

// A page's name may be too long for a file's, or differ from another's only in case.
fn file_name(page: Str) -> Text { "page-{codec.hex(sha256.sha256(page))}.json" }
