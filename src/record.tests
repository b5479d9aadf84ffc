import system { FakeDisk }

with Fs, Disk, FileInfo, FileControl = FakeDisk.new()

const campaign = Campaign {
  id: "1",
  wiki_url: "https://wiki.example",
  old_term: "a",
  new_term: "b",
}

fn entry_for(page: Str) -> Entry {
  base = Page { revision: 1, text: "x a" }
  plan = Plan { edits: [edits.Edit { at: 2, before: "a", after: "b" }] }
  Entry { page, rename: Attempt { base, plan } }
}

fn begin(pages: [Str], direction: Direction = :rename) {
  _lock = lock("r")
  var record = Record("r", Campaign { ..campaign, direction })
  record.save_campaign()
  for page in pages { record.save(entry_for(page)) }
}

test "a record reads back, whatever its pages are called" {
  pages: [Str] = ["A", "a", "../a/b", "x".repeat(999)]
  expect load("r") is none
  begin(pages)
  record = load("r") else panic("it was just saved")
  expect record.campaign == campaign
  expect record.entries == Map.of(pages, page => ("{page}", entry_for(page)))
}

test "a damaged record is refused" {
  begin(["A"])
  path: Path = "r/{file_name("A")}"
  (part, damage) = each(
    ("x a", "x c"),
    (`"A"`, `"B"`),
    ("edits", "e"),
    (":1,", ":9223372036854775807,"),
    (`"b"`, `"b\n"`),
  )
  io.save(path, io.read_text(path).replace(part, damage))
  expect load("r") fails Damaged { .. }
}

test "a record with an undo of a rename that wasn't saved is refused" {
  begin([], :undo)
  entry = entry_for("A")
  io.save("r/{file_name("A")}", json.encode(Entry { ..entry, undo: entry.rename }))
  expect load("r") fails Damaged { .. }
}

test "a record is refused if any attempt doesn't fit its page, or splits a character" {
  begin([], :undo)
  good = Attempt { ..entry_for("A").rename, fate: :saved }
  misfit = edits.Edit { at: 1, before: each("a", ""), after: "b" }
  bad = Attempt { ..good, base: Page { revision: 1, text: "é" }, plan: Plan { edits: [misfit] } }
  whole = Entry { page: "A", rename: good, undo: good }
  entry = each(
    Entry { ..whole, rename: bad },
    Entry { ..whole, undo: bad },
    Entry { ..whole, earlier_renames: [bad] },
    Entry { ..whole, earlier_undos: [bad] },
    Entry { ..whole, earlier_renames: [good] },
  )
  io.save("r/{file_name("A")}", json.encode(entry))
  expect load("r") fails Damaged { .. }
}

test "a record with an undo that its campaign hasn't begun is refused" {
  begin([])
  save = Attempt { ..entry_for("A").rename, fate: :saved }
  io.save("r/{file_name("A")}", json.encode(Entry { page: "A", rename: save, undo: save }))
  expect load("r") fails Damaged { .. }
}

test "a record keeps each of a page's saves, and none that was lost" {
  begin([])
  var record = Record("r", campaign)
  fates: List<Fate> = [:saved, :lost, :saved, :lost]
  for direction in Direction.all {
    if direction is :undo { record.begin_undo() }
    record.save_campaign()
    for revision, fate in fates {
      attempt = Attempt { base: Page { revision, text: "x" }, plan: Plan {} }
      record.save(record.entry_with("A", attempt).with_fate(fate))
    }

    loaded = load("r") else panic("it was just saved")
    expect loaded.saves("A", direction).map(save => save.base.revision) == [0, 2]
    expect loaded.save_count("A", :rename) == 2 and loaded.entries["A"].save_number() == 3
  }
}

test "a record that has lost campaign.json isn't taken for a new one" {
  begin(["A"])
  io.remove("r/campaign.json")
  expect load("r") fails io.Error { reason: :missing, .. }
}

test "only one run at a time has the record" {
  _lock = lock("r")
  expect lock("r") fails io.Error { reason: :busy, .. }
}
