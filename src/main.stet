// wiki-rename rename OLD NEW --record FOLDER [--keep FILE] [--article a|an] [--apply]
// wiki-rename undo --record FOLDER [--apply]
//
// Renames a term across the wiki at WIKI_URL. README.md has the exit codes.
import cli
import io
import settings
import system
import uuid
import ./articles { Article }
import ./campaign
import ./exceptions { Exceptions }
import ./record { Campaign, Record }
import ./rename { Rename }
import ./saving
import ./terms { Term }
import ./wiki { Trouble, Wiki }

// There's no way to change the wiki or the record but through these, which each claim what they do.
claim never uses network except [wiki.at, Wiki.get, Wiki.save]
claim never uses Wiki.save except [saving.send, saving.cancel]
claim never uses files except [files.read, record.lock, Record.save_campaign, Record.save]

// Without campaign.json, there would be no undoing a save.
claim before Wiki.save(_, _, _, _, _) { Record.save_campaign returned _ }

// Renames a term across the wiki at WIKI_URL, signing in with WIKI_TOKEN if that's set.
data Options {
  command: Command,
  record: cli.File,   // the folder that keeps this campaign's record
  keep: cli.File?,    // a file of exceptions, which say where the old term stays
  article: Article?,  // the article that the new term takes, to replace the other just before it
  apply: Bool,        // save the changes, and don't just preview them
}

type Command =
  | rename(old_term: Text, new_term: Text)  // replace a term in every page
  | undo                                    // take back the rename that the record is of

Options is cli.Cli {
  command as "COMMAND", record as "--record FOLDER", keep as "--keep FILE", article as "--article"
}

// Each holds the message for the user.
type Failure = cannot_start(Text) | stopped(Text)

fn wiki_url() -> Url {
  url = settings.url("WIKI_URL") catch e { fail Failure.cannot_start("{e}") }
  url else fail Failure.cannot_start("WIKI_URL isn't set")
}

fn connect(url: Url) -> Wiki {
  wiki.at(url) catch e { fail Failure.cannot_start(e.operator_message()) }
}

fn parse_rename(old_term: Str, new_term: Str) -> Rename {
  rename = (Rename { from: Term(old_term), to: Term(new_term) }) catch e {
    fail Failure.cannot_start("a term {e.message}")
  }

  if rename.from.text == rename.to.text { fail Failure.cannot_start("the two terms are the same") }
  rename
}

// Returns none without --keep.
fn given_exceptions(options: Options) -> Exceptions? {
  file = try options.keep
  if options.command is :undo { fail Failure.cannot_start("an undo takes no --keep") }
  text = io.read_text(file.path()) catch e {
    fail Failure.cannot_start("can't read the exceptions: {e}")
  }

  exceptions.parse(text.lines()) catch bad {
    fail Failure.cannot_start(
      "line {bad.number} of the exceptions isn't phrase TEXT, page NAME or section NAME#HEADING"
    )
  }
}

fn recorded_exceptions(recorded: Campaign) -> Exceptions {
  exceptions.parse(recorded.exceptions.map(line => line[..])) catch bad {
    fail Failure.cannot_start("the record is damaged: its exception {bad.number} isn't one")
  }
}

fn lock_record(folder: Path, may_create: Bool) -> io.Lock {
  record.lock(folder, may_create) catch e {
    fail Failure.cannot_start(
      if e.reason is :busy { "another run is using the record" } else { "{e}" }
    )
  }
}

fn load_record(folder: Path, url: Url) -> Record? {
  found = try (record.load(folder) catch e {
    fail Failure.cannot_start(match e {
      record.Damaged(damaged) => "the record is damaged: {damaged.why}"
      io.Error(problem) => "can't read the record: {problem}"
    })
  })

  if found.campaign.wiki_url != address_of(url) {
    fail Failure.cannot_start("the record is for another wiki, which its campaign.json names")
  }

  found
}

fn address_of(url: Url) -> Text { Str(url).trim_end_chars("/") }

// Begins a campaign, or takes up the one that's in the folder.
fn record_for_rename(
  folder: Path,
  url: Url,
  rename: Rename,
  given: Exceptions?,
  article: Article?,
) -> Record {
  (old_term, new_term) = (rename.from.text, rename.to.text)
  found = load_record(folder, url) else {
    id = "{uuid.v4(Random.bytes(16))}"
    begun = Campaign { id, wiki_url: address_of(url), old_term, new_term, article }
    lines = given?.lines else []
    return Record(folder, Campaign {
      ..begun,
      exceptions: lines,
      owes_kept_lines: not lines.is_empty(),
    })
  }

  if (found.campaign.old_term, found.campaign.new_term) != (old_term, new_term) {
    fail Failure.cannot_start(
      "the record is of renaming {found.campaign.old_term} to {found.campaign.new_term}"
    )
  }

  if found.campaign.direction is :undo {
    fail Failure.cannot_start("that rename's undo has begun, so a new one needs a new record")
  }

  if given is some(again) and not again.is_same_as(recorded_exceptions(found.campaign)) {
    fail Failure.cannot_start("the record has other exceptions, which are used without --keep")
  }

  if article is not none and article != found.campaign.article {
    fail Failure.cannot_start(match found.campaign.article {
      some(chosen) => "the record has --article {chosen.name}"
      none => "that rename began without --article"
    })
  }

  found
}

fn record_for_undo(folder: Path, url: Url) -> Record {
  var found =
    load_record(folder, url) else fail Failure.cannot_start("there's no record in that folder")
  found.begin_undo()
  found
}

fn run(options: Options) -> u8 {
  // A preview saves nothing, to the wiki or to the record.
  claim if not options.apply {
    Wiki.save never called
      and io.save never called
      and io.make_private_folders never called
      and io.make_folders never called
  }

  url = wiki_url()
  site = connect(url)
  folder = options.record.path()
  is_preview = not options.apply
  given = given_exceptions(options)
  if options.command is :undo and options.article is not none {
    fail Failure.cannot_start("an undo takes no --article")
  }

  _lock = if is_preview {
    none
  } else {
    some(lock_record(folder, may_create: options.command is :rename(_, _)))
  }

  held = match options.command {
    :rename(old_term, new_term) =>
      record_for_rename(folder, url, parse_rename(old_term, new_term), given, options.article)
    :undo => record_for_undo(folder, url)
  }

  rename = Rename {
    ..parse_rename(held.campaign.old_term, held.campaign.new_term),
    exceptions: recorded_exceptions(held.campaign),
    article: held.campaign.article,
  }

  tally = campaign.run(site, held, rename, is_preview) catch e {
    fail Failure.stopped(match e {
      Trouble(trouble) => trouble.message()
      io.Error(problem) => "can't write the record: {problem}"
    })
  }

  tally.print_summary(is_preview)
  tally.exit_code()
}

fn report_error(exit_code: u8, message: Str) -> u8 {
  io.report(exit_code, "wiki-rename: {system.unquoted_line(message)}")
}

pub fn main() -> u8 {
  options = cli.read<Options>("wiki-rename", reject_repeats: true) catch e { return cli.report(e) }
  run(options) catch failure {
    match failure {
      :stopped(why) => report_error(1, "stopped early: {why}")
      :cannot_start(why) => report_error(2, why)
    }
  }
}
