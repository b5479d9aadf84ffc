// wiki-rename rename OLD NEW
//
// Renames a term across the wiki at WIKI_URL. README.md has the exit codes.
import cli
import io
import settings
import system
import ./campaign
import ./rename { Rename }
import ./terms { Term }
import ./wiki { Wiki }

// Renames a term across the wiki at WIKI_URL, signing in with WIKI_TOKEN if that's set.
data Options { command: Command }

type Command =
  | rename(old_term: Text, new_term: Text)  // replace a term in every page

Options is cli.Cli { command as "COMMAND" }

// Each holds the message for the user.
type Failure = cannot_start(Text) | stopped(Text)

fn connect() -> Wiki {
  url = settings.url("WIKI_URL") catch e { fail Failure.cannot_start("{e}") }
  wiki.at(url else fail Failure.cannot_start("WIKI_URL isn't set")) catch e {
    fail Failure.cannot_start(e.operator_message())
  }
}

fn parse_rename(old_term: Str, new_term: Str) -> Rename {
  rename = (Rename { from: Term(old_term), to: Term(new_term) }) catch e {
    fail Failure.cannot_start("a term {e.message}")
  }

  if rename.from.text == rename.to.text { fail Failure.cannot_start("the two terms are the same") }
  rename
}

fn run(options: Options) -> u8 {
  :rename(old_term, new_term) = options.command
  rename = parse_rename(old_term, new_term)
  site = connect()
  tally = campaign.run(site, rename) catch e { fail Failure.stopped(e.message()) }
  tally.print_summary()
  tally.exit_code()
}

fn report_error(exit_code: u8, message: Str) -> u8 {
  io.report(exit_code, "wiki-rename: {system.unquoted_line(message)}")
}

fn main() -> u8 {
  options = cli.read<Options>("wiki-rename") catch e { return cli.report(e) }
  run(options) catch failure {
    match failure {
      :stopped(why) => report_error(1, "stopped early: {why}")
      :cannot_start(why) => report_error(2, why)
    }
  }
}
