// The one way in which these tests make trouble for a run: `run_despite`.
import server/scenarios { CommandResult, Peers, run_command }
import ../fake_wiki { FakeWiki, Glitch }

with scenarios
with Peers = FakeWiki {}

// What can go wrong with a page, for the length of a run.
pub type Mishap =
  | no_mishap
  | read_fails               // Reading it gets 500.
  | save_fails               // Saving it gets 500.
  | hidden                   // Reading it gets 403.
  | locked                   // Saving it gets 403.
  | outage                   // Saving it gets 503, and from then on so does listing the pages.
  | held_up                  // Its saves get 504, and arrive when the test releases them.
  | overtaken                // The saves that were held up arrive just ahead of its next.
  | rival                    // A colleague adds a line just ahead of its save.
  | reply_lost               // Every save's reply is lost, and a colleague at once adds a line.
  | locked_after_lost_reply  // Every save's reply is lost, and the page is locked once it's saved.

// Each mishap comes with its page's name. The wiki is well again afterward.
pub fn run_despite(mishaps: [(Text, Mishap)], command: Str) -> CommandResult {
  for (page, mishap) in mishaps { mishap.befall(page) }
  run = run_command(command)
  Peers.recover()
  run
}

fn Mishap.befall(self, page: Str) {
  match self {
    :no_mishap => {}
    :read_fails => Peers.read_errors[page] = 500
    :save_fails => Peers.save_errors[page] = 500
    :hidden => Peers.read_errors[page] = 403
    :locked => Peers.save_errors[page] = 403
    :outage => {
      Peers.save_errors[page] = 503
      Peers.glitches.push(Glitch { call: "GET pages", after: "PUT page {page}", status: 503 })
    }
    :held_up => Peers.held_pages.add(page)
    :overtaken => Peers.overtaken_page = page
    :rival => Peers.rival_saves.push((page, Peers.text(page) + fresh_line(page)))
    :reply_lost => Peers.addition_after_lost_reply = "{fresh_line(page)} at once"
    :locked_after_lost_reply => {
      Peers.locked_once_saved.add(page)
      Peers.addition_after_lost_reply = ""
    }
  }
}

// Each line differs from all before it, and would show if Acme Cloud became Acme twice.
pub fn fresh_line(page: Str) -> Text { "\nAcme Cloud Cloud {Peers.history[page].size}" }

// ## The mishaps that generated tests draw from

// Those that bear on whether a save arrives, and when.
pub type SaveMishap = Mishap where is_of_saving(it)

pub fn is_of_saving(mishap: Mishap) -> Bool {
  mishap is :no_mishap | :held_up | :overtaken | :reply_lost | :rival | :locked
}

// Those that keep a run out of a page.
pub type Refusal = Mishap
  where it is :no_mishap | :read_fails | :locked | :locked_after_lost_reply | :hidden

// For each of several runs, what befalls the page G and what befalls H.
pub type Refusals = List<(Refusal, Refusal)> where it.size <= 2

pub fn repeat_despite(refusals: Refusals, command: Str) {
  for (g, h) in refusals { _ = run_despite([("G", g), ("H", h)], command) }
}
