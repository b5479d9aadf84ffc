// One run over the whole wiki: it reads every page, and then goes through them one at a time.
import ./headings { Headings }
import ./rename { Rename }
import ./report { Tally }
import ./wiki { Page, Trouble, Wiki }

type Run {
  wiki: Wiki,
  rename: Rename,
  // The latest that's known of each page.
  pages: Map<Text, Page> = Map(),
  headings: Headings = Headings(),
  tally: Tally = Tally {},
}

// Fails if the wiki can't be reached. Trouble with one page is only reported.
pub fn run(wiki: Wiki, rename: Rename) -> Tally {
  var run = Run { wiki, rename }
  for name in wiki.names() {
    run.read(name) catch trouble { run.give_up(name, trouble) }
  }

  for name in run.pages.keys() { run.change(name) }
  run.tally
}

fn Run.read(edit self, name: Str) {
  page = @wiki.read(name) else return
  @headings.learn(name, page.text)
  @pages[name] = page
}

fn Run.change(edit self, name: Str) {
  page = @pages.get(name) else return
  @tally.print_page(name, :planned(page.text, @rename.plan(name, page.text, @headings)))
}

// Fails if the whole wiki is down, so that the run doesn't wait for each page in turn.
fn Run.give_up(edit self, name: Str, trouble: Trouble) {
  match trouble {
    :refused(why) => @tally.print_page(name, :refused(why))
    :unavailable(why) => {
      @tally.print_page(name, :unfinished(why))
      if not @wiki.is_up() { fail trouble }
    }
  }
}
