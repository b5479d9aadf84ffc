// Which headings each page has, for deciding where a link leads.
import unicode
import ./markup

pub type Headings { by_page: Map<Text, Set<Text>> }

pub fn Headings.new() -> Headings { Headings { by_page: Map() } }

pub fn Headings.learn(edit self, page: Str, text: Str) {
  @by_page[page] = Set.of(markup.parse(text).headings.map(heading => key(heading)))
}

pub fn Headings.add(edit self, page: Str, heading: Str) {
  @by_page.get_or_insert(page, Set()).add(key(heading))
}

pub fn Headings.forget(edit self, page: Str) { _ = @by_page.swap_remove(page) }

pub fn Headings.has(self, page: Str, heading: Str) -> Bool {
  @by_page.get(page) is some(keys) and keys.has(key(heading))
}

// A link finds its heading whatever their case and spacing.
fn key(heading: Str) -> Text {
  unicode.nfc(unicode.fold_full(unicode.words(heading).list().join(" ")))
}
