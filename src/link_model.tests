// A plain model of where links lead, for a page G that has only headings and a page H that has a
// link on each paragraph. It shares no code with the program.

// Renaming turns several of these into others.
pub table Name | text: Str {
  acme         | "Acme"
  shouted      | "ACME"
  nimbus       | "Nimbus"
  cloud        | "acme  cloud"
  cloud_twice  | "Acme Cloud Cloud"
  acme_first   | "Acme vs Nimbus"
  acme_last    | "Nimbus vs Acme"
  path         | "Acme in /acme"
  misfit       | "An Acme"
  fitted       | "a nimbus"
}

pub type Names = List<Name> where it.size <= 5

pub const term_pairs: List<Text> = [
  "Acme Nimbus",
  "Acme 'Acme Cloud'",
  "'Acme Cloud' Acme",
  "Acme Nimbus --article a",
]

pub fn heading_page(names: [Name]) -> Text { names.map(name => "# {name.text}\n").join("") }

// Each name gets a link that can be changed, and one in a quotation.
pub fn link_page(names: [Name]) -> Text {
  names.map(name => "[[G#{name.text}]]\n\n> [[G#{name.text}]]\n\n").join("")
}

pub data Pages { headings: Text, links: Text }

// Returns the number of the heading that the link on this line leads to, if any.
fn Pages.section(self, line: Int) -> Size? {
  name = try @links.lines()[line].cut('#').1
  @headings.lines().find_where(heading => is_alike(heading.trim_start_chars("#"), name))
}

pub fn is_alike(one: Str, other: Str) -> Bool { plain(one) == plain(other) }

fn plain(name: Str) -> Text {
  name.trim_suffix("]]").lower_ascii().words().list().join(" ")
}

// Every link that led to a section still does, or else `report` says that it's broken.
pub fn expect_links_kept(before: Pages, after: Pages, report: Str) {
  for line in 0..before.links.lines().size {
    section = before.section(line) else continue
    is_reported = report.contains("]] in H, line {line + 1}\n")
    expect is_reported == (after.section(line) != section)
  }
}

// A later run also reports what an earlier one broke, so its report may have more.
pub fn expect_parted_links_reported(before: Pages, after: Pages, report: Str) {
  for line in 0..before.links.lines().size {
    section = before.section(line) else continue
    expect after.section(line) == section or report.contains("]] in H, line {line + 1}\n")
  }
}

// Headings have the same name afterward just if they had before.
pub fn expect_headings_kept_apart(before: Pages, after: Pages) {
  (then, now) = (before.headings.lines(), after.headings.lines())
  for i in 0..then.size {
    for j in 0..i {
      expect is_alike(then[i], then[j]) == is_alike(now[i], now[j])
    }
  }
}

pub fn expect_no_headings_merged(before: Pages, after: Pages) {
  (then, now) = (before.headings.lines(), after.headings.lines())
  for i in 0..then.size {
    for j in 0..i {
      expect is_alike(then[i], then[j]) or not is_alike(now[i], now[j])
    }
  }
}

// What a colleague does to G. Each place is counted around the page's lines.
pub type Step = add(Name, place: u8) | rewrite(place: u8) | remove(place: u8)
pub type Steps = List<Step> where it.size <= 3

pub fn after_steps(page: Str, steps: [Step]) -> Text {
  var lines = page.lines().map(line => "{line}\n")
  for step in steps {
    match step {
      :add(name, place) => lines.insert(place % (lines.size + 1), "# {name.text}\n")
      :rewrite(place) => if not lines.is_empty() { lines[place % lines.size].insert(0, "#") }
      :remove(place) => if not lines.is_empty() { _ = lines.remove(place % lines.size) }
    }
  }

  lines.join("")
}
