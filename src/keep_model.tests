// A plain model of renaming Acme to Nimbus with exceptions, in a wiki of two pages. It shares no
// code with the program.

pub table Words | text: Str {
  acme          | "Acme"
  shouted       | "ACME"
  nimbus        | "Nimbus"
  company       | "Acme Corp"
  both          | "Acme by Acme Corp"
  half_done     | "Nimbus by Acme Corp"
  misfit        | "an Acme, an Acme Corp"
  fitted        | "a Nimbus, an Acme Corp"
  history       | "Old"
}

pub table Place | title: Str {
  g             | "G"
  h             | "H"
}

pub type Line = heading(Words, is_deep: Bool) | prose(Words) | code(Words) | link(Place, Words)
pub type Lines = List<Line> where it.size <= 6

pub table Keep | text: Str {
  phrase       | "phrase acme corp"
  page         | "page H*"
  old_sections | "section *#old"
  acme_section | "section G#Acme"
}

pub type Keeps = List<Keep> where it.size <= 3

// `takes_a` says that the campaign has --article a.
pub data Site { g: Lines, h: Lines, keeps: Keeps, takes_a: Bool }

pub fn Site.lines(self, place: Place) -> [Line] {
  if place is :g { @g } else { @h }
}

// Each line is a block of its own.
fn Line.written(self, words: Str) -> Text {
  match self {
    :heading(_, is_deep) => "{if is_deep { "##" } else { "#" }} {words}\n\n"
    :prose(_) => "{words}\n\n"
    :code(_) => "`{words}`\n\n"
    :link(place, _) => "[[{place.title}#{words}]]\n\n"
  }
}

fn Line.words(self) -> Str {
  match self {
    :heading(words, _) | :prose(words) | :code(words) | :link(_, words) => words.text
  }
}

pub fn Site.before(self, place: Place) -> Text {
  @lines(place).map(line => line.written(line.words())).join("")
}

pub fn Site.after(self, place: Place) -> Text {
  lines = @lines(place)
  List.filled_by(lines.size, i => lines[i].written(@new_words(place, i))).join("")
}

// Whether the line is in a page or a section that this exception keeps.
fn Site.is_under(self, keep: Keep, place: Place, index: Int) -> Bool {
  name = match keep {
    :phrase => return false
    :page => return place is :h
    :old_sections => "old"
    :acme_section => if place is :g { "acme" } else { return false }
  }

  var has_passed_deep = false
  for _, line in reverse @lines(place)[..index + 1] {
    :heading(words, is_deep) = line else continue
    if is_alike(words.text, name) and not (is_deep and has_passed_deep) { return true }
    if not is_deep { return false }
    has_passed_deep = true
  }

  false
}

pub fn Site.is_kept(self, place: Place, index: Int) -> Bool {
  @keeps.any(keep => @is_under(keep, place, index))
}

fn is_alike(one: Str, other: Str) -> Bool { one.lower_ascii() == other.lower_ascii() }

fn Site.replaced(self, words: Str) -> Text {
  all = words.replace("Acme", "Nimbus").replace("ACME", "NIMBUS")
  named = if @keeps.has(:phrase) { all.replace("Nimbus Corp", "Acme Corp") } else { all }
  if @takes_a { named.replace("an Nimbus", "a Nimbus") } else { named }
}

fn Site.wanted(self, place: Place, index: Int) -> Text {
  words = @lines(place)[index].words()
  if @is_kept(place, index) { words } else { @replaced(words) }
}

// The index of the heading that a link leads to before the rename.
pub fn Site.section(self, link: Line) -> Size? {
  :link(place, words) = link else return none
  @lines(place).find_where(line => line is :heading(name, _) and is_alike(name.text, words.text))
}

fn Site.new_words(self, place: Place, index: Int) -> Text {
  line = @lines(place)[index]
  wanted = @wanted(place, index)
  match line {
    :prose(_) => wanted
    :code(words) => words.text
    :heading(words, _) => {
      for other_index, other in @lines(place) {
        if other is not :heading(_, _) or is_alike(other.words(), words.text) { continue }
        if is_alike(wanted, other.words()) or is_alike(wanted, @wanted(place, other_index)) {
          return words.text
        }
      }

      wanted
    }
    :link(target, words) => {
      section = @section(line) else return words.text
      stays = @new_words(target, section) == @lines(target)[section].words()
      if stays { words.text } else { @replaced(words.text) }
    }
  }
}

pub fn Site.count(self, keep: Keep) -> Int {
  var count = 0
  for place in Place.all {
    for index, line in @lines(place) {
      if line is :code(_) | :link(_, _) { continue }
      if keep is :phrase { count += line.words().count("Acme Corp") }
      if @is_under(keep, place, index) { count += line.words().lower_ascii().count("acme") }
    }
  }

  count
}
