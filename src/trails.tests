// Replaces each `from` that has a ^ before it. Returns the text without those marks, and the edits.
fn marked(page: Str, from: Str, to: Str) -> (Text, List<Edit>) {
  var text = "", made = List<Edit>()
  for index, piece in page.split('^').list() {
    if index > 0 { made.push(Edit { at: text.size, before: from, after: to }) }
    text += piece
  }

  (text, made)
}

// The trail of renaming `from` to `to` at the marks in one page, and undoing it at those in
// another.
fn undone(from: Str, to: Str, renamed_page: Str, undone_page: Str) -> Trail {
  (original, made) = marked(renamed_page, from, to)
  var trail = Trail(original, made)
  (text, back) = marked(undone_page, to, from)
  trail.add_undo(text, back)
  trail
}

test "what an undo has taken back no longer stands, wherever its line had moved to" {
  trail = undone("a", "bb", "^a 1 ^a\n^a 2", "new\nbb 2\nbb 1 ^bb")
  expect trail.text() == "bb 1 a\nbb 2"
  expect trail.places(Lines("bb 2\nnew\nbb 1 a")) == [2, 0]
}

test "a line that's been put back as the rename saved it is no longer the undo's" {
  trail = undone("a", "b", "^a 1 ^a\nx", "^b 1 b\nx")
  expect trail.places(Lines("b 1 b\nx")) == [none, 1]
}

test "the lines of a wrapped term are found once it's taken back" {
  trail = undone("a\na", "b", "^a\na and ^a\na\nx", "^b and b\nx")
  expect trail.text() == "a\na and b\nx"
  expect trail.places(Lines("new\nx\na\na and b")) == [2, 3, 1]
}

test "a line that was taken back isn't mistaken for a skipped one that reads the same" {
  trail = undone("a c", "a", "^a c c\n^a c\nx", "^a\ny")
  expect trail.text() == "a c\na c\nx"
  expect trail.places(Lines(each("a c\ny", "z\na c\nz\na c\nz", "a c\na c\ny")))[0] is none

  rewritten = undone("a c", "a", "^a c c\n^a c\nx", "a c!\n^a\ny")
  expect rewritten.places(Lines("a c\na c\ny")) == [0, 1, none]
}

test "a line that was taken back and given the new name again isn't mistaken for a skipped one" {
  trail = undone("a", "b", "x\n^a\ny\n^a\nz", "x\n^b\ny\nb!\nz")
  expect trail.places(Lines("x\nb\ny\nb!\nz")) == [0, none, 2, none, 4]
}

test "an undo doesn't settle which of two identical lines is left, by changing their neighbor" {
  trail = undone("a", "b", "x\n^a\nb\n^a 2", "x\nb\n^b 2")
  expect trail.places(Lines("x\nb\na 2")) == [0, none, none, 2]
}

// The trail after a later rename of a to b at the marks.
fn Trail.renamed_again(self, page: Str) -> Trail? {
  (text, made) = marked(page, "a", "b")
  var trail = self
  if trail.add_rename(text, made) { trail } else { none }
}

test "a later rename's replacements stand among the first's, wherever their lines had moved to" {
  (original, made) = marked("^a a\na ^a", "a", "aa")
  trail = Trail(original, made).renamed_again("^a aa\nnew\naa ^a") else panic("both are unreplaced")
  expect trail.text() == "aa b\nb aa" and trail.standing.map(each => each.at) == [0, 2, 4, 6]
  expect trail.places(Lines("b aa\nnew\naa b")) == [2, 0]
}

test "a later rename can't replace a replacement, or touch a line that's rewritten or new" {
  (original, made) = marked("^a a", "a", "aa")
  expect Trail(original, made).renamed_again(each("^aa a", "a^a a", "aa ^a!", "aa a\n^a")) is none
}
