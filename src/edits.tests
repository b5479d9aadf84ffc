const two: List<Edit> = [
  Edit { at: 0, before: "a", after: "a a" },
  Edit { at: 4, before: "cc", after: "é" },
]

expect apply("a b cc d", two) == copy "a a b é d".bytes
expect apply("a a b é d", reversed(two)) == copy "a b cc d".bytes

test "edits that were made for another text are refused" {
  expect apply(each("x b cc d", "a b c", ""), two) is none
}

test "edits that overlap or are out of order are refused" {
  expect apply("a b cc d", two.reversed()) is none
  expect apply("a b cc d", [two[0], two[0]]) is none
}
