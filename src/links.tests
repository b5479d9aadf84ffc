import ./terms { Term }

type Name = a | b | c | d

test "every page comes once, and after its targets if there's no circle" (
  pairs: List<(Name, Name)>,
) {
  var by_page = Map<Text, List<Text>>()
  for name in Name.all { by_page[name.name] = ["missing"] }
  for (from, to) in pairs { by_page[from.name].push(to.name) }
  order = targets_first(by_page)
  expect order.sorted() == ["a", "b", "c", "d"]
  if pairs.all(((from, to)) => Int(from) < Int(to)) {
    for (from, to) in pairs {
      expect (order.find(to.name) else 9) < (order.find(from.name) else -1)
    }
  }
}

test "a link is broken by the rename only if it would work with the other term" {
  pages: Map<Text, Page> = Map.of_pairs([
    ("A", Page { revision: 1, text: "# Nimbus one\n# Acme two" }),
    (
      "B",
      Page {
        revision: 1,
        text: "> [[A#Acme one]] [[A#Nimbus one]]\n\n[[A#Nimbus two]] [[A#Acme three]] `[[A#Acme one]]`",
      },
    ),
  ])
  expect broken(
    Rename { from: Term("Acme"), to: Term("Nimbus") },
    pages,
    Headings(),
    Map(),
    _ => [],
  )
    == [
      BrokenLink { page: "B", line_number: 1, target: "[[A#Acme one]]" },
      BrokenLink { page: "B", line_number: 3, target: "[[A#Nimbus two]]" },
    ]
}
