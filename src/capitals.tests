test "the mention's capitalization is kept, however the terms were typed" {
  (old_term, new_term) = each(
    ("acme", "nimbus"),
    ("Acme", "Nimbus"),
    ("acme", "Nimbus"),
    ("Acme", "nimbus"),
    ("ACME", "NIMBUS"),
  )
  expect matching("acme", old_term, new_term) == "nimbus"
  expect matching("Acme", old_term, new_term) == "Nimbus"
  expect matching("ACME", old_term, new_term) == "NIMBUS"
}

test "title case and sentence case are told apart" {
  expect matching("Acme Cloud", "acme cloud", "nimbus sky one") == "Nimbus Sky One"
  expect matching("Acme cloud", "Acme Cloud", "Nimbus Sky SQL") == "Nimbus sky SQL"
  expect matching("Bank of Acme", "bank of acme", "Nimbus Bank") == "Nimbus Bank"
  expect matching("Widget", "widget", "smart gadget") == "Smart gadget"
  expect matching("Acme\nCloud", "Acme Cloud", "Bank of Clouds") == "Bank of Clouds"
}

test "a name's own capitals are kept" {
  expect matching("Acme", "acme", "iCloud") == "iCloud"
  expect matching("IBM", "IBM", "Lenovo") == "Lenovo"
  expect matching("iPod", "ipod", "Walkman") == "Walkman"
  expect matching("Github", "Github", "GitHub") == "GitHub"
  expect matching("acme", "acme", "Acme") == "Acme"
}

test "letters outside ASCII have capitals too, or none" {
  expect matching("Acme", "acme", "éclair") == "Éclair"
  expect matching("ACME", "acme", "straße") == "STRASSE"
  expect matching("雲", "雲", "Nimbus") == "Nimbus"
}

test "an article's capitals carry over" {
  (mention, old_term) = each(("Acme", "Acme"), ("ACME", "Acme"), ("NASA", "NASA"))
  expect matching_article("a", "an", mention, old_term) == "an"
  expect matching_article(each("an", "aN"), "a", mention, old_term) == "a"
  expect matching_article(each("An", "AN"), "a", mention, old_term) == "A"
}

test "A becomes AN only if the mention is in capitals, and the old term wasn't typed in them" {
  expect matching_article("A", "an", "ZETA 2", each("Zeta 2", "zeta 2")) == "AN"
  (mention, old_term) = each(("Zeta", "Zeta"), ("zeta", "ZETA"), ("NASA", "NASA"), ("雲", "雲"))
  expect matching_article("A", "an", mention, old_term) == "An"
}
