test "the mention's capitalization is kept, however the terms were typed" {
  (old_term, new_term) = each(
    ("acme", "nimbus"),
    ("Acme", "Nimbus"),
    ("acme", "Nimbus"),
    ("Acme", "nimbus"),
    ("ACME", "NIMBUS"),
  )
  expect matching("acme", old_term, new_term) == "nimbus"
  expect matching("Acme", old_term, new_term) == "Nimbus"
  expect matching("ACME", old_term, new_term) == "NIMBUS"
}

test "title case and sentence case are told apart" {
  expect matching("Acme Cloud", "acme cloud", "nimbus sky one") == "Nimbus Sky One"
  expect matching("Acme cloud", "Acme Cloud", "Nimbus Sky SQL") == "Nimbus sky SQL"
  expect matching("Bank of Acme", "bank of acme", "Nimbus Bank") == "Nimbus Bank"
  expect matching("Widget", "widget", "smart gadget") == "Smart gadget"
  expect matching("Acme\nCloud", "Acme Cloud", "Bank of Clouds") == "Bank of Clouds"
}

test "a name's own capitals are kept" {
  expect matching("Acme", "acme", "iCloud") == "iCloud"
  expect matching("IBM", "IBM", "Lenovo") == "Lenovo"
  expect matching("iPod", "ipod", "Walkman") == "Walkman"
  expect matching("Github", "Github", "GitHub") == "GitHub"
  expect matching("acme", "acme", "Acme") == "Acme"
}

test "letters outside ASCII have capitals too, or none" {
  expect matching("Acme", "acme", "éclair") == "Éclair"
  expect matching("ACME", "acme", "straße") == "STRASSE"
  expect matching("雲", "雲", "Nimbus") == "Nimbus"
}
