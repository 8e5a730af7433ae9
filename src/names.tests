test "every kind of i is the same, even under an accent" {
  letter = each("I", "İ", "ı", "I\u{307}", "i\u{307}")
  (accent, accented) = each(("", "i"), ("\u{301}", "í"), ("\u{323}", "ị"))
  expect key("R{letter}{accent}o") == "r{accented}o"
}

test "any run of spaces is one, and those at the ends are none" {
  spaces = each("  ", "\u{a0}", "\u{202f}", "\u{2007}", " \u{a0} ", "\u{3000}", "\t")
  expect key("{spaces}St{spaces}Mark’s{spaces}") == "st mark's"
}

test "any other difference makes another name" {
  other = each("Liz's Ínn", "Liż's Inn", "Liz's I\u{200b}nn", "Liz'sInn", "Liz‘s Inn", "Lizs Inn")
  expect key(other) != key("Liz's Inn")
}

test "case, and how an accent was typed, never matter" (name: Text) {
  expect key(unicode.nfd(name)) == key(name)
  expect key(unicode.lower(name)) == key(name)
}
