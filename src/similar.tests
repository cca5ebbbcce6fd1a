import ./samples { DrawnName, named }

fn are_similar(unwanted: Str, ingredient: Str) -> Bool {
  not Lookalikes(named("dal"), [named(ingredient)], [named(unwanted)]).by_unwanted.is_empty()
}

expect are_similar("green chilli", "chilli green") and are_similar("green chilli", "green-chilli")
expect are_similar("green chilli", "chilli") and are_similar("chilli", "Green Chillies")
expect are_similar("garlic", "ginger{each("-", " - ", "--", "\u{2011}", "\u{2013}")}garlic")
expect are_similar("garlic-", "garlic paste") and are_similar("कांदा", "हिरवा कांदा")
expect not are_similar("garlic", each("garlic", "lasun", "garlicky", "-"))
expect not are_similar("chile", "chil") and not are_similar("egg-", "salt-")

test "all punctuation splits words, and no letter, digit, vowel sign or accent does" {
  for code in 0..=0x1ffff {
    c = Char.of(u32(code)) else continue
    category = unicode.category(c).label
    is_ascii = unicode.nfc("{c}").is_ascii()  // One Greek accent is just another way to write "`".
    if category[0] is 'L' | 'N' | 'M' or (category == "Sk" and not is_ascii) {
      expect not are_similar("onion", "red{c}onion")
    } else if category[0] == 'P' or is_ascii {
      expect are_similar("onion", "red{c}onion{c}") and are_similar("{c}onion{c}red", "onion")
    }
  }
}

test "it finds just the pairs that comparing them all would" (
  ingredients: List<DrawnName>,
  unwanted: List<DrawnName>,
) {
  found = Lookalikes(
    named("dal"),
    ingredients.map(each => named(each.text())),
    unwanted.map(each => named(each.text())),
  )

  for name in unwanted {
    similar = ingredients.filter(each => each.is_similar_to(name)).map(each => named(each.text()))
    expect (found.by_unwanted.get(named(name.text())) else Set()) == Set.of(similar)
  }
}

test "any name is similar to itself with another word" (text: Text) {
  if Name.read("a{text} paste") is not none { expect are_similar("a{text}", "a{text} paste") }
}
