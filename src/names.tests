test "a name is doubted if its first word is possibly or probably, in any case" {
  expect is_doubted(each("Possibly Cy Roe", "probably Cy", "PROBABLY\u{a0}Cy", "Possibly"))
  expect is_doubted(each(" possibly Cy", "Probably, Cy", "Probably,Cy", "\u{200b} ‘Possibly’ Cy"))
}

test "no other wording is doubted" {
  expect not is_doubted(each("Cy Roe, probably", "Cy Possibly", "Perhaps Cy", "Poss. Cy", "Cy?"))
  expect not is_doubted(each("Probablyn Roe", "Probably-Roe", "Improbably Cy", "", ","))
}

test "an apostrophe changes nothing, wherever it stands in a name" {
  mark = each("'", "’", "\u{2bc}", "\u{2bb}", "\u{2b9}", "\u{b4}", "\u{60}", "\u{2032}", "\u{ff07}")
  name = each("ONeil", "Zoe\u{308}", "Private collection, Lyon", " Possibly Cy")
  for at in 0..=name.size {
    if not name.is_boundary(at) { continue }
    typed = "{name[..at]}{mark}{name[at..]}"
    expect name_key(typed) == name_key(name)
    expect (is_anonymous(typed), is_doubted(typed)) == (is_anonymous(name), is_doubted(name))
  }
}

// Some characters are just another form of an apostrophe, or have one in their capital.
test "no character's forms in Unicode are told apart" {
  for code in 0..=0x1ffff {
    char = Char.of(u32(code)) else continue
    name = "a{char}"
    for form in [unicode.nfc(name), unicode.nfd(name), unicode.fold_full(name)] {
      expect (char, name_key(form)) == (char, name_key(name))
    }
  }
}

test "every letter matches its capital and its small form" {
  for code in 0..=0x1ffff {
    char = Char.of(u32(code)) else continue
    name = "{char}"
    for form in [unicode.upper(name), unicode.lower(name), unicode.lower_simple(name)] {
      expect (char, name_key(form)) == (char, name_key(name))
    }
  }
}

test "the four forms of i are one letter, under any accent and in any word" {
  letter = each("I", "İ", "ı", "I\u{307}", "i\u{307}")
  for code in 0x300..=0x36f {
    accent = Char.of(u32(code)) else continue
    expect name_key("Al{letter}{accent}") == name_key("Ali{accent}")
    if accent != '\u{307}' and not unicode.is_default_ignorable(accent) {
      expect name_key("Al{letter}{accent}") != name_key("Ali")
    }
  }

  expect is_anonymous("PR{letter}VATE COLLECT{letter}ON") and is_doubted("POSS{letter}BLY Cy")
}

test "an ASCII name has the same key as it does with an invisible character" {
  char = Char(u8(each(0..128)))
  name = each("{char}", "A{char}b")
  expect name_key(name) == name_key("{name}\u{200b}")
}

const readme: [u8] = embed "../README.md"

test "README.md lists every anonymous lender" {
  for name in anonymous_names { expect readme.contains("`{name}`") }
}
