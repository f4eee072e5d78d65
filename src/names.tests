test "a name is doubted if its first word is possibly or probably, in any case" {
  expect is_doubted(each("Possibly Cy Roe", "probably Cy", "PROBABLY\u{a0}Cy", "Possibly"))
  expect is_doubted(each(" possibly Cy", "Probably, Cy", "Probably,Cy", "\u{200b} ‘Possibly’ Cy"))
}

test "no other wording is doubted" {
  expect not is_doubted(each("Cy Roe, probably", "Cy Possibly", "Perhaps Cy", "Poss. Cy", "Cy?"))
  expect not is_doubted(each("Probablyn Roe", "Probably-Roe", "Improbably Cy", "", ","))
}

const readme: [u8] = embed "../README.md"

test "README.md lists every anonymous lender" {
  for name in anonymous_names { expect readme.contains("`{name}`") }
}
