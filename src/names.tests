const readme: [u8] = embed "../README.md"

test "README.md lists every anonymous lender" {
  for name in anonymous_names { expect readme.contains("`{name}`") }
}
