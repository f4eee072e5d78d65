test "a phrase is whole words, with any spaces, and may begin with a capital" {
  expect split(each("by descent to Ben", " By\u{a0}descent  to Ben")) == (:descent, " Ben")
  expect split(each("sold to Ben", "Sold to Ben")) == (:sale, " Ben")
  expect split(each("given to[Roux]", "Given\tto[Roux]")) == (:gift, "[Roux]")
  expect split(each("bequeathed to", "Bequeathed to.")) == (:bequest, "")
}

test "any other wording is left as it is" {
  text = each(
    "",
    "sold",
    "SOLD TO Ben",
    "Sold To Ben",
    "sOld to Ben",
    "By Descent to Ben",
    "by descent",
    "descent to Ben",
    "purchased by Ben",
    "Given Tolley",
    "given tom",
    "soldto Ben",
    "Sold to-day",
    "sold to\u{301} Ben",
    "sold, to Ben",
    "unsold to Ben",
    "then sold to Ben",
    `"sold to Ben"`,
  )

  expect split(text) == (none, text)
}
