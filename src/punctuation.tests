import ./entries { Entry }
import ./old_module { OldModule, expect_round_trip }

// Shows the text with a bar in place of each separator.
fn marked(text: Str) -> Text {
  var parts = List<Str>(), start = 0
  for end in entry_ends(text) {
    parts.push(text[start..end])
    start = end + 1
  }

  parts.join("|")
}

test "semicolons and full stops separate entries" {
  expect marked("Ada, 1900; Ben. Cy") == "Ada, 1900| Ben| Cy"
  expect marked("Ada, Ghent.Ben;Cy") == "Ada, Ghent|Ben|Cy"
  expect marked("Louis XV. [Roux]. private collection") == "Louis XV| [Roux]| private collection"
  expect marked("") == ""
}

// ---- Abbreviations

test "a full stop stays where the entry can't have ended" {
  text = each(
    "Dr. J.-P. Keel, St. Ives, c. 1900 to c. 1910",
    "[É. Roux & Co.]",
    "Roe & Co., Washington, D.C., 1900",
    "Ada, Washington D.C.",
    "M. X., Paris",
    `"John D. Keel", "Bond St. Arcade"`,
  )

  expect marked(text) == text
}

test "a separator can follow an abbreviation or a quote" {
  expect marked("Roe & Co.; Ben Keel Jr.. Cy") == "Roe & Co.| Ben Keel Jr.| Cy"
  expect marked(`"Madame X". Ben`) == `"Madame X"| Ben`
}

test "a full stop that may be a gap is refused" {
  expect entry_ends(
    each("Madame X. Ben", "Madame X.Ben", "Mme. X. Ben", "X. Ben")
  ) fails DoubtfulStop { word: "X" }
  expect entry_ends("Roe & Co. Ben") fails DoubtfulStop { word: "Co" }
  expect entry_ends("Ada, Bond St. Ben") fails DoubtfulStop { word: "St" }
  expect entry_ends("Ada, Washington, D.C. Ben") fails DoubtfulStop { word: "C" }
  expect entry_ends("Ada, Washington D.C. Ben") fails DoubtfulStop { word: "C" }
}

test "the full stop after a numeral is still a gap" {
  expect marked("Henry IV. Ben, III. Cy, II., Ghent") == "Henry IV| Ben, III| Cy, II., Ghent"
}

test "an abbreviation is doubtful even if it's joined to what's before it" {
  expect entry_ends("Ada; P.&D. Roux") fails DoubtfulStop { word: "&D" }
  expect entry_ends("Mr.&Mrs. Keel") fails DoubtfulStop { word: "&Mrs" }
  expect entry_ends("Roe &Co. Ltd") fails DoubtfulStop { word: "&Co" }
  expect entry_ends("'Capt. Keel'") fails DoubtfulStop { word: "'Capt" }
}

test "a possessive in capitals doesn't end in an initial" {
  expect marked("ROUX'S. ROE’S. Ben") == "ROUX'S| ROE’S| Ben"
}

test "an S is only a possessive after a letter and an apostrophe" {
  word = each("&S", "Roe&S", "Roe's&S", "'S", "’S", "&'S")
  expect entry_ends("Ada; {each("", "P.", "P. ")}{word}. Roux") fails DoubtfulStop { word }
}

// ---- Phrases

test "titles and initials can begin a name that follows a phrase" {
  start = each("sold to ", " By descent to ", "[given to ", "bequeathed to (", "sold to[")
  expect marked("Ada; {start}Dr. J.-P. Keel. Ben") == "Ada| {start}Dr. J.-P. Keel| Ben"
  expect entry_ends("{start}X. Ben") fails DoubtfulStop { word: "X" }
  expect entry_ends("{start}John D. Keel") fails DoubtfulStop { word: "D" }
}

test "a title is still doubtful after other words, and in a place" {
  start = each("purchased by ", "by descent ", "then sold to ", "sold to-", "Ada, sold to ")
  expect entry_ends("{start}St. John") fails DoubtfulStop { word: "St" }
}

test "a full stop is doubtful if a phrase comes next, so that it hides no gap" {
  (before, word) = each(("Mr. ", "B"), ("sold to ", "Col"), ("Ada, ", "St"))
  expect entry_ends("{before}{word}. {each("Sold to", "given to")} Ben") fails DoubtfulStop { word }
  expect marked("{before}{word}. Given Tolley") == "{before}{word}. Given Tolley"
}

// ---- Keeping the Python writer and README.md in step

// The writer quotes a lone capital, but leaves longer words of letters as they are.
test "no two letters are taken for an initial" {
  for code in 0..=0x10ffff {
    if Char.of(u32(code)) is some(char) and unicode.is_letter(char) {
      expect ["A{char}", "{char}A"].filter(word => is_initial(word)) == []
    }
  }
}

// Python has its own lists, so this fails if a word is added here and the writer isn't told.
test "Python writes a gap after any abbreviation so that both readers find it" {
  for word in titles + place_titles + suffixes {
    for name in [word, "Ada {word}", "Ada-{word}", "Ada&{word}", "'{word}", "l’{word}"] {
      written = [Entry { name }, Entry { name: "Ada", place: name }, Entry { name: "Ben" }]
      expect_round_trip(written)
    }
  }
}

test "Python quotes a place that would join the name" {
  for place in suffixes + numerals {
    expect OldModule.write_line([Entry { name: "Ada", place }]) == "Ada, \"{place}\"."
  }
}

const readme: [u8] = embed "../README.md"

test "README.md lists every abbreviation" {
  for word in titles + place_titles + suffixes { expect readme.contains(" {word}. ") }
}
