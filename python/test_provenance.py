import unittest

from provenance import Date, Entry, LineError, split_line, write_line

LINE = "Ada Vane, Ghent, 1888; [Galerie Roux, until around May 1900]. Ben Keel, before 1931 to 2 June 1950."
ENTRIES = [
    Entry("Ada Vane", "Ghent", start=Date(1888)),
    Entry("Galerie Roux", is_dealer=True, is_direct=True, end=Date(1900, 5, qualifier="around")),
    Entry("Ben Keel", start=Date(1931, qualifier="before"), end=Date(1950, 6, 2)),
]


class ProvenanceTest(unittest.TestCase):
    def test_writes_a_line(self):
        self.assertEqual(write_line(ENTRIES), LINE)

    def test_splits_a_line(self):
        self.assertEqual(split_line(LINE), ENTRIES)

    def test_awkward_names_are_quoted_and_read_back(self):
        for words in ["John D. Keel", "Madame X", "Roe & Co", "Keel, Son", "Salon 1900", "until"]:
            entries = [Entry(words), Entry("Ada", words), Entry("Ben")]
            self.assertEqual(write_line(entries), f'"{words}". Ada, "{words}". Ben.')
            self.assertEqual(split_line(write_line(entries)), entries)

    def test_a_month_or_a_numeral_is_quoted_only_where_it_would_be_misread(self):
        entries = [Entry("May", "March", start=Date(1920)), Entry("III", "III"), Entry("Ada", "May")]
        self.assertEqual(write_line(entries), 'May, "March", 1920. III, "III". Ada, May.')

    def test_a_name_or_a_place_with_a_phrase_is_quoted(self):
        at_start = ["Sold to Order", "by descent to Ben", "Given  to", "bequeathed to Dr. Roe"]
        for words in at_start + ["Ada sold to Ben", "Goods Given to"]:
            self.assertEqual(write_line([Entry(words, words)]), f'"{words}", "{words}".')
        for words in ["Given Tolley", "Sold to-day", "by descent", "resold to Ben", "re-sold to Ben"]:
            self.assertEqual(write_line([Entry(words, words)]), f"{words}, {words}.")

    def test_a_phrase_stays_in_the_name(self):
        self.assertEqual(split_line("sold to Ben."), [Entry("sold to Ben")])

    def test_abbreviations_are_not_gaps(self):
        self.assertEqual(
            split_line("Dr. J. Keel, St. Ives, c. 1900."),
            [Entry("Dr. J. Keel", "St. Ives", start=Date(1900, qualifier="around"))],
        )

    def test_a_title_that_only_the_new_reader_knows_is_quoted_but_still_splits(self):
        self.assertEqual(write_line([Entry("Col"), Entry("Col Roe")]), '"Col". Col Roe.')
        self.assertEqual(split_line("Col. Ben Roe."), [Entry("Col"), Entry("Ben Roe")])

    def test_an_unknown_date_is_left_in_the_place(self):
        self.assertEqual(split_line("Ada, Ghent, 1920s."), [Entry("Ada", "Ghent, 1920s")])

    def test_refuses_to_split(self):
        for line in ["", "Ada;; Ben.", "Ada;", "Ada, 30 February 1900."]:
            self.assertRaises(LineError, split_line, line)

    def test_refuses_to_write(self):
        for entries in [[], [Entry("")], [Entry("[Ada]")], [Entry("Ada", is_direct=True)]]:
            self.assertRaises(LineError, write_line, entries)

    def test_refuses_to_write_a_date_that_would_not_be_read_back(self):
        for date in [
            Date(999),
            Date(3000),
            Date(1900, 0),
            Date(1900, -1),
            Date(1900, 13),
            Date(1900, 2, 29),
            Date(1900, 5, 0),
            Date(1900, day=5),
            Date(1900, qualifier="about"),
            Date(1900, qualifier="until"),
        ]:
            with self.subTest(date):
                self.assertRaises(LineError, write_line, [Entry("Ada", start=date)])
                self.assertRaises(LineError, write_line, [Entry("Ada", end=date)])
