// What a provenance line says about each person or firm that had the work.
import ./dates { Span }
import ./names
import ./phrases { Manner }

// A dealer held the work without owning it.
pub type Role = owner | dealer

// How the work came to an entry. Nothing is known before the first, so that has a gap too.
pub type Link = direct | gap

// Every phrase passes ownership, so a dealer can't have one.
pub data Entry {
  name: Text,
  place: Text = "",
  role: Role = :owner,
  link: Link = :gap,
  manner: Manner? = none,  // What the phrase before the name says, if there's one.
  span: Span = Span {},
} where role == :owner or manner is none

// Only such an entry says whose the work was.
pub fn Entry.is_named_owner(self) -> Bool {
  @role == :owner and not names.is_anonymous(@name) and not names.is_doubted(@name)
}
