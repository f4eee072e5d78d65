// What a provenance line says about each person or firm that had the work.
import ./dates { Span }

// A dealer held the work without owning it.
pub type Role = owner | dealer

// How the work came to an entry. Nothing is known before the first, so that has a gap too.
pub type Link = direct | gap

pub data Entry {
  name: Text,
  place: Text = "",
  role: Role = :owner,
  link: Link = :gap,
  span: Span = Span {},
}
