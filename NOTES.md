# Notes

## Open questions
SPEC.md names the notation without defining it, so these are decisions for the gallery to confirm.

- **How wide is "around"?** Five of the date's smallest unit on each side, so around 1920 is 1915
  to 1925, and around June 1920 is January to November.
- **Does a date include its own year?** "Before 1920" and "after 1920" both leave 1920 out.
- **Who owns a work while a dealer has it?** The owner who passed it directly to the dealer. So
  `Ada, until 1920; [Roux, 1920 to 1925]; Ben, 1925` is a contradiction: it leaves five years with no
  owner, and the dealer can't fill them.
- **Is the full stop in `Madame X. Ben Keel` a gap?** It can't be told from the one in
  `John D. Keel`, so both are refused until the name is put in quotes. Initials and titles that begin
  a name are taken as part of it, except for the anonymous X. So a name that's nothing else, such as
  `"Mr. B."`, needs quotes, or a gap after it is read as part of a longer name.

## Rules that must always hold
1. A gap is never presented as a direct transfer.
2. A dealer holding a work is never promoted to owner.
3. Every narrowed date stays inside its original range.
4. Every narrowed date names the evidence that narrowed it.
5. Narrowing never rules out a day that the records allow.
6. Records that contradict each other are reported, and never used to narrow a date.
7. Whenever the old reader and the new one read a line differently, the comparison says so.
