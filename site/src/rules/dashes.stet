// What counts as a dash, which is a long one, or two hyphens typed in its place.

const two_hyphens = "--"

// From the figure dash to the horizontal bar, with the en and em dashes between them.
pub fn is_long_dash(character: Char) -> Bool { character is '‒'..='―' }

pub fn has_hyphens_for_dash(text: Str) -> Bool { text.contains(two_hyphens) }

pub fn starts_with_dash(text: Str) -> Bool {
  text.starts_with(two_hyphens) or (text.chars.first() is some(first) and is_long_dash(first))
}

pub fn ends_with_dash(text: Str) -> Bool {
  text.ends_with(two_hyphens) or (text.chars.last() is some(last) and is_long_dash(last))
}

// Writes the dashes that are stops as a cell shows them. Only here does a hyphen with a space on
// each side count as one.
pub fn with_long_dashes(text: Str) -> Text { text.replace(two_hyphens, "—").replace(" - ", "–") }

// The dashes that a left-out word closes up to, as "far [so / ]—on" does to give "far—on". This
// list is shorter than a dash's definition, since it lacks the figure dash and the horizontal bar.
// Beside those the space stays, as in "far ―on".
const tight_dashes: List<Text> = ["—", "–", two_hyphens]

// If the text has several kinds, this gives the first in that list.
pub fn tight_dash_in(text: Str) -> Str? { tight_dashes.first_where(dash => text.contains(dash)) }
