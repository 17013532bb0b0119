// Why a draft may be refused, and the advice that she's then given.

// Every wording is fitted again at each keystroke. A draft that's over these limits is refused
// whole, since a ranking of only some of its wordings could miss the best.
pub const max_wordings = 2000
pub const max_length = 160

pub table Problem | advice: Str {
  nested          | "Close one bracket before you open the next."
  unopened        | "There's a ] with no [ before it."
  loose_slash     | "Put alternatives in brackets, as in [moon / moonlight]."
  too_many        | "That makes more than 2,000 wordings. Settle a choice or two, and the rest will be ranked."
  too_long        | "That's over 160 letters, which is too long for one line of verse."
}
