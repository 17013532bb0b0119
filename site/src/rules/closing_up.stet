// Writes a wording as she'd have typed it, with no stray space where a word or a mark is left out.
// This is only tested.
import unicode
import ./brackets { Alternative }
import ./dashes { ends_with_dash, starts_with_dash, tight_dash_in }
import ./words { has_said_symbol, is_mark }

// The text that these alternatives make. An empty one leaves a hole, which is closed up.
pub fn text_of(picked: [Alternative]) -> Text {
  var text = "", since_hole = ""
  for alternative in picked {
    since_hole.add(alternative.text)
    if alternative.text.is_empty() { text = close_hole(text, replace(edit since_hole, "")) }
  }

  with_single_spaces(close_hole(text, since_hole))
}

// Punctuation that touched the left-out word on just one side moves across the hole, to the word on
// the other. So "far [off / ]”" gives "far”", and "“[O / ] moon" gives "“moon".
fn close_hole(before: Str, after: Str) -> Text {
  (start, opening) = split_last_punctuation(before)
  (closing, end) = split_first_punctuation(after)
  if opening.is_empty() and is_loose(closing, end.chars.first()) {
    (rest, spacing) = unicode.split_suffix_where(before, is_spacing)
    rest + moved(closing, :back, across: spacing) + end
  } else if closing.is_empty() and is_loose(opening, start.chars.last()) {
    (spacing, rest) = unicode.split_prefix_where(after, is_spacing)
    start + moved(opening, :forward, across: spacing) + rest
  } else {
    before + after
  }
}

// Punctuation is held by a word that's just `beyond` it, as in "[jade / ]-green", unless it has a
// dash.
fn is_loose(punctuation: Str, beyond: Char?) -> Bool {
  is_by_word = beyond is some(character) and not is_spacing(character)
  not punctuation.is_empty() and (not is_by_word or tight_dash_in(punctuation) is not none)
}

type Direction = back | forward

// What takes the place of some punctuation and the spacing that it moves across. Plain spaces are
// dropped, but a mark has to stay between its words.
fn moved(punctuation: Str, direction: Direction, across: Str) -> Text {
  marks = unicode.words(across).join("")
  if marks.is_empty() { return punctuation }

  // Beside a dash a mark is read as nothing, so "far ^ [so / ]—on" gives "far^—on".
  if tight_dash_in(punctuation) is some(dash) {
    return punctuation.replace_first(dash, marks + dash)
  }

  // Elsewhere it's read as a space, so "far^[so / ], on" gives "far,^ on".
  match direction {
    :back => punctuation + across
    :forward => across + punctuation
  }
}

// In these two, marks go with the punctuation if they touch a dash, and are otherwise spacing.
fn split_last_punctuation(text: Str) -> (Str, Str) {
  is_by_dash = ends_with_dash(unicode.split_suffix_where(text, is_mark).0)
  unicode.split_suffix_where(text, it => is_punctuation(it) or (is_by_dash and is_mark(it)))
}

fn split_first_punctuation(text: Str) -> (Str, Str) {
  is_by_dash = starts_with_dash(unicode.split_prefix_where(text, is_mark).1)
  unicode.split_prefix_where(text, it => is_punctuation(it) or (is_by_dash and is_mark(it)))
}

// A silent symbol counts, but a said one is part of a word.
fn is_punctuation(character: Char) -> Bool {
  unicode.is_punctuation_or_symbol(character)
    and not is_mark(character)
    and not has_said_symbol("{character}")
}

fn is_spacing(character: Char) -> Bool { character.is_space() or is_mark(character) }

// A wording as the translation has it. A mark becomes a space, unless it touches a dash.
pub fn without_marks(text: Str) -> Text {
  if not text.chars.any(is_mark) { return text }
  var english = ""
  for piece in unicode.split_where(text, is_mark) {
    if piece.is_empty() { continue }
    if not ends_with_dash(english) and not starts_with_dash(piece) { english.add(" ") }
    english.add(piece)
  }

  with_single_spaces(english)
}

// Leaves one space between words, and none before a comma or the like that stands alone.
fn with_single_spaces(text: Str) -> Text {
  var spaced = ""
  for piece in unicode.words(text) {
    is_closing = piece.chars.all(character => character is ',' | '.' | ';' | ':' | '!' | '?')
    if not spaced.is_empty() and not is_closing { spaced.add(" ") }
    spaced.add(piece)
  }

  spaced
}
