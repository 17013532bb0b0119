// Finds the words in a piece of verse, and the marks and stops between them. A "mark" is always a
// break or a join, and commas, quotation marks and the like are "punctuation".
import unicode
import ./dashes { has_hyphens_for_dash, is_long_dash, with_long_dashes }

// She types ^ where her English breaks, and ~ between two words that no pause may part.
pub table Mark | text: Str {
  break        | "^"
  join         | "~"
}

// This takes text as it's typed, which may have their full-width forms.
pub fn is_mark(character: Char) -> Bool { character is '^' | '~' | '＾' | '～' }

// What stands between a word and the next. `stop` is as a cell shows it, or empty if there's none.
pub data Seam { mark: Mark? = none, stop: Text = "" }

// Each word has the seam that follows it. Nothing counts after the last word, so its seam is bare.
pub data Split { words: List<Text>, seams: List<Seam> }

// Each word is given in the form that it's looked up by, so "Moon," and "moon" are the same.
pub fn words_in(text: Str) -> List<Text> { split_words(text).words }

pub fn split_words(text: Str) -> Split {
  claim result.seams.size == result.words.size

  // `between` has whatever has come since the last character that's said.
  var words = List<Text>(), seams = List<Seam>(), between = "", last_said: Char? = none
  for character in plain(text).chars {
    if not is_said(character) {
      between.push_char(character)
      continue
    }

    if last_said is some(before) and is_inside_word(before, between, character) {
      if not between.is_empty() { words[words.size - 1].add(without_unspelled(between)) }
    } else {
      if not words.is_empty() { seams.push(seam_of(between)) }
      words.push("")
    }

    words[words.size - 1].push_char(character)
    between.clear()
    last_said = character
  }

  if not words.is_empty() { seams.push(Seam {}) }
  Split { words, seams }
}

// Several marks count as one, which is a break if any of them is.
fn seam_of(between: Str) -> Seam {
  if between == " " { return Seam {} }
  dashed = with_long_dashes(unicode.split_where(between, is_mark).join(" "))
  stops = unicode.split_where(dashed, character => not is_stop(character)).join("")
  Seam {
    mark: [Mark.break, Mark.join].first_where(mark => between.contains(mark.text)),
    stop: stops.replace("...", "…"),
  }
}

// By now "…" is three full stops.
fn is_stop(character: Char) -> Bool {
  character is ',' | ';' | ':' | '.' | '!' | '?' or is_long_dash(character)
}

// Punctuation can be part of a word, as in "o'er", "U.S.-born", "(un)seen" and "1,000". A pause
// can't fall there.
fn is_inside_word(before: Char, punctuation: Str, after: Char) -> Bool {
  if punctuation is "," | ":" { return before.is_digit() and after.is_digit() }
  if punctuation == "\u{2044}" { return is_figure(before) and is_figure(after) }
  can_be_inside_word(punctuation)
}

// What may stand on either side of the fraction slash, which is U+2044.
fn is_figure(character: Char) -> Bool { unicode.is_digit(character) or is_small_digit(character) }

fn can_be_inside_word(punctuation: Str) -> Bool {
  if has_hyphens_for_dash(punctuation) or punctuation.contains("..") { return false }
  punctuation.chars.all(character => character is '\'' | '-' | '.' or is_unspelled(character))
}

// These are no part of a word's spelling, so "stream(s)" is looked up as "streams".
fn is_unspelled(character: Char) -> Bool {
  character is '(' | ')' | '*' | '_' | '"' | '“' | '”' | '·'
}

fn without_unspelled(punctuation: Str) -> Text {
  unicode.split_where(punctuation, is_unspelled).join("")
}

// Pasted text may have soft hyphens, and keyboards differ in what they give for an apostrophe.
// Those are settled first, since NFKC would turn an acute accent into a space and a combining one.
fn plain(text: Str) -> Text {
  visible = unicode.split_where(text, unicode.is_default_ignorable).join("")
  straightened = unicode.split_where(visible, is_apostrophe).join("'")
  spell_ampersands(unicode.lower(normalized(straightened)).replace("\u{2010}", "-"))
}

// An "&" that touches two words makes them one hyphenated word, and any other is a word of its own.
fn spell_ampersands(text: Str) -> Text {
  pieces = text.split_text("&")
  var read = Text(pieces[0])
  for at in 1..pieces.size {
    (before, left) = unicode.split_suffix_where(pieces[at - 1], character => not is_said(character))
    (right, after) = unicode.split_prefix_where(pieces[at], character => not is_said(character))
    is_between_words = not before.is_empty() and not after.is_empty()
    if is_between_words and can_be_inside_word(left) and can_be_inside_word(right) {
      read.add("{hyphen_for(left)}and{hyphen_for(right)}")
    } else {
      read.add(" and ")
    }

    read.add(pieces[at])
  }

  read
}

// A second hyphen would make a dash.
fn hyphen_for(punctuation: Str) -> Str {
  if punctuation.has('-') { "" } else { "-" }
}

// This is NFKC, but for the characters that it would spoil. Raised and lowered digits are kept in a
// fraction too, where plain ones would run on from a whole number before them.
fn normalized(text: Str) -> Text {
  var done = "", rest = text
  while not rest.is_empty() {
    (ordinary, others) = unicode.split_prefix_where(rest, character => not may_be_kept(character))
    (special, after) = unicode.split_prefix_where(others, may_be_kept)
    done.add(unicode.nfkc(ordinary))
    done.add(if special.chars.all(is_small_digit) { unicode.nfkc(special) } else { Text(special) })
    rest = after
  }

  done
}

fn may_be_kept(character: Char) -> Bool {
  is_shorthand(character) or is_small_digit(character) or character == '\u{2044}'
}

// One character that stands for several, and has to stay whole. NFKC would make two words of "½" or
// "℅", and would turn the symbols for the rupee and the rial into letters, which lose their
// syllables.
fn is_shorthand(character: Char) -> Bool {
  character is '¼'..='¾' | '⅐'..='⅟' | '↉' | '\u{20a8}' | '\u{fdfa}'..='\u{fdfc}'
    or character is '℀' | '℁' | '℅' | '℆' | '㎧' | '㎨' | '㎮' | '㎯' | '㏆' | '㏞' | '㏟'
}

fn is_small_digit(character: Char) -> Bool {
  character is '⁰' | '¹' | '²' | '³' | '⁴'..='⁹' | '₀'..='₉'
}

fn is_apostrophe(character: Char) -> Bool { character is '’' | '‘' | '‛' | 'ʼ' | '´' | '`' | '′' }

// A letter, a digit, a fraction or a said symbol, which is part of whatever word it touches.
fn is_said(character: Char) -> Bool {
  (character != '_' and unicode.is_word_char(character))
    or is_said_symbol(character)
    or is_shorthand(character)
    or is_small_digit(character)
}

// Expects a character of a word as it's looked up.
pub fn is_said_symbol(character: Char) -> Bool {
  character is '%' | '°' | '+' | '=' | '@' | '#' or unicode.category(character) == :currency_symbol
}

// This takes text as it's typed, where "％" and "℃" have one too.
pub fn has_said_symbol(text: Str) -> Bool { plain(text).chars.any(is_said_symbol) }
