// Finds the words in a piece of verse, and the marks and stops between them.
import unicode

// She types ^ where her English breaks, and ~ between two words that no pause may part.
pub table Mark | sign: Str {
  break        | "^"
  join         | "~"
}

// What stands between a word and the next. `stop` is as a cell shows it, or empty if there's none.
pub data Seam { mark: Mark? = none, stop: Text = "" }

// Each word has the seam that follows it. Nothing counts after the last word, so its seam is bare.
pub data Split { words: List<Text>, seams: List<Seam> }

// Each word is given in the form that it's looked up by, so "Moon," and "moon" are the same.
pub fn words_in(text: Str) -> List<Text> { split_words(text).words }

pub fn split_words(text: Str) -> Split {
  claim result.seams.size == result.words.size

  // `between` has whatever has come since the last letter.
  var words = List<Text>(), seams = List<Seam>(), between = "", last_letter: Char? = none
  for letter in plain(text).chars {
    if not is_letter(letter) {
      between.push_char(letter)
      continue
    }

    if last_letter is some(before) and is_inside_word(before, between, letter) {
      if not between.is_empty() { words[words.size - 1].add(spelled(between)) }
    } else {
      if not words.is_empty() { seams.push(seam_of(between)) }
      words.push("")
    }

    words[words.size - 1].push_char(letter)
    between.clear()
    last_letter = letter
  }

  if not words.is_empty() { seams.push(Seam {}) }
  Split { words, seams }
}

// Several marks count as one, which is a break if any of them is.
fn seam_of(between: Str) -> Seam {
  if between == " " { return Seam {} }
  dashed = unicode.split_where(between, is_sign).join(" ").replace("--", "—").replace(" - ", "–")
  Seam {
    mark: [Mark.break, Mark.join].first_where(mark => between.contains(mark.sign)),
    stop: unicode.split_where(dashed, letter => not is_stop(letter)).join("").replace("...", "…"),
  }
}

// By now "…" is three full stops.
fn is_stop(letter: Char) -> Bool {
  letter is ',' | ';' | ':' | '.' | '!' | '?' or is_dash(letter)
}

// From the figure dash to the horizontal bar, with the en and em dashes between them.
fn is_dash(letter: Char) -> Bool { letter is '‒'..='―' }

pub fn starts_with_dash(text: Str) -> Bool {
  text.starts_with("--") or (text.chars.first() is some(letter) and is_dash(letter))
}

pub fn ends_with_dash(text: Str) -> Bool {
  text.ends_with("--") or (text.chars.last() is some(letter) and is_dash(letter))
}

// Whether it's a break or a join as she may type it, which includes their full-width forms.
pub fn is_sign(letter: Char) -> Bool { letter is '^' | '~' | '＾' | '～' }

// Marks can be part of a word, as in "o'er", "U.S.-born", "(un)seen" and "1,000". A pause can't
// fall at those.
fn is_inside_word(before: Char, marks: Str, after: Char) -> Bool {
  if marks is "," | ":" { return before.is_digit() and after.is_digit() }
  if marks == "\u{2044}" { return is_figure(before) and is_figure(after) }
  can_be_inside_word(marks)
}

// What may stand on either side of the fraction slash, which is U+2044.
fn is_figure(letter: Char) -> Bool { unicode.is_digit(letter) or is_small_digit(letter) }

fn can_be_inside_word(marks: Str) -> Bool {
  is_dash_or_ellipsis = marks.contains("--") or marks.contains("..")
  not is_dash_or_ellipsis and marks.chars.all(mark => mark is '\'' | '-' | '.' or is_silent(mark))
}

// These leave a word as it was, so "stream(s)" is looked up as "streams".
fn is_silent(mark: Char) -> Bool { mark is '(' | ')' | '*' | '_' | '"' | '“' | '”' | '·' }

fn spelled(marks: Str) -> Text { unicode.split_where(marks, is_silent).join("") }

// Pasted text may have soft hyphens, and keyboards differ in what they give for an apostrophe.
// Those are settled first, since NFKC would turn an acute accent into a space and a mark.
fn plain(text: Str) -> Text {
  visible = unicode.split_where(text, unicode.is_default_ignorable).join("")
  straightened = unicode.split_where(visible, is_apostrophe).join("'")
  spell_ampersands(unicode.lower(normalized(straightened)).replace("\u{2010}", "-"))
}

// An "&" that touches two words makes them one hyphenated word, and any other is a word of its own.
fn spell_ampersands(text: Str) -> Text {
  pieces = text.split_text("&")
  var read = Text(pieces[0])
  for at in 1..pieces.size {
    (before, left) = unicode.split_suffix_where(pieces[at - 1], mark => not is_letter(mark))
    (right, after) = unicode.split_prefix_where(pieces[at], mark => not is_letter(mark))
    is_between_words = not before.is_empty() and not after.is_empty()
    if is_between_words and can_be_inside_word(left) and can_be_inside_word(right) {
      read.add("{hyphen_for(left)}and{hyphen_for(right)}")
    } else {
      read.add(" and ")
    }

    read.add(pieces[at])
  }

  read
}

// A second hyphen would make a dash.
fn hyphen_for(marks: Str) -> Str {
  if marks.has('-') { "" } else { "-" }
}

// This is NFKC, but for the signs that it would spoil. Raised and lowered digits are kept in a
// fraction too, where plain ones would run on from a whole number before them.
fn normalized(text: Str) -> Text {
  var done = "", rest = text
  while not rest.is_empty() {
    (ordinary, others) = unicode.split_prefix_where(rest, letter => not may_be_kept(letter))
    (signs, after) = unicode.split_prefix_where(others, may_be_kept)
    done.add(unicode.nfkc(ordinary))
    done.add(if signs.chars.all(is_small_digit) { unicode.nfkc(signs) } else { Text(signs) })
    rest = after
  }

  done
}

fn may_be_kept(letter: Char) -> Bool {
  is_whole_sign(letter) or is_small_digit(letter) or letter == '\u{2044}'
}

// NFKC would make two words of a fraction, or of an abbreviation such as "℅", and would turn the
// signs for the rupee and the rial into letters, which lose their syllables.
fn is_whole_sign(letter: Char) -> Bool {
  letter is '¼'..='¾' | '⅐'..='⅟' | '↉' | '\u{20a8}' | '\u{fdfa}'..='\u{fdfc}'
    or letter is '℀' | '℁' | '℅' | '℆' | '㎧' | '㎨' | '㎮' | '㎯' | '㏆' | '㏞' | '㏟'
}

fn is_small_digit(letter: Char) -> Bool { letter is '⁰' | '¹' | '²' | '³' | '⁴'..='⁹' | '₀'..='₉' }

fn is_apostrophe(mark: Char) -> Bool { mark is '’' | '‘' | '‛' | 'ʼ' | '´' | '`' | '′' }

// A said symbol or a fraction counts as a letter, so it's part of whatever word it touches.
fn is_letter(letter: Char) -> Bool {
  (letter != '_' and unicode.is_word_char(letter))
    or is_said_symbol(letter)
    or is_whole_sign(letter)
    or is_small_digit(letter)
}

// Expects a letter of a word as it's looked up.
pub fn is_said_symbol(letter: Char) -> Bool {
  letter is '%' | '°' | '+' | '=' | '@' | '#' or unicode.category(letter) == :currency_symbol
}

// This takes text as it's typed, where "％" and "℃" have one too.
pub fn has_said_symbol(text: Str) -> Bool { plain(text).chars.any(is_said_symbol) }
