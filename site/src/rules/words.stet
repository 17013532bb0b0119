// Finds the words in a piece of verse.
import unicode

// Each word is given in the form that it's looked up by, so "Moon," and "moon" are the same.
pub fn words_in(text: Str) -> List<Text> {
  letters = plain(text).char_list()
  var words = List<Text>(), word = ""
  for at, letter in letters {
    if is_letter(letter) or is_joining_mark(letters, at) {
      word.push_char(letter)
    } else if not word.is_empty() {
      words.push(replace(edit word, ""))
    }
  }

  if not word.is_empty() { words.push(word) }
  words
}

// Some marks are part of a word, as in "o'er", "jade-green", "a.m." and "1,000". A pause can't
// fall at one of those.
fn is_joining_mark(letters: [Char], at: Size) -> Bool {
  if at == 0 or at + 1 >= letters.size { return false }
  (before, after) = (letters[at - 1], letters[at + 1])
  match letters[at] {
    '\'' | '-' | '.' => (is_letter(before) and is_letter(after))
      or is_joining_pair(letters, at - 1)
      or is_joining_pair(letters, at)
    ',' | ':' => before.is_digit() and after.is_digit()
    else => false
  }
}

// A hyphen can join a word that has been shortened, as in "will-o'-the-wisp" and "U.S.-born". The
// first of the two marks is at `at`.
fn is_joining_pair(letters: [Char], at: Size) -> Bool {
  if at == 0 { return false }
  [before, first, second, after, ..] = letters[at - 1..] else return false
  (first, second) is ('\'' | '.', '-') | ('-', '\'') and is_letter(before) and is_letter(after)
}

// Pasted text may have soft hyphens, and keyboards differ in what they give for an apostrophe.
// Those are settled first, since NFKC would turn an acute accent into a space and a mark.
fn plain(text: Str) -> Text {
  visible = unicode.split_where(text, unicode.is_default_ignorable).join("")
  straightened = unicode.split_where(visible, is_apostrophe).join("'")
  unicode.lower(unicode.nfkc(straightened)).replace("\u{2010}", "-").replace("&", " and ")
}

fn is_apostrophe(mark: Char) -> Bool { mark is '’' | '‘' | '‛' | 'ʼ' | '´' | '`' | '′' }

fn is_letter(letter: Char) -> Bool { letter != '_' and unicode.is_word_char(letter) }
