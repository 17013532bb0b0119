// Finds the words in a piece of verse.
import unicode

// Each word is given in the form that it's looked up by, so "Moon," and "moon" are the same.
pub fn words_in(text: Str) -> List<Text> {
  letters = plain(text).char_list()
  var words = List<Text>(), word = ""
  for at, letter in letters {
    if is_letter(letter) or is_joining_mark(letters, at) {
      word.push_char(letter)
    } else if not word.is_empty() {
      words.push(replace(edit word, ""))
    }
  }

  if not word.is_empty() { words.push(word) }
  words
}

// Some marks are part of a word, as in "o'er", "jade-green", "a.m." and "1,000". A pause can't
// fall at one of those.
fn is_joining_mark(letters: [Char], at: Size) -> Bool {
  if at == 0 or at + 1 >= letters.size { return false }
  (before, after) = (letters[at - 1], letters[at + 1])
  match letters[at] {
    '\'' | '-' | '.' => is_letter(before) and is_letter(after)
    ',' | ':' => before.is_digit() and after.is_digit()
    else => false
  }
}

// Pasted text may have soft hyphens and curly apostrophes.
fn plain(text: Str) -> Text {
  visible = unicode.split_where(text, unicode.is_default_ignorable).join("")
  unicode.lower(unicode.nfkc(visible))
    .replace("’", "'")
    .replace("‘", "'")
    .replace("ʼ", "'")
    .replace("\u{2010}", "-")
    .replace("&", " and ")
}

fn is_letter(letter: Char) -> Bool { letter != '_' and unicode.is_word_char(letter) }

test "case and punctuation don't make a different word" {
  expect words_in("“Moon, MOON—'moon'--moon…”") == ["moon", "moon", "moon", "moon"]
  expect words_in("moon’s cafe\u{301} ri\u{ad}ver") == ["moon's", "café", "river"]
}

test "a hyphenated word is one word" {
  expect words_in("jade-green - sea & sky") == ["jade-green", "sea", "and", "sky"]
}

test "so is a number or an abbreviation, but an ellipsis parts two words" {
  expect words_in("10,000 at 4:30 a.m.…so,then") == ["10,000", "at", "4:30", "a.m", "so", "then"]
}

test "nothing that would be said is dropped" {
  expect words_in("1984 달") == ["1984", "달"]
  expect words_in(" ?! ").is_empty()
}
