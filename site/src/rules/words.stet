// Finds the words in a piece of verse.
import unicode

// Each word is given in the form that it's looked up by, so "Moon," and "moon" are the same. A
// hyphen or an apostrophe between letters is part of its word, and a pause can't fall there.
pub fn words_in(text: Str) -> List<Text> {
  unicode
    .split_where(plain(text), letter => not is_letter(letter) and letter is not '\'' | '-')
    .map(word => Text(unicode.trim_where(word, letter => not is_letter(letter))))
    .filter(word => not word.is_empty())
}

// Pasted text may have soft hyphens and curly apostrophes, and two hyphens are a typist's dash.
fn plain(text: Str) -> Text {
  visible = unicode.split_where(text, unicode.is_default_ignorable).join("")
  unicode.lower(unicode.nfkc(visible))
    .replace("’", "'")
    .replace("‘", "'")
    .replace("ʼ", "'")
    .replace("\u{2010}", "-")
    .replace("--", " ")
    .replace("&", " and ")
}

fn is_letter(letter: Char) -> Bool { letter != '_' and unicode.is_word_char(letter) }

test "case and punctuation don't make a different word" {
  expect words_in("“Moon, MOON—'moon'--moon…”") == ["moon", "moon", "moon", "moon"]
  expect words_in("moon’s cafe\u{301} ri\u{ad}ver") == ["moon's", "café", "river"]
}

test "a hyphenated word is one word" {
  expect words_in("jade-green - sea & sky") == ["jade-green", "sea", "and", "sky"]
}

test "nothing that would be said is dropped" {
  expect words_in("1984 달") == ["1984", "달"]
  expect words_in(" ?! ").is_empty()
}
