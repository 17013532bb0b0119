pub fn texts(draft: Str) -> List<Text> { read_draft(draft).wordings.map(wording => wording.text) }

test "every combination is spelled out, in the order it was typed" {
  expect texts("[the / a] [moon | sun] sets").join("; ")
    == "the moon sets; the sun sets; a moon sets; a sun sets"
}

test "each row is another wording, and one that's repeated is listed once" {
  expect texts("[cold / cold / still] water\n\nstill water\nice").join("; ")
    == "cold water; still water; ice"
}

test "a wording with no words isn't one" { expect texts(each("", " \n ", "[ / ]", "…")).is_empty() }

test "the words are those that are shown, even where a pasted character turns into a space" {
  wording = read_draft("moon\u{feff}light").wordings[0]
  expect wording.text == "moon light" and wording.words == ["moon", "light"]
}

test "a draft is taken up to its limits, and refused past them" {
  ten = "[a/b/c/d/e/f/g/h/i/j] "
  expect texts(ten.repeat(3) + "[x/y]").size == 2000
  expect texts(ten.repeat(3) + "[x/y]\none more") fails Problem.too_many
  expect texts(ten.repeat(40)) fails Problem.too_many
  expect texts("é".repeat(160)).size == 1
  expect texts("é".repeat(161)) fails Problem.too_long
  expect texts("[a / bb]" + "c".repeat(159)) fails Problem.too_long
  expect texts("[a{" ".repeat(200)}b / {"c".repeat(161)}]") fails Problem.too_long
}

// With so few texts, different picks often come to the same wording.
pub table Part | text: Str {
  nothing      | ""
  so           | "so"
  far          | "far"
  so_far       | "so far"
}

pub type Rivals = List<Part> where 1 <= it.size <= 3
type Row = List<Rivals> where 1 <= it.size <= 4
type Rows = List<Row> where it.size <= 3

fn typed_row(row: Row, divider: Str) -> Text {
  slots = row.map(rivals => {
    joined = rivals.map(part => part.text).join(divider)
    if rivals.size == 1 { joined } else { "[{joined}]" }
  })

  slots.join(" ")
}

// Counts through a row's combinations as an odometer does.
fn model_texts(row: Row) -> List<Text> {
  var total = 1
  for rivals in row { total *= rivals.size }
  List.filled_by(total, number => {
    var rest = number, parts = List<Str>()
    for _, rivals in reverse row {
      parts.insert(0, rivals[rest % rivals.size].text)
      rest /= rivals.size
    }

    parts.filter(part => not part.is_empty()).join(" ")
  })
}

// The claims start from what read_rows and text_of return, and this covers those too.
test "a draft's wordings are those of a plain model, in the same order" (rows: Rows) {
  var expected = List<Text>()
  for text in rows.flat_map(model_texts) {
    if not text.is_empty() and not expected.has(text) { expected.push(text) }
  }

  for (divider, row_end) in [(" / ", "\n"), ("/", "\n\n"), ("|", "\r\n")] {
    expect texts(rows.map(row => typed_row(row, divider)).join(row_end)) == expected
  }
}

test "breaks and joins work inside brackets, and count as letters" {
  expect texts("the [^ / ] [open~ / wide] sea").join("; ")
    == "the ^ open~ sea; the ^ wide sea; the open~ sea; the wide sea"
  expect texts("é".repeat(158) + "^é").size == 1
  expect texts(each("^^", "~é") + "é".repeat(159)) fails Problem.too_long
}

test "wordings that read alike are listed apart just if they break or join differently" {
  expect texts("so [^ / ~ / ] far") == ["so ^ far", "so ~ far", "so far"]
  expect texts("[^ / ] so[^ / ~^ / ^ ^]far [ / ~]\nso ^ far\nso far ^") == ["^ so^far", "so far ^"]
  expect texts("so—^far\nso— ^ far").size == 2
}

test "a wording that's listed once can be held by any way of typing it" {
  draft = read_draft("so [^ / ^^] far")
  expect draft.choices[0].alternatives.all(way => draft.wordings[0].has_all([way.id]))
}
