pub fn texts(draft: Str) -> List<Text> { read_draft(draft).wordings.map(wording => wording.text) }

test "every combination is spelled out, in the order it was typed" {
  expect texts("[the / a] [moon | sun] sets").join("; ")
    == "the moon sets; the sun sets; a moon sets; a sun sets"
}

test "an empty alternative leaves its words out, and leaves no stray space" {
  expect texts("so [very / ] far [away / ], then").join("; ")
    == "so very far away, then; so very far, then; so far away, then; so far, then"
}

test "no space is left before any closing punctuation" {
  closing = each(",", ".", ";", ":", "!", "?", "?!")
  expect texts("far [away / ]{closing}") == ["far away{closing}", "far{closing}"]
}

test "a spaced ellipsis is closed up, and a wide gap becomes one space" {
  expect texts("far . . . so    far") == ["far... so far"]
}

test "a word that's left out beside a quotation mark leaves no stray space" {
  expect texts("“[O / ] moon, so far [away / ].”")[3] == "“moon, so far.”"
}

test "each row is another wording, and one that's repeated is listed once" {
  expect texts("[cold / cold / still] water\n\nstill water\nice").join("; ")
    == "cold water; still water; ice"
}

test "a wording with no words isn't one" { expect texts(each("", " \n ", "[ / ]", "…")).is_empty() }

test "the words are those that are shown, even where a pasted character turns into a space" {
  wording = read_draft("moon\u{feff}light").wordings[0]
  expect wording.text == "moon light" and wording.words == ["moon", "light"]
}

test "a draft is taken up to its limits, and refused past them" {
  ten = "[a/b/c/d/e/f/g/h/i/j] "
  expect texts(ten.repeat(3) + "[x/y]").size == 2000
  expect texts(ten.repeat(3) + "[x/y]\none more") fails Problem.too_many
  expect texts(ten.repeat(40)) fails Problem.too_many
  expect texts("é".repeat(160)).size == 1
  expect texts("é".repeat(161)) fails Problem.too_long
  expect texts("[a / bb]" + "c".repeat(159)) fails Problem.too_long
  expect texts("[a{" ".repeat(200)}b / {"c".repeat(161)}]") fails Problem.too_long
}

// With so few texts, different picks often come to the same wording.
pub table Part | text: Str {
  nothing      | ""
  so           | "so"
  far          | "far"
  so_far       | "so far"
}

pub type Rivals = List<Part> where 1 <= it.size <= 3
type Row = List<Rivals> where 1 <= it.size <= 4
type Rows = List<Row> where it.size <= 3

fn typed_row(row: Row, divider: Str) -> Text {
  slots = row.map(rivals => {
    joined = rivals.map(part => part.text).join(divider)
    if rivals.size == 1 { joined } else { "[{joined}]" }
  })

  slots.join(" ")
}

// Counts through a row's combinations as an odometer does.
fn model_texts(row: Row) -> List<Text> {
  var total = 1
  for rivals in row { total *= rivals.size }
  List.filled_by(total, number => {
    var rest = number, parts = List<Str>()
    for _, rivals in reverse row {
      parts.insert(0, rivals[rest % rivals.size].text)
      rest /= rivals.size
    }

    parts.filter(part => not part.is_empty()).join(" ")
  })
}

// The claims start from what read_rows and spell return, and this covers those too.
test "a draft's wordings are those of a plain model, in the same order" (rows: Rows) {
  var expected = List<Text>()
  for text in rows.flat_map(model_texts) {
    if not text.is_empty() and not expected.has(text) { expected.push(text) }
  }

  for (divider, row_end) in [(" / ", "\n"), ("/", "\n\n"), ("|", "\r\n")] {
    expect texts(rows.map(row => typed_row(row, divider)).join(row_end)) == expected
  }
}

// How a clause is set off from those around it.
table Setting | opening: Str | closing: Str {
  bare        | ""           | " "
  comma       | ""           | ", "
  curly       | "“"          | ".” "
  straight    | "\""         | "\" "
  single      | "‘"          | "’ "
  bracketed   | "("          | ") "
  trailing    | "…"          | "… "
  dashed      | ""           | "—"
  spaced_dash | ""           | " — "
}

type Few = Int where 0 <= it <= 2
data Clause { setting: Setting, optional_before: Few, optional_after: Few }
type Clauses = List<Clause> where 1 <= it.size <= 2

test "leaving words out gives just what she'd have typed without them" (clauses: Clauses) {
  var typed = "", without = ""
  for clause in clauses {
    (opening, closing) = (clause.setting.opening, clause.setting.closing)
    (before, after) =
      ("[so / ] ".repeat(clause.optional_before), " [on / ]".repeat(clause.optional_after))
    typed.add("{opening}{before}far{after}{closing}")
    without.add("{opening}far{closing}")
  }

  expect texts(typed).last() == without.trim()
}

test "leaving out part of a word never joins the rest to its neighbor" {
  expect texts("a [jade / ]-[green / blue] sea")[2] == "a -green sea"
  expect texts("an [un / ]seen moon[light / ] rose")[3] == "an seen moon rose"
  expect texts("“moon”[s / ] rise")[1] == "“moon” rise"
}

test "a left-out word closes up to a dash, unless that's a horizontal bar or a figure dash" {
  for dash in ["—", "–", "--"] {
    expect texts("far [so / ]{dash}on") == ["far so{dash}on", "far{dash}on"]
  }

  for dash in ["\u{2015}", "\u{2012}"] {
    expect texts("far [so / ]{dash}on") == ["far so{dash}on", "far {dash}on"]
  }
}

test "leaving a word out never hands its said symbol to a neighbor" {
  symbol = each("%", "％", "°", "+", "=", "@", "#", "$", "₩", "₨")
  expect texts("up [9 / ]{symbol} today")[1] == "up {symbol} today"
  expect texts("up {symbol}[9 / ] today")[1] == "up {symbol} today"
}

test "a space is the same inside a bracket as outside it, whatever punctuation is there" {
  (setting, next) = (each(Setting.all), each("", "far", "[so / ]"))
  (start, end) = ("far{setting.closing}{setting.opening}", "{next}{setting.closing}")
  expect texts("{start}[ so / ]{end}") == texts("{start} [so / ]{end}")
  expect texts("{start}[ / so ]{end}") == texts("{start}[ / so] {end}")
}

test "a break or a join is read as a space, or as nothing beside a dash" {
  for (typed, expected) in [
    ("Deep in the ^ mountains~I wait", "Deep in the mountains I wait"),
    ("^ In the hills—^I wait for you ~", "In the hills—I wait for you"),
    ("Cold green moon~^light on the hills", "Cold green moon light on the hills"),
    ("far~^–so--~far^--so―＾far", "far–so--far--so―far"),
    ("far — ^ so —^ far", "far — so — far"),
    ("far ^, so,^far^.", "far, so, far."),
    ("jade-^green sea^-^sky", "jade- green sea - sky"),
  ] {
    expect without_marks(typed) == expected
  }
}

test "breaks and joins work inside brackets, and count as letters" {
  expect texts("the [^ / ] [open~ / wide] sea").join("; ")
    == "the ^ open~ sea; the ^ wide sea; the open~ sea; the wide sea"
  expect texts("é".repeat(158) + "^é").size == 1
  expect texts(each("^^", "~é") + "é".repeat(159)) fails Problem.too_long
}

// Each # stands for a mark, and `plain` is what she would have typed without it.
table Marked   | typed: Str              | plain: Str {
  spaced       | "far # [so / ] on"      | "far [so / ] on"
  comma        | "far#[so / ], on"       | "far [so / ], on"
  closing      | "far#[so / ]” on"       | "far [so / ]” on"
  past_closing | "far [so / ]”#on"       | "far [so / ]” on"
  opening      | "far “[so / ]#on"       | "far “[so / ] on"
  past_opening | "far#“[so / ] on"       | "far “[so / ] on"
  twice        | "far “[a / ]#[b / ] on" | "far “[a / ] [b / ] on"
  to_dash      | "far # [so / ]—on"      | "far [so / ]—on"
  from_dash    | "far,--“[so / ]#on"     | "far,--“[so / ] on"
  after_dash   | "far—#[so / ] on"       | "far—[so / ] on"
  before_dash  | "far [so / ]#—on"       | "far [so / ]—on"
  dash_between | "far#[a / ]—[b / ] on"  | "far [a / ]—[b / ] on"
}

test "a left-out word closes up as it would with no mark there, and the mark stays between the words" {
  (marked, mark) = (each(Marked.all), each(words.Mark.all))
  found = texts(marked.typed.replace("#", mark.text))
  expect found.map(text => without_marks(text)) == texts(marked.plain)
  expect words.split_words(found[found.size - 1]).seams.map(seam => seam.mark) == [some(mark), none]
}

test "wordings that read alike are listed apart just if they break or join differently" {
  expect texts("so [^ / ~ / ] far") == ["so ^ far", "so ~ far", "so far"]
  expect texts("[^ / ] so[^ / ~^ / ^ ^]far [ / ~]\nso ^ far\nso far ^") == ["^ so^far", "so far ^"]
  expect texts("so—^far\nso— ^ far").size == 2
}

test "a wording that's listed once can be held by any way of typing it" {
  draft = read_draft("so [^ / ^^] far")
  expect draft.choices[0].alternatives.all(way => draft.wordings[0].has_all([way.id]))
}
