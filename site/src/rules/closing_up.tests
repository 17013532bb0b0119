import ./draft { texts }

test "an empty alternative leaves its words out, and leaves no stray space" {
  expect texts("so [very / ] far [away / ], then").join("; ")
    == "so very far away, then; so very far, then; so far away, then; so far, then"
}

test "no space is left before any closing punctuation" {
  closing = each(",", ".", ";", ":", "!", "?", "?!")
  expect texts("far [away / ]{closing}") == ["far away{closing}", "far{closing}"]
}

test "a spaced ellipsis is closed up, and a wide gap becomes one space" {
  expect texts("far . . . so    far") == ["far... so far"]
}

test "a word that's left out beside a quotation mark leaves no stray space" {
  expect texts("“[O / ] moon, so far [away / ].”")[3] == "“moon, so far.”"
}

// How a clause is set off from those around it.
table Setting | opening: Str | closing: Str {
  bare        | ""           | " "
  comma       | ""           | ", "
  curly       | "“"          | ".” "
  straight    | "\""         | "\" "
  single      | "‘"          | "’ "
  bracketed   | "("          | ") "
  trailing    | "…"          | "… "
  dashed      | ""           | "—"
  spaced_dash | ""           | " — "
}

type Few = Int where 0 <= it <= 2
data Clause { setting: Setting, optional_before: Few, optional_after: Few }
type Clauses = List<Clause> where 1 <= it.size <= 2

test "leaving words out gives just what she'd have typed without them" (clauses: Clauses) {
  var typed = "", without = ""
  for clause in clauses {
    (opening, closing) = (clause.setting.opening, clause.setting.closing)
    (before, after) =
      ("[so / ] ".repeat(clause.optional_before), " [on / ]".repeat(clause.optional_after))
    typed.add("{opening}{before}far{after}{closing}")
    without.add("{opening}far{closing}")
  }

  expect texts(typed).last() == without.trim()
}

test "leaving out part of a word never joins the rest to its neighbor" {
  expect texts("a [jade / ]-[green / blue] sea")[2] == "a -green sea"
  expect texts("an [un / ]seen moon[light / ] rose")[3] == "an seen moon rose"
  expect texts("“moon”[s / ] rise")[1] == "“moon” rise"
}

test "a left-out word closes up to a dash, unless that's a horizontal bar or a figure dash" {
  for dash in ["—", "–", "--"] {
    expect texts("far [so / ]{dash}on") == ["far so{dash}on", "far{dash}on"]
  }

  for dash in ["\u{2015}", "\u{2012}"] {
    expect texts("far [so / ]{dash}on") == ["far so{dash}on", "far {dash}on"]
  }
}

test "leaving a word out never hands its said symbol to a neighbor" {
  symbol = each("%", "％", "°", "+", "=", "@", "#", "$", "₩", "₨")
  expect texts("up [9 / ]{symbol} today")[1] == "up {symbol} today"
  expect texts("up {symbol}[9 / ] today")[1] == "up {symbol} today"
}

test "a space is the same inside a bracket as outside it, whatever punctuation is there" {
  (setting, next) = (each(Setting.all), each("", "far", "[so / ]"))
  (start, end) = ("far{setting.closing}{setting.opening}", "{next}{setting.closing}")
  expect texts("{start}[ so / ]{end}") == texts("{start} [so / ]{end}")
  expect texts("{start}[ / so ]{end}") == texts("{start}[ / so] {end}")
}

test "a break or a join is read as a space, or as nothing beside a dash" {
  for (typed, expected) in [
    ("Deep in the ^ mountains~I wait", "Deep in the mountains I wait"),
    ("^ In the hills—^I wait for you ~", "In the hills—I wait for you"),
    ("Cold green moon~^light on the hills", "Cold green moon light on the hills"),
    ("far~^–so--~far^--so―＾far", "far–so--far--so―far"),
    ("far — ^ so —^ far", "far — so — far"),
    ("far ^, so,^far^.", "far, so, far."),
    ("jade-^green sea^-^sky", "jade- green sea - sky"),
  ] {
    expect without_marks(typed) == expected
  }
}

// Each # stands for a mark, and `plain` is what she would have typed without it.
table Marked   | typed: Str              | plain: Str {
  spaced       | "far # [so / ] on"      | "far [so / ] on"
  comma        | "far#[so / ], on"       | "far [so / ], on"
  closing      | "far#[so / ]” on"       | "far [so / ]” on"
  past_closing | "far [so / ]”#on"       | "far [so / ]” on"
  opening      | "far “[so / ]#on"       | "far “[so / ] on"
  past_opening | "far#“[so / ] on"       | "far “[so / ] on"
  twice        | "far “[a / ]#[b / ] on" | "far “[a / ] [b / ] on"
  to_dash      | "far # [so / ]—on"      | "far [so / ]—on"
  from_dash    | "far,--“[so / ]#on"     | "far,--“[so / ] on"
  after_dash   | "far—#[so / ] on"       | "far—[so / ] on"
  before_dash  | "far [so / ]#—on"       | "far [so / ]—on"
  dash_between | "far#[a / ]—[b / ] on"  | "far [a / ]—[b / ] on"
}

test "a left-out word closes up as it would with no mark there, and the mark stays between the words" {
  (marked, mark) = (each(Marked.all), each(words.Mark.all))
  found = texts(marked.typed.replace("#", mark.text))
  expect found.map(text => without_marks(text)) == texts(marked.plain)
  expect words.split_words(found[found.size - 1]).seams.map(seam => seam.mark) == [some(mark), none]
}
