fn after(pattern: Str, tool: Tool, at: Int) -> Text {
  var rhythm = Rhythm(pattern)
  rhythm.apply(tool, at)
  rhythm.pattern()
}

test "a brush changes one cell, and leaves its pause" {
  expect after("Sw|Sw", :brush(:optional), 1) == "So|Sw"
}

test "a pause is put in and taken out by the same tool" {
  expect after("SwSw", :pause, 1) == "Sw|Sw"
  expect after("Sw|Sw", :pause, 1) == "SwSw"
}

test "adding or erasing at the end of a phrase keeps its pause" {
  expect after("Sw|Sw", :insert, 1) == "Swe|Sw"
  expect after("Sw|Sw", :erase, 1) == "S|Sw"
  expect after("S|wS", :erase, 0) == "wS"
}

test "a cell that's added after a last pause begins a new phrase" {
  expect after("Sw|", :insert, 1) == "Sw|e"
}

test "a line is never left empty or too long" {
  expect after("S", :erase, 0) == "S"
  expect after("w".repeat(32), :insert, 0) == "w".repeat(32)
}

test "a cell that has gone is left alone" {
  expect after("Sw", each(Tool.pause, Tool.erase), each(-1, 2)) == "Sw"
}

test "the balance counts each phrase's cells" {
  expect Rhythm("SwS|Swoe").balance() == "3 + 4"
  expect Rhythm("S|wS|").balance() == "1 + 2"
}

test "a pattern reads back as the same rhythm" (rhythm: Rhythm) {
  expect Rhythm(rhythm.pattern()) == rhythm
}
