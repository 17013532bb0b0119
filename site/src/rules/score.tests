import ./search { fit_of }

fn heard(taps: [Tap]) -> Text {
  taps.map(tap => "{tap.weight.name} {tap.time.ms()}").join(", ")
}

test "a rhythm is played cell by cell, with a rest at each pause" {
  expect heard(rhythm_score(Rhythm("Sw|e"))) == "heavy 300, light 300, silent 380, middling 300"
}

test "a wording's flaws can be heard" {
  expect heard(fit_score(fit_of("wS", "WA-ter"))) == "heavy 300, light 300"
  expect heard(fit_score(fit_of("S", "WA-ter"))) == "heavy 150, light 150"
  expect heard(fit_score(fit_of("SoS", "~you"))) == "heavy 300, silent 300"
}
