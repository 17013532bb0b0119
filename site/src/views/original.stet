// A line of the original. A device with no Korean font gets it in Latin letters, and not as boxes.
import browser
import ../rules/romanize { romanize }

var has_korean_font = true

// A block of Hangul is nearly square, so about 10 pixels wide in a canvas's own font. The box
// that's drawn for a missing letter is narrower.
task look_for_font {
  if not window.supports("OffscreenCanvas") { return }
  pen = OffscreenCanvas(1, 1).get_context("2d") else return
  @has_korean_font = pen.measure_text("가").width > 8.0
}

pub view Original(text: Str, ...span) {
  <span lang={if @has_korean_font { "ko" } else { "ko-Latn" }} ...>
    if @has_korean_font { "{text}" } else { "{romanize(text)}" }
  </span>
}
