type Pixel = Int where 0 <= it <= 8

// Such a move meets the box's edges only at whole steps, since 840 can be divided by 1 to 8.
test "a move crosses a box just when one of its steps is in it" (
  from: (Pixel, Pixel),
  to: (Pixel, Pixel),
) {
  steps = List.filled_by(841, step => Point {
    x: F64(from.0 * (840 - step) + to.0 * step),
    y: F64(from.1 * (840 - step) + to.1 * step),
  })

  box = Rect { x: 2.0 * 840.0, y: 3.0 * 840.0, width: 4.0 * 840.0, height: 2.0 * 840.0 }
  expect crosses(steps[0], steps[840], box) == steps.any(step => step.is_in(box))
}
