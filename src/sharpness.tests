fn seen(width: F64, length: F64) -> Star {
  :measured(Shape { x: 0.0, y: 0.0, width, length, flux: 1.0 })
}

test "one odd star doesn't spoil a frame" {
  expect of([seen(2.0, 2.0), seen(3.0, 12.0), seen(2.5, 3.0)])
    == Sharpness { width: 2.5, elongation: 1.2 }
}

test "a frame is elongated if half of its stars are" {
  expect of([seen(2.0, 4.0), seen(2.0, 2.0), seen(2.0, 4.0), seen(2.0, 2.0)])?.elongation == 2.0
}

test "elongation is rounded up" { expect of([seen(2.0, 2.602); 3])?.elongation == 1.31 }

test "an exact hundredth stays as it is, and the least bit more is the next" {
  for hundredths in 100..2000 {
    exact = F64(hundredths) / 100.0
    expect of([seen(1.0, exact); 3])?.elongation == exact
    expect of([seen(1.0, F64.from_bits(exact.bits() + 1)); 3])?.elongation
      == F64(hundredths + 1) / 100.0
  }
}

test "saturated stars don't make up the numbers" {
  expect of([seen(2.0, 2.0), seen(2.0, 2.0), :saturated(9.0), :missing]) is none
  expect of([seen(2.0, 2.0); 3]) is not none
  expect of([]) is none
}

expect Sharpness { width: 2.0, elongation: 2.5 }.score() == 10.0
