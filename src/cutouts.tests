import random
import ./synthetic

fn expect_true_cutouts(seed: u32) {
  var rng = random.new(seed), guess: Drift? = none
  picture = synthetic.sky(1 + rng.below(60), 1 + rng.below(90), 900.0)
  frame = picture.bounds()
  marks = List.filled_by(rng.below(9), _ => Point { x: rng.below(70), y: rng.below(100) })
  var kept = Cutouts(frame, rng.below(12), marks.size)
  picture.sweep(rng.below(5000), latest => {
    shift = Point { x: rng.between(-9, 9), y: rng.between(-9, 9) }
    if rng.chance(0.4) { guess = Drift { side: Side.all[rng.below(2)], shift } }
    kept.add(latest, marks, guess)
  })

  bytes = picture.pixel_bytes()
  expect kept.filling.is_empty()
  for cutout in kept.finished {
    area = cutout.area
    expect kept.best_for(area) is some(found) and found.area.contains(area)
    for y in area.top..area.bottom() {
      expect cutout.row(y) == bytes[2 * (y * picture.width + area.left)..][..2 * area.width]
    }
  }
}

test "a cutout has the frame's own pixels, however the guess wanders" (seed: u32) {
  expect_true_cutouts(seed)
}

test "a cutout that ends above an earlier one can be found" { expect_true_cutouts(1057) }

test "large stars don't take more than their room" {
  picture = synthetic.flat(300, 300, 0)
  marks = List.filled_by(30, i => Point { x: 140 + i, y: 150 })
  var kept = Cutouts(picture.bounds(), 259, marks.size)
  picture.sweep(0, latest => kept.add(latest, marks, Drift { side: :upright }))
  expect max_bytes / 2 < kept.finished.sum(cutout => cutout.bytes.size) <= max_bytes
}
