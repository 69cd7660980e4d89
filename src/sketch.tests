import random
import ./plain
import ./synthetic

test "no cell is brighter than its block's peak allows, and the sky is the plain version's" (
  seed: u32,
) {
  var rng = random.new(seed), picture = synthetic.flat(2 + rng.below(90), 2 + rng.below(50), 0)
  levels = 1 << rng.below(17)
  for edit pixel in picture.pixels {
    pixel = u16(rng.below(if rng.chance(0.01) { 65_536 } else { levels }))
  }

  // The window always has the frame's first cell.
  span = 1 + 2 * rng.below(45)
  window = Rect { left: -rng.below(span), top: -rng.below(span), width: span, height: span }
  frame = picture.bounds()
  var drawn = of(window, frame) else panic("it has a cell")
  picture.sweep(rng.below(5000), latest => drawn.add(latest, (_, _) => {}))

  sky = plain.sky_of(picture, 0, drawn.cells.right(), 0, drawn.cells.bottom())
  for y in 0..drawn.cells.bottom() {
    for x in 0..drawn.cells.right() {
      cell =
        picture.at(x, y) + picture.at(x + 1, y) + picture.at(x, y + 1) + picture.at(x + 1, y + 1)
      block = (y - window.top) / 8 * Grid(span).across + (x - window.left) / 8
      expect cell <= 4 * Int(drawn.peaks[block])
      expect drawn.sky?.at(x / 8, y / 8) == plain.sky_at(sky, x / 8, y / 8)
    }
  }
}

test "a block counts as bright if its cells are just over the threshold" {
  var picture = synthetic.flat(9, 9, 100)
  frame = picture.bounds()
  var drawn = of(Rect { ..frame, width: 5, height: 5 }, frame) else panic("it has a cell")
  for y in 2..4 { picture.pixels[9 * y + 2..][..2].fill(200) }
  picture.sweep(0, latest => drawn.add(latest, (_, _) => {}))
  var counts = List.filled(Grid(5).size(), u8(0))
  drawn.count_bright_blocks(drawn.backdrop(400, 6), edit counts)
  expect counts[0] == 0
  drawn.count_bright_blocks(drawn.backdrop(399, 6), edit counts)
  expect counts[0] == 1
}
