import random
import ./plain
import ./synthetic { Picture, Spot }

const marked = [
  Point { x: 20, y: 22 },
  Point { x: 71, y: 15 },
  Point { x: 48, y: 47 },
  Point { x: 25, y: 60 },
]

const empty_sky = synthetic.sky(100, 80, 10.0)

fn star_at(place: Point, flux: F64) -> Spot {
  Spot { x: F64(place.x), y: F64(place.y), flux, width: 3.0, length: 3.0 }
}

fn stars_at(places: [Point]) -> List<Spot> { places.map(place => star_at(place, 20_000.0)) }

fn follow_in(picture: Picture, marks: [Point] = marked, search: Search = 26) -> List<Point>? {
  frame = picture.bounds()
  var tracker = Tracker(marks, frame, search)
  picture.sweep(0, latest => tracker.add(latest))
  found = try tracker.follow(10.0, 16, part => picture.crop(part))
  marks.map(mark => found.place(mark, frame))
}

fn expect_found(picture: Picture, places: [Point], error: Int = 1) {
  found = follow_in(picture) else panic("the stars weren't found")
  for i, place in places {
    expect (found[i].x - place.x).abs() <= error and (found[i].y - place.y).abs() <= error
  }
}

fn moved(x: Int, y: Int) -> List<Point> {
  marked.map(mark => Point { x: mark.x + x, y: mark.y + y })
}

test "follows a drift, even one that takes a star out of the frame" {
  places = moved(each(0, 9, -18), each(0, 13, -20))
  expect_found(empty_sky.with_stars(stars_at(places)), places)
}

// Only the shifts that reach that star's rim get every vote, and they reach the others' rims too.
test "a star whose rim is just in the frame still leads to the others" {
  places = moved(each(0, 9, -18), -18)
  expect_found(empty_sky.with_stars(stars_at(places)), places, error: 3)
}

test "follows a meridian flip" {
  places = moved(5, -3).map(place => Point { x: 99 - place.x, y: 79 - place.y })
  expect_found(empty_sky.with_stars(stars_at(places)), places)
}

test "isn't drawn to a brighter neighbor or a hot pixel" {
  places = moved(8, 8)
  var picture = empty_sky.with_stars(stars_at(places))
  picture.add_star(star_at(marked[0], 500_000.0))
  picture.pixels[marked[1].y * 100 + marked[1].x] = 65_535
  expect_found(picture, places)
}

type Slope = Int where -100 <= it <= 100

// The sky may rise by as much as its noise in 20 pixels, along each axis.
test "finds any drift within the search, however the sky slopes" (
  slope: (Slope, Slope),
  is_flipped: Bool,
  seed: u32,
) {
  var rng = random.new(seed), picture = synthetic.sky(400, 360, 10.0, seed)
  for i, edit pixel in picture.pixels {
    pixel = u16(pixel + (slope.0 * (i % 400) + slope.1 * (i / 400)) / 200)
  }

  search = [0, 1, 2, 3, 5, 9, 30, 70, 100][rng.below(9)]
  (dx, dy) = (rng.below(2 * search + 1) - search, rng.below(2 * search + 1) - search)
  marks = List.filled_by(12, i => Point { x: 110 + i * i * 37 % 179, y: 110 + 12 * i })
  places = marks.map(mark => {
    (x, y) = if is_flipped { (399 - mark.x, 359 - mark.y) } else { (mark.x, mark.y) }
    Point { x: x + dx, y: y + dy }
  })

  // One of the stars may be hidden.
  for place in places[rng.below(2)..] { picture.add_star(star_at(place, 20_000.0)) }
  found = follow_in(picture, marks, search) else panic("the stars weren't found")
  for i, place in places {
    expect (found[i].x - place.x).abs() <= 3 and (found[i].y - place.y).abs() <= 3
  }
}

test "the field is only followed by three stars or more" {
  expect follow_in(empty_sky.with_stars(stars_at(marked[..each(0, 1, 2)]))) is none
  expect_found(empty_sky.with_stars(stars_at(marked[..3])), marked)
}

test "doesn't look further than it's told to" {
  expect follow_in(empty_sky.with_stars(stars_at(moved(10, 0))), search: each(0, 3)) is none
}

test "marks anywhere read only the frame" (places: List<(u8, u8)>, search: u8) {
  marks = places.map(((x, y)) => Point { x, y })
  found = follow_in(synthetic.flat(40, 33, 5), marks, search % 50)
  expect if marks.is_empty() { found == [] } else { found is none }
}

// Bright pixels are strewn so thickly that many blocks might win, and many shifts tie.
test "matches the plain version among chance matches" (seed: u32) {
  var rng = random.new(seed), picture = synthetic.flat(2 + rng.below(70), 2 + rng.below(70), 900)
  share = 0.3 * rng.float()
  for edit pixel in picture.pixels {
    if rng.chance(share) { pixel += u16(rng.below(160)) }
  }

  marks = List.filled_by(3 + rng.below(13), _ => {
    Point { x: rng.below(picture.width + 5), y: rng.below(picture.height + 5) }
  })

  search = rng.below(45)
  expect follow_in(picture, marks, search) == plain.follow(picture, marks, search, 16, 10.0)
}

// Returns where the stars are in a frame of 300 by 260 pixels, once it has drifted or flipped.
fn any_places(edit rng: random.Rng, marks: [Point], search: Int) -> List<Point> {
  (dx, dy) = (rng.below(2 * search + 1) - search, rng.below(2 * search + 1) - search)
  is_flipped = rng.chance(0.5)
  marks.map(mark => {
    (x, y) = if is_flipped { (299 - mark.x, 259 - mark.y) } else { (mark.x, mark.y) }
    Point { x: x + dx, y: y + dy }
  })
}

// Even large stars in these places don't match themselves upside down.
const scattered = [
  Point { x: 70, y: 70 },
  Point { x: 225, y: 72 },
  Point { x: 150, y: 80 },
  Point { x: 75, y: 135 },
  Point { x: 72, y: 195 },
]

fn is_near(found: [Point], places: [Point], error: Int) -> Bool {
  List.filled_by(places.size, i => i).all(i => {
    (found[i].x - places[i].x).abs() <= error and (found[i].y - places[i].y).abs() <= error
  })
}

test "follows the stars and not the glow, however bright it is and wherever they stand" (
  seed: u32,
) {
  set_time_limit(120s)
  var rng = random.new(seed), picture = synthetic.sky(300, 260, 10.0, seed)
  (size, height) = (30.0 + 200.0 * rng.float() * rng.float(), 20.0 * (200.0).pow(rng.float()))
  nebula = synthetic.any_nebula(edit rng, 300.0 * rng.float(), 260.0 * rng.float(), size, height)
  picture.add_glow((x, y) => nebula.at(x, y))
  picture = picture.tilted(edit rng, [0.0, 0.0, 3.0, 80.0][rng.below(4)], step: 0.001)

  search = [4, 20, 50][rng.below(3)]
  places = any_places(edit rng, scattered, search)

  // One of the stars may be hidden.
  for place in places[rng.below(2)..] { picture.add_star(star_at(place, 20_000.0)) }

  // A star is bright out to 5 pixels, and faint glow may favor one side of it.
  expect follow_in(picture, scattered, search) is some(found) and is_near(found, places, 5)
}

// Anything narrower might be a star that's far out of focus. Noise may match by chance where the
// glow is very faint, but that leads to nothing that can be measured.
test "broad glow isn't followed to three things that pass for stars" (seed: u32) {
  set_time_limit(120s)
  var rng = random.new(seed), picture = synthetic.sky(300, 260, 10.0, seed)
  (size, height) = (80.0 + 200.0 * rng.float(), 20.0 * (1000.0).pow(rng.float()))
  nebula = synthetic.any_nebula(edit rng, 300.0 * rng.float(), 260.0 * rng.float(), size, height)
  picture.add_glow((x, y) => nebula.at(x, y))
  found = follow_in(picture, scattered, 50) else []
  expect found.count(at => plain.star_around(picture, at, 16, 10.0, 65_000) is not :missing) < 3
}

// A faint star is about as low as any that can be measured.
test "soft, trailed and faint stars are followed, on a level sky or a sloping one" (seed: u32) {
  set_time_limit(120s)
  var rng = random.new(seed), picture = synthetic.sky(300, 260, 10.0, seed)
  slope = [0.0, 0.0, 1.0, 30.0][rng.below(4)]
  picture = picture.tilted(edit rng, slope, step: 0.001)
  (width, length) =
    [(3.0, 3.0), (8.0, 8.0), (14.0, 14.0), (25.0, 25.0), (3.0, 30.0), (9.0, 25.0)][rng.below(6)]
  height = if rng.chance(0.5) { 5000.0 } else { 130.0 }
  (places, angle) = (any_places(edit rng, scattered, 40), 3.2 * rng.float())
  for place in places {
    picture.add_star(Spot {
      ..star_at(place, height * 1.133 * width * length),
      width,
      length,
      angle,
    })
  }

  // It may settle on any part of a large star.
  expect follow_in(picture, scattered, 40) is some(found)
    and is_near(found, places, (1.5 * length).to_int_clamped(0, 50))
}

// Few of the marks may have a star, and those may be soft, so every poll gets its turn.
test "matches the plain version on glow" (seed: u32) {
  set_time_limit(120s)
  var rng = random.new(seed)
  var picture = synthetic.sky(20 + rng.below(120), 20 + rng.below(100), 10.0, seed)
  (size, height) = (8.0 + 60.0 * rng.float(), 20.0 * (200.0).pow(rng.float()))
  nebula = synthetic.any_nebula(edit rng, 140.0 * rng.float(), 120.0 * rng.float(), size, height)
  picture.add_glow((x, y) => nebula.at(x, y))

  (width, share_seen) = (2.0 + 20.0 * rng.float() * rng.float(), rng.float())
  marks = List.filled_by([3, 5, 7, 12][rng.below(4)], _ => {
    Point { x: rng.below(picture.width + 5), y: rng.below(picture.height + 5) }
  })

  for mark in marks {
    if not rng.chance(share_seen) { continue }
    picture.add_star(Spot { ..star_at(mark, 500.0 * width * width), width, length: width })
  }

  search = rng.below(45)
  expect follow_in(picture, marks, search) == plain.follow(picture, marks, search, 16, 10.0)
}
