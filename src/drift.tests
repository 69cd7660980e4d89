import random
import ./plain
import ./synthetic { Picture, Spot }

const marked = [
  Point { x: 20, y: 22 },
  Point { x: 71, y: 15 },
  Point { x: 48, y: 47 },
  Point { x: 25, y: 60 },
]

fn picture_of(places: [Point]) -> Picture {
  var picture = synthetic.sky(100, 80, 10.0)
  for place in places { picture.add_star(star_at(place, 20_000.0)) }
  picture
}

fn star_at(place: Point, flux: F64) -> Spot {
  Spot { x: F64(place.x), y: F64(place.y), flux, width: 3.0, length: 3.0 }
}

fn follow_in(picture: Picture, marks: [Point] = marked, search: Search = 26) -> List<Point>? {
  frame = Rect { left: 0, top: 0, width: picture.width, height: picture.height }
  var tracker = Tracker(marks, frame, search)
  picture.sweep(0, latest => tracker.add(latest))
  found = try tracker.follow(10.0, part => {
    expect frame.contains(part)
    List.filled_by(part.width * part.height, i => {
      u16(picture.at(part.left + i % part.width, part.top + i / part.width))
    })
  })

  marks.map(mark => found.place(mark, frame))
}

fn expect_found(picture: Picture, places: [Point], error: Int = 1) {
  found = follow_in(picture) else panic("the stars weren't found")
  for i, place in places {
    expect (found[i].x - place.x).abs() <= error and (found[i].y - place.y).abs() <= error
  }
}

fn moved(x: Int, y: Int) -> List<Point> {
  marked.map(mark => Point { x: mark.x + x, y: mark.y + y })
}

test "follows a drift, even one that takes a star out of the frame" {
  places = moved(each(0, 9, -18), each(0, 13, -20))
  expect_found(picture_of(places), places)
}

// Only the shifts that reach that star's rim get every vote, and they reach the others' rims too.
test "a star whose rim is just in the frame still leads to the others" {
  places = moved(each(0, 9, -18), -18)
  expect_found(picture_of(places), places, error: 3)
}

test "follows a meridian flip" {
  places = moved(5, -3).map(place => Point { x: 99 - place.x, y: 79 - place.y })
  expect_found(picture_of(places), places)
}

test "isn't drawn to a brighter neighbor or a hot pixel" {
  places = moved(8, 8)
  var picture = picture_of(places)
  picture.add_star(star_at(marked[0], 500_000.0))
  picture.pixels[marked[1].y * 100 + marked[1].x] = 65_535
  expect_found(picture, places)
}

type Slope = Int where -100 <= it <= 100

// The sky may rise by as much as its noise in 20 pixels, along each axis.
test "finds any drift within the search, however the sky slopes" (
  slope: (Slope, Slope),
  is_flipped: Bool,
  seed: u32,
) {
  var rng = random.new(seed), picture = synthetic.sky(400, 360, 10.0, seed)
  for i, edit pixel in picture.pixels {
    pixel = u16(pixel + (slope.0 * (i % 400) + slope.1 * (i / 400)) / 200)
  }

  search = [0, 1, 2, 3, 5, 9, 30, 70, 100][rng.below(9)]
  (dx, dy) = (rng.below(2 * search + 1) - search, rng.below(2 * search + 1) - search)
  marks = List.filled_by(12, i => Point { x: 110 + i * i * 37 % 179, y: 110 + 12 * i })
  places = marks.map(mark => {
    (x, y) = if is_flipped { (399 - mark.x, 359 - mark.y) } else { (mark.x, mark.y) }
    Point { x: x + dx, y: y + dy }
  })

  // One of the stars may be hidden.
  for place in places[rng.below(2)..] { picture.add_star(star_at(place, 20_000.0)) }
  found = follow_in(picture, marks, search) else panic("the stars weren't found")
  for i, place in places {
    expect (found[i].x - place.x).abs() <= 3 and (found[i].y - place.y).abs() <= 3
  }
}

test "needs three stars, or all of fewer" {
  expect follow_in(picture_of(marked[..each(0, 1, 2)])) is none
  expect_found(picture_of(marked[..3]), marked)
  expect follow_in(picture_of(marked[..1]), marked[..1]) is not none
}

test "doesn't look further than it's told to" {
  expect follow_in(picture_of(moved(10, 0)), search: each(0, 3)) is none
}

test "marks anywhere read only the frame" (places: List<(u8, u8)>, search: u8) {
  marks = places.map(((x, y)) => Point { x, y })
  found = follow_in(synthetic.flat(40, 33, 5), marks, search % 50)
  expect if marks.is_empty() { found == [] } else { found is none }
}

// Bright pixels are strewn so thickly that many blocks might win, and many shifts tie.
test "matches the plain version among chance matches" (seed: u32) {
  var rng = random.new(seed), picture = synthetic.flat(2 + rng.below(70), 2 + rng.below(70), 900)
  share = 0.3 * rng.float()
  for edit pixel in picture.pixels {
    if rng.chance(share) { pixel += u16(rng.below(160)) }
  }

  marks = List.filled_by(1 + rng.below(15), _ => {
    Point { x: rng.below(picture.width + 5), y: rng.below(picture.height + 5) }
  })

  search = rng.below(45)
  expect follow_in(picture, marks, search) == plain.follow(picture, marks, search, 10.0)
}
