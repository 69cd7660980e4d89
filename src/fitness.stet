// Decides which of a frame's sources are stars, and which of those may be fit to mark.
import ./fits { Level }
import ./patch { Radius }
import ./rect { Rect }
import ./sources { Source }

// A frame shows a star whose peak is this many standard deviations above the sky.
const shown_sigmas = 30.0

pub fn least_shown(noise: F64) -> Int {
  (shown_sigmas * noise).ceil().to_int() else panic("16-bit pixels have finite noise")
}

// What a frame's stars are held to. A source that's wider than `widest` is a galaxy.
pub data Rules { frame: Rect, radius: Radius, saturation: Level, widest: F64 }

// A frame's stars are all blurred alike, so one that's over twice as wide as most isn't a star.
pub fn Rules.new(shown: [Source], frame: Rect, radius: Radius, saturation: Level) -> Rules {
  var widths = shown
    .filter(source => source.level < saturation and source.width <= F64(radius))
    .map(source => source.width)
  widths.sort_by(width => width)
  widest = if widths.is_empty() { F64(radius) } else { 2.0 * widths[(widths.size - 1) / 2] }
  Rules { frame, radius, saturation, widest: min(widest, F64(radius)) }
}

// A flat top makes a saturated star look wide.
pub fn Rules.is_star(self, source: Source) -> Bool {
  source.width <= @widest or source.level >= @saturation
}

// The least height of a neighbor that makes this star unfit.
pub fn least_rival(own: Source) -> Int { own.height().floor_div(8) + 1 }

pub fn Rules.is_crowded_by(self, own: Source, other: Source) -> Bool {
  claim result == @is_neighbor(own, other)

  (x, y) = (other.at.x - own.at.x, other.at.y - own.at.y)
  other.at != own.at
    and x * x + y * y <= 4 * @radius * @radius
    and other.height() >= least_rival(own)
    and @is_star(other)
}

// Returns the stars that are fit as far as `shown` can tell, from the highest down. It's left
// to see that each can be measured, is on even glow, and has no fainter neighbor.
pub fn Rules.hopefuls(self, shown: [Source]) -> List<Source> {
  require every i in 1..shown.size { shown[i - 1].at.y <= shown[i].at.y }
  claim every own in result {
    @is_hopeful(own, shown) and any one in shown { identical(one, own) }
  }

  claim every own in shown {
    if @is_hopeful(own, shown) {
      any one in result { identical(one, own) }
    }
  }

  claim every i in 1..result.size {
    result[i - 1].level - result[i - 1].sky >= result[i].level - result[i].sky
  }

  var found = shown.filter(own => {
    @is_star(own) and @has_headroom(own) and @is_central(own) and @stands_alone(own, shown)
  })

  found.sort_by(own => (-own.height(), own.at.y, own.at.x))
  found
}

spec fn Rules.is_hopeful(self, own: Source, shown: [Source]) -> Bool {
  @is_star(own)
    and 2 * own.level < own.sky + @saturation
    and @frame.width <= 10 * own.at.x
    and 10 * (own.at.x + 1) <= 9 * @frame.width
    and @frame.height <= 10 * own.at.y
    and 10 * (own.at.y + 1) <= 9 * @frame.height
    and every other in shown { not @is_neighbor(own, other) }
}

spec fn Rules.is_neighbor(self, own: Source, other: Source) -> Bool {
  opaque

  claim if result {
    own.at.y - 2 * @radius <= other.at.y <= own.at.y + 2 * @radius
  }

  (x, y) = (other.at.x - own.at.x, other.at.y - own.at.y)
  (x != 0 or y != 0)
    and @is_star(other)
    and x * x + y * y <= (2 * @radius) * (2 * @radius)
    and 8 * (other.level - other.sky) > own.level - own.sky
}

// A better frame than this one mustn't saturate the star.
fn Rules.has_headroom(self, own: Source) -> Bool {
  2 * own.height() < Int(@saturation) - Int(own.sky)
}

// Drift mustn't take the star off the frame.
fn Rules.is_central(self, own: Source) -> Bool {
  (across, down) = (@frame.width.ceil_div(10), @frame.height.ceil_div(10))
  across <= own.at.x < @frame.width - across and down <= own.at.y < @frame.height - down
}

fn Rules.stands_alone(self, own: Source, shown: [Source]) -> Bool {
  proved require every i in 1..shown.size { shown[i - 1].at.y <= shown[i].at.y }
  claim result == every other in shown { not @is_neighbor(own, other) }

  first = first_from_row(shown, own.at.y - 2 * @radius)
  end = first_from_row(shown, own.at.y + 2 * @radius + 1)
  for i in first..end {
    if @is_crowded_by(own, shown[i]) { return false }
  }

  true
}

fn first_from_row(shown: [Source], y: Int) -> Int {
  proved require every i in 1..shown.size { shown[i - 1].at.y <= shown[i].at.y }
  claim 0 <= result <= shown.size
  claim every i in 0..shown.size { (shown[i].at.y < y) == (i < result) }

  shown.partition_point(other => other.at.y < y)
}
