// Reads the list of marked stars. Each line has a star's x and y, or a filter's name in brackets,
// which starts that filter's section. A # starts a comment.
must not panic

import system
import ./point { Point }

// Any star would match a lone mark, and any pair matches itself upside down.
pub const min_marks = 3

// A section is named by its heading, which is none for the marks before the first.
pub type Mistake = invalid_line(Int) | repeated_section(Text) | too_few(Text?)

pub fn Mistake.message(self) -> Text {
  match self {
    :invalid_line(number) => "line {number} isn't an x and a y, counted from 1"
    :repeated_section(name) => "{name} has two sections"
    :too_few(none) => "mark at least {min_marks} stars"
    :too_few(some(name)) => "mark at least {min_marks} stars for {name}"
  }
}

// `usual` serves each filter that has no section.
pub type Marks { usual: List<Point> = [], sections: Map<Text, List<Point>> = Map() }
  claim are_none_or_enough(@usual)
  claim every _, points in @sections { are_none_or_enough(points) }

pub spec fn are_none_or_enough(points: [Point]) -> Bool {
  (points.size == 0 or points.size >= 3) and are_apart(points)
}

// Whether each is over 6 pixels from all of the others.
pub spec fn are_apart(points: [Point]) -> Bool {
  every j in 0..points.size {
    every i in 0..j { squared_distance(points[i], points[j]) > 36 }
  }
}

spec fn squared_distance(a: Point, b: Point) -> Int {
  (a.x - b.x) * (a.x - b.x) + (a.y - b.y) * (a.y - b.y)
}

pub fn Marks.is_blank(self) -> Bool { @usual.is_empty() and @sections.is_empty() }

pub fn Marks.for_filter(self, filter: Str) -> [Point] {
  claim are_none_or_enough(result)

  if @sections.get(heading(filter)) is some(points) { points } else { @usual }
}

// A star that's marked twice in a section is only listed once, at its first mark.
pub fn parse(text: Str) -> Marks {
  claim never panics

  var marks = Marks {}, section: Text? = none, points = List<Point>()
  for index, line in text.trim_prefix("\u{feff}").lines() {
    if parse_heading(line) is some(next) {
      marks.add(replace(edit section, next), replace(edit points, []))
      continue
    }

    content = line.cut('#').0
    if content.is_blank() { continue }
    mark = parse_point(content) else fail Mistake.invalid_line(index + 1)
    push_if_new(edit points, mark)
  }

  marks.add(section, points)
  marks
}

// Adds a mark, unless its star already has one.
pub fn push_if_new(edit points: List<Point>, mark: Point) {
  if not points.any(earlier => is_same_star(earlier, mark)) { points.push(mark) }
}

// Marks that are at most this many pixels apart are on the same star.
const star_span = 6

fn is_same_star(a: Point, b: Point) -> Bool {
  claim result == (squared_distance(a, b) <= 36)

  (x, y) = (i128(a.x) - i128(b.x), i128(a.y) - i128(b.y))
  -star_span <= x <= star_span
    and -star_span <= y <= star_span
    and x * x + y * y <= star_span * star_span
}

fn Marks.add(edit self, section: Text?, take points: List<Point>) {
  proved require are_apart(points)

  if section is some(name) and @sections.has(name) { fail Mistake.repeated_section(name) }
  if 0 < points.size < min_marks { fail Mistake.too_few(section) }
  if section is some(name) { @sections[name] = points } else { @usual = points }
}

// A filter's name may have brackets or a # of its own, as [OIII] does.
fn parse_heading(line: Str) -> Text? {
  var name = "", rest = try line.trim().strip_prefix("[")
  while rest.cut(']') is (before, some(after)) {
    name.add(before)
    if after.cut('#').0.is_blank() { return "[{name.trim()}]" }
    name.add("]")
    rest = after
  }

  none
}

// Returns the line that starts a filter's section. No two filters have the same one, and whatever
// would end the line or the name early is escaped.
pub fn heading(filter: Str) -> Text {
  var name = "", is_after_bracket = false
  for c in filter.replace(`\x`, `\x5cx`).chars {
    if c == '#' and is_after_bracket { name.add(`\x23`) } else { name.add(printable(c)) }
    if c == ']' { is_after_bracket = true }
  }

  "[{name}]"
}

pub fn printable(c: Char) -> Text {
  if not c.is_unsafe_to_print() { return "{c}" }
  system.raw_name_bytes("{c}").map(byte => "\\x{byte.hex(2)}").join("")
}

fn parse_point(text: Str) -> Point? {
  spaced = text.replace(",", " ")
  [x, y] = spaced.words().list() else return none
  Point { x: try parse_coordinate(x), y: try parse_coordinate(y) }
}

// FITS viewers put the center of the first pixel at 1.
fn parse_coordinate(word: Str) -> Int? {
  number = try word.to_float()
  pixel = try number.round().to_int(1, 1 << 31)
  pixel - 1
}
