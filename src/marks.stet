// Reads the list of marked stars. Each line has a star's x and y, and a # starts a comment.
must not panic

// A pixel's column and row, counted from 0.
pub data Point { x: Int, y: Int }

pub data InvalidLine { line_number: Int }

// A star that's marked twice is only listed once.
pub fn parse(text: Str) -> List<Point> {
  claim never panics
  claim if succeeds {
    every mark in result { result.count(other => other == mark) == 1 }
  }

  var marks = List<Point>()
  for index, line in text.trim_prefix("\u{feff}").lines() {
    content = line.cut('#').0
    if content.is_blank() { continue }
    marks.push_unique(parse_point(content) else fail InvalidLine { line_number: index + 1 })
  }

  marks
}

fn parse_point(text: Str) -> Point? {
  spaced = text.replace(",", " ")
  [x, y] = spaced.words().list() else return none
  Point { x: try parse_coordinate(x), y: try parse_coordinate(y) }
}

// FITS viewers put the center of the first pixel at 1.
fn parse_coordinate(word: Str) -> Int? {
  number = try word.to_float()
  pixel = try number.round().to_int(1, 1 << 31)
  pixel - 1
}

expect parse("# M 31\n10 20\r\n\n 3.6,\t4.2  # faint\n10.1 20")
  == [Point { x: 9, y: 19 }, Point { x: 3, y: 3 }]

expect parse("") == []

expect parse("1 1\n{each("5", "1 2 3", "a b", "0 5", "-3 5", "1e30 5")}") fails InvalidLine {
  line_number: 2,
}
