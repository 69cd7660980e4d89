expect parse("# M 31\n10 20\r\n\n 3.6,\t7.2  # faint\n10.1 20\n1 1").for_filter(each("", "Ha"))
  == [Point { x: 9, y: 19 }, Point { x: 3, y: 6 }, Point { x: 0, y: 0 }]

expect parse("").is_blank()
expect not parse("[Ha]\n# none\n").is_blank()

expect parse(
  "1 1\n{each("5", "1 2 3", "a b", "0 5", "-3 5", "1e30 5", "[Ha", "[Ha] 1 2")}"
) fails Mistake.invalid_line(2)

// Three marks in this column.
fn column(x: Int) -> Text { "{x + 1} 1\n{x + 1} 8\n{x + 1} 15\n" }

fn column_for(filter: Str, text: Str) -> Int? { parse(text).for_filter(filter).first()?.x }

test "a filter gets its own section, or else the marks before the first" {
  sections = " [ Ha ] # my [best]\r\n{column(1)}[]\n{column(2)}[OIII]\n"
  filters = ["Ha", "", "OIII", "ha", "L"]
  expect filters.map(filter => column_for(filter, column(0) + sections)) == [1, 2, none, 0, 0]
  expect filters.map(filter => column_for(filter, sections)) == [1, 2, none, none, none]
}

test "one or two different marks are refused wherever they are" {
  few = each("1 1\n", "1 1\n2 2\n", "1 1\n2 2\n1.1 1\n", "1 1\n9 9\n", "1 1\n9 9\n7 1\n")
  expect parse("{few}[L]\n{column(1)}") fails Mistake.too_few(none)
  expect parse("[Ha]\n{few}[L]\n{column(1)}") fails Mistake.too_few("[Ha]")
  expect parse("{column(1)}[Ha]\n{few}") fails Mistake.too_few("[Ha]")
}

type Place = Int where 1 <= it <= 20

test "a mark counts unless it's within 6 pixels of an earlier one that does" (
  places: List<(Place, Place)>,
) {
  var text = "[L]\n1 1\n10 10\n20 20\n[Ha]\n", counted = List<Point>()
  for (x, y) in places {
    text.add("{x}.4 {y - 1}.6\n")
    if counted.all(mark => F64(mark.x + 1 - x).hypot(F64(mark.y + 1 - y)) > 6.0) {
      counted.push(Point { x: x - 1, y: y - 1 })
    }
  }

  if counted.size is 1 | 2 {
    expect parse(text) fails Mistake.too_few("[Ha]")
  } else {
    expect parse(text).for_filter("Ha") == counted
  }
}

test "a repeated section is refused, even an empty one" {
  (name, body) = (each("[Ha]", "[]"), each("", column(1)))
  expect parse("{name}\n{body}[L]\n{name}\n{body}") fails Mistake.repeated_section(name)
}

test heading {
  "Ha #2"  => "[Ha #2]"
  "[OIII]" => "[[OIII]]"
  `a\b`    => `[a\b]`
  "a] #b"  => `[a] \x23b]`
  "a\nb"   => `[a\x0ab]`
  `a\x0ab` => `[a\x5cx0ab]`
}

type Piece = Int where 0 <= it < 12

// A header's value is trimmed, and may hold anything else.
fn filter_of(pieces: [Piece]) -> Text {
  texts = ["[", "]", "#", " ", "\n", "\r", `\`, "x", "0a", "23", "5c", "é"]
  pieces.map(piece => texts[piece]).join("").trim()
}

test "any two filters' sections are read back apart" (a: List<Piece>, b: List<Piece>) {
  (first, second) = (filter_of(a), filter_of(b))
  if first == second { return }
  text = "{heading(first)}\n{column(1)}{heading(second)}\n{column(2)}"
  expect (column_for(first, text), column_for(second, text)) == (some(1), some(2))
}
