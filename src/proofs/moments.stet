// Why summing each column first gives the plain moments.
part of moments

// The sums of a column's weights, and of those times y and y squared.
spec data Column { total: Int, by_y: Int, by_yy: Int }

// This covers the rows from `top` up to `end`.
spec fn column(light: [Light], side: Int, floor: Int, x: Int, top: Int, end: Int) -> Column {
  decreases end - top

  if end <= top { return Column { total: 0, by_y: 0, by_yy: 0 } }
  y = end - 1
  (before, weight) = (column(light, side, floor, x, top, y), weight_at(light, side, floor, x, y))
  Column {
    total: before.total + weight,
    by_y: before.by_y + weight * y,
    by_yy: before.by_yy + weight * (y * y),
  }
}

spec fn is_column(sums: Column, total: Int, by_y: Int, by_yy: Int) -> Bool {
  sums.total == total and sums.by_y == by_y and sums.by_yy == by_yy
}

proof fn column_fits(light: [Light], side: Int, floor: Int, x: Int, top: Int, end: Int) {
  require floor >= 0, -255 <= top <= end <= 256
  decreases end - top

  spec sums = column(light, side, floor, x, top, end)
  claim 0 <= sums.total <= (end - top) * (1 << 31)
  claim -(end - top) * (1 << 39) <= sums.by_y <= (end - top) * (1 << 39)
  claim 0 <= sums.by_yy <= (end - top) * (1 << 47)

  if top < end { column_fits(light, side, floor, x, top, end - 1) }
}

proof fn column_grows(
  light: [Light],
  side: Int,
  floor: Int,
  x: Int,
  top: Int,
  y: Int,
  weight: Int,
  total: Int,
  by_y: Int,
  by_yy: Int,
) {
  require floor >= 0, -255 <= top <= y <= 255, weight == weight_at(light, side, floor, x, y)
  require is_column(column(light, side, floor, x, top, y), total, by_y, by_yy)
  claim is_column(
    column(light, side, floor, x, top, y + 1),
    total + weight,
    by_y + weight * y,
    by_yy + weight * (y * y),
  )
  claim 0 <= total + weight <= 1 << 40,
    -(1 << 48) <= by_y + weight * y <= 1 << 48,
    0 <= by_yy + weight * (y * y) <= 1 << 56

  column_fits(light, side, floor, x, top, y + 1)
}

// The part of a plain moment that's in the first `count` columns.
spec fn first_columns(
  light: [Light],
  side: Int,
  reach: Int,
  floor: Int,
  count: Int,
  term: fn(Int, Int) -> Int,
) -> Int {
  range_list(-reach, count - reach).sum(x => {
    range_list(-reach, reach + 1).sum(y => weight_at(light, side, floor, x, y) * term(x, y))
  })
}

proof fn column_gives_terms(light: [Light], side: Int, floor: Int, x: Int, top: Int, end: Int) {
  require top <= end
  decreases end - top

  spec sums = column(light, side, floor, x, top, end)
  spec rows = range_list(top, end)
  claim rows.sum(y => weight_at(light, side, floor, x, y) * 1) == sums.total
  claim rows.sum(y => weight_at(light, side, floor, x, y) * x) == sums.total * x
  claim rows.sum(y => weight_at(light, side, floor, x, y) * y) == sums.by_y
  claim rows.sum(y => weight_at(light, side, floor, x, y) * (x * x)) == sums.total * x * x
  claim rows.sum(y => weight_at(light, side, floor, x, y) * (x * y)) == sums.by_y * x
  claim rows.sum(y => weight_at(light, side, floor, x, y) * (y * y)) == sums.by_yy

  if top < end { column_gives_terms(light, side, floor, x, top, end - 1) }
}
