// Rounds a figure without hiding which side of a limit it's on.

// `to_fixed` allows no more.
const max_places = 100

// Writes `value` with `usual` decimal places, or as many more as it takes to tell it from `limit`.
pub fn apart_from(value: F64, limit: F64, usual: Int) -> Text {
  var places = usual
  while places < max_places and value.to_fixed(places) == limit.to_fixed(places) { places += 1 }
  value.to_fixed(places)
}

test apart_from {
  0.54, 0.7, 2    => "0.54"
  0.698, 0.7, 2   => "0.698"
  0.69999, 0.7, 2 => "0.69999"
  16.04, 16.0, 1  => "16.04"
  0.003, 0.0, 2   => "0.003"
}
