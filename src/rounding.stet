// Turns a measurement into the nearest whole number.

pub fn rounded(measurement: F64) -> Int {
  measurement.round().to_int() else panic("what's measured in 16-bit pixels is finite")
}
