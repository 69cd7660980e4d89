import ./faults
import ./nights { Weather, any_min_time, any_night, exposure_under, usual_limits }

// An empty cell stands for none.
fn is_within(cell: Str, error: F64, value: F64?) -> Bool {
  exact = value else return cell.is_empty()
  cell.to_float() is some(shown) and (shown - exact).abs() <= 1.001 * error
}

test "each column has the frame's own figure" (seed: u32) {
  exposures = any_night(seed)
  frames = cull.judge_night(exposures, usual_limits, any_min_time(seed))
  rows = csv.rows(csv_text(frames, []), ',')
  expect rows.size == 1 + frames.size

  for i, frame in frames {
    (exposure, shape) = (exposures[i], exposures[i].stars.sharpness)
    cells = Map.of_pairs(List.filled_by(rows[0].size, at => (rows[0][at], rows[1 + i][at])))
    expect cells.size == 16 and rows[1 + i].size == 16
    expect cells["file"] == exposure.name and cells["filter"] == exposure.filter
    expect time.parse(cells["start"]) == exposure.start
    expect cells["seconds"].to_int() == exposure.duration.seconds()
    expect cells["stars"].to_int() == exposure.stars.measured()
    expect cells["saturated_stars"].to_int() == exposure.stars.saturated()
    expect cells["pixel_sum"].to_int() == exposure.stats.pixel_sum
    expect cells["saturated_pixels"].to_int() == exposure.stats.clipping.saturated
    expect is_within(cells["noise"], 0.0005, exposure.stats.noise)
    expect is_within(cells["width"], 0.0005, shape?.width)
    expect is_within(cells["elongation"], 0.0, shape?.elongation)
    expect is_within(cells["sharpness"], 0.0005, shape.map(found => found.score()))
    expect is_within(cells["transparency"], 0.0005, frame.scores.stars?.transparency)

    match frame.verdict {
      :kept(weight, _) => {
        expect cells["kept"] == "yes" and cells["reason"] == ""
        expect is_within(cells["weight"], 5e-7, weight)
      }
      :rejected(found) => {
        expect cells["kept"] == "no" and cells["weight"] == ""
        expect cells["reason"] == found.map(fault => fault.reason()).join("; ")
      }
    }
  }
}

test "a kept frame's weight never reads as 0" {
  exposures = [
    exposure_under(Weather { seconds: 86_400 }),
    exposure_under(Weather { seconds: 1, flux: 100.0 }),
  ]
  frames = cull.judge_night(exposures, faults.Limits { ..usual_limits, min_transparency: 0.0 })
  expect csv.rows(csv_text(frames, []), ',')[2][1..3].join(" ") == "yes 0.0000001"
}
