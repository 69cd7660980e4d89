import ./exposure { Exposure }
import ./nights { Weather, exposure_under, usual_limits }

const good = Weather { seconds: 60 }
const windy = Weather { seconds: 60, elongation: 2.0 }
const windy_haze = Weather { ..windy, flux: 100.0 }

// Takes each frame's starting minute, and returns each spell's condition, minutes and frames.
fn spells(shots: [(Int, Weather)]) -> List<(Condition, Int, Int, Int)> {
  exposures = shots.map(((minute, weather)) => {
    Exposure { ..exposure_under(weather), start: Moment.epoch() + 1m * minute }
  })

  spells_of(cull.judge_night(exposures, usual_limits)).map(spell => {
    (spell.condition, spell.start.seconds() / 60, spell.end.seconds() / 60, spell.frames)
  })
}

test "a spell ends when the main fault changes" {
  expect spells([(0, good), (2, good), (4, windy), (6, windy_haze), (8, good)])
    == [(:usable, 0, 3, 2), (:trailing, 4, 7, 2), (:usable, 8, 9, 1)]
}

test "a long pause ends a spell" {
  expect spells([(0, good), (16, good), (33, good)]) == [(:usable, 0, 17, 2), (:usable, 33, 34, 1)]
}

test "frames may overlap, and there may be none" {
  expect spells([(0, Weather { seconds: 600 }), (0, good)]) == [(:usable, 0, 10, 2)]
  expect spells([]) == []
}
