// Chooses which of a night's frames to stack, and how much each should count.
import ./clipping { is_over_a_tenth_saturated, share_at_zero }
import ./exposure { Exposure }
import ./faults { Fault, Limits, Scores, Stars }
import ./sharpness
import ./standard { Standard }
import ./top_up { Candidate, Worth }

pub type Faults = List<Fault> where it.size > 0

// A kept frame has its weight, which is 1 for the best frame through its filter. If it was taken
// back, `despite` has the faults that it would have been rejected for.
pub type Verdict = kept(weight: F64, despite: List<Fault>) | rejected(Faults)

pub fn Verdict.weight(self) -> F64? {
  if self is :kept(weight, _) { weight } else { none }
}

pub fn Verdict.faults(self) -> [Fault] {
  match self {
    :kept(_, despite) => despite
    :rejected(found) => found
  }
}

// Says why a frame was rejected, or returns none if it was kept.
pub fn Verdict.reason(self) -> Text? {
  claim (self is :rejected(_)) == (result is some(text) and not text.is_empty())

  :rejected(found) = self else return none
  reason_for(found)
}

pub fn reason_for(found: [Fault]) -> Text {
  require found.size > 0
  claim not result.is_empty()

  var text = found[0].reason()
  for fault in found[1..] { text.add("; {fault.reason()}") }
  text
}

pub data Judged { exposure: read Exposure, scores: Scores, verdict: Verdict }

// A filter whose sound frames add up to less than `min_time` is topped up with its best others.
pub fn judge_night(exposures: [Exposure], limits: Limits, min_time: Duration = 0s) -> List<Judged> {
  // Every frame gets a verdict.
  claim result.size == exposures.size
  claim every i in 0..result.size { identical(result[i].exposure, exposures[i]) }

  // A frame has no fault exactly when its scores are within the limits, and then it's kept.
  claim every frame in result {
    frame.verdict.faults().is_empty() == faults.is_within(frame.scores, limits)
  }

  // With no least time, no other frame is kept.
  claim every frame in result {
    if min_time <= 0s {
      (frame.verdict is :kept(_, _)) == faults.is_within(frame.scores, limits)
    }
  }

  // Nothing is taken back for a filter whose sound frames are enough.
  claim every frame in result {
    if frame.verdict is :kept(_, despite) and not despite.is_empty() {
      sound_time(result, frame.exposure.filter, limits) < min_time.micros()
    }
  }

  // A frame that's only soft, hazy or noisy is only rejected if its filter has enough.
  claim every frame in result {
    if frame.verdict is :rejected(found)
        and found.all(fault => fault is :poor_focus(_, _) | :haze(_, _) | :bright_sky(_, _))
        and frame.exposure.stars.sharpness is some(shape)
        and shape.length() <= F64(limits.radius) {
      kept_time(result, frame.exposure.filter) >= min_time.micros()
    }
  }

  // However short its filter is, no kept frame is doubled or over a tenth saturated, or has stars
  // that are too long to show their elongation.
  claim every frame in result {
    if frame.verdict is :kept(_, _) {
      frame.exposure.stars.jump is none
        and not is_over_a_tenth_saturated(frame.exposure.stats.clipping)
        and frame.exposure.stars.sharpness is some(shape)
        and shape.length() <= F64(limits.radius)
    }
  }

  // The least time has no part in the scores.
  claim every i in 0..result.size {
    identical(result[i].scores, score_night(exposures, limits.max_black)[i])
  }

  // Its scores are its own, and each of its faults is true of them.
  claim every frame in result { are_scores_of(frame.scores, frame.exposure) }
  claim every frame in result {
    every fault in frame.verdict.faults() { faults.is_true_of(fault, frame.scores, limits) }
  }

  // One that's over a tenth saturated has just that fault.
  claim every frame in result {
    if is_over_a_tenth_saturated(frame.exposure.stats.clipping) {
      frame.verdict.faults() is [:overexposed]
    }
  }

  // None of any other's faults is left out.
  claim every frame in result {
    is_over_a_tenth_saturated(frame.scores.clipping)
      or faults.are_all_listed(frame.verdict.faults(), frame.scores, limits)
  }

  // Whatever the scores and the other frames are, a kept frame's own stars aren't too elongated.
  claim every frame in result {
    if frame.verdict is :kept(_, _) {
      frame.exposure.stars.sharpness is some(shape) and shape.elongation <= limits.max_elongation
    }
  }

  // Fewer than half of the stars that were measured in a kept frame are past the limit.
  claim every frame in result {
    if frame.verdict is :kept(_, _) {
      sharpness.are_most_within(frame.exposure.stars.stars, limits.max_elongation)
    }
  }

  // Though a black frame may have no transparency, a kept frame has one. It's within the limit,
  // unless the frame is kept despite haze.
  claim every frame in result {
    if frame.verdict is :kept(_, despite) {
      frame.scores.stars is some(stars)
        and stars.transparency is some(share)
        and (share >= limits.min_transparency or despite.any(fault => fault is :haze(_, _)))
    }
  }

  // No kept frame has too many black pixels.
  claim every frame in result {
    if frame.verdict is :kept(_, _) {
      share_at_zero(frame.exposure.stats.clipping) <= limits.max_black
    }
  }

  // A frame's noise is compared with the best exactly when it's neither black nor overexposed.
  claim every frame in result {
    (frame.scores.noise_ratio is not none)
      == (share_at_zero(frame.scores.clipping) <= limits.max_black
        and not is_over_a_tenth_saturated(frame.scores.clipping))
  }

  // A kept frame's weight is above 0 and at most 1, and some kept frame through its filter has 1.
  claim every frame in result {
    if frame.verdict is :kept(weight, _) { 0.0 < weight <= 1.0 }
  }

  claim every frame in result {
    if frame.verdict is :kept(_, _) {
      any best in result {
        best.exposure.filter == frame.exposure.filter and best.verdict.weight() == 1.0
      }
    }
  }

  scores = score_night(exposures, limits.max_black)
  var candidates = List.filled_by(exposures.size, i => candidate(exposures[i], scores[i], limits))
  top_up.take_back(edit candidates, min_time.micros())

  best = best_by_filter(candidates)
  judged = List.filled_by(exposures.size, i => {
    found = faults.find(scores[i], limits)
    verdict: Verdict = match candidates[i].kept_worth() {
      some(own) => :kept(weight_of(own, best[exposures[i].filter]), found)
      none => :rejected(found)
    }

    Judged { exposure: exposures[i], scores: scores[i], verdict }
  })

  // Without this step, the claims about time take a long search.
  prove every filter: Text {
    kept_time(judged, filter) == top_up.kept_time(candidates, filter)
  }

  judged
}

spec fn sound_time(frames: [Judged], filter: Str, limits: Limits) -> Int {
  frames.sum(frame => {
    is_counted = frame.exposure.filter == filter and faults.is_within(frame.scores, limits)
    if is_counted { frame.exposure.duration.micros() } else { 0 }
  })
}

spec fn kept_time(frames: [Judged], filter: Str) -> Int {
  frames.sum(frame => {
    is_counted = frame.exposure.filter == filter and frame.verdict is :kept(_, _)
    if is_counted { frame.exposure.duration.micros() } else { 0 }
  })
}

// A frame that's kept with no least time is kept with any, and no frame's measurements change.
pub proof fn topping_up_only_adds(exposures: [Exposure], limits: Limits, min_time: Duration) {
  claim if judge_night(exposures, limits, 0s) returns without
      and judge_night(exposures, limits, min_time) returns topped_up {
    topped_up.size == without.size and every i in 0..without.size {
      identical(topped_up[i].exposure, without[i].exposure)
        and identical(topped_up[i].scores, without[i].scores)
        and (topped_up[i].verdict is :kept(_, _) or without[i].verdict is :rejected(_))
    }
  }
}

fn candidate(exposure: Exposure, scores: Scores, limits: Limits) -> Candidate {
  Candidate {
    filter: exposure.filter,
    micros: exposure.duration.micros(),
    worth: if faults.may_be_kept(scores, limits) { some(worth(exposure, scores)) } else { none },
    is_kept: faults.find(scores, limits).is_empty(),
  }
}

fn score_night(exposures: [Exposure], max_black: F64) -> List<Scores> {
  claim result.size == exposures.size
  claim every i in 0..result.size { are_scores_of(result[i], exposures[i]) }
  claim every scores in result {
    (scores.noise_ratio is not none)
      == (share_at_zero(scores.clipping) <= max_black
        and not is_over_a_tenth_saturated(scores.clipping))
  }

  standards = standard.by_filter(exposures, max_black)
  exposures.map(exposure => score(exposure, standards[exposure.filter]))
}

// This covers the scores that don't depend on the other frames.
spec fn are_scores_of(scores: Scores, exposure: Exposure) -> Bool {
  stars = exposure.stars.stars
  identical(scores.stars?.sharpness, exposure.stars.sharpness)
    and (if scores.stars is some(seen) { seen.jump == exposure.stars.jump } else { true })
    and (scores.stars is none) == sharpness.are_too_few(stars)
    and scores.marked == stars.size
    and scores.measured == stars.count(star => star is :measured(_))
    and scores.saturated == stars.count(star => star is :saturated(_))
    and scores.clipping == exposure.stats.clipping
}

// Returns the worth of each filter's best kept frame.
fn best_by_filter(frames: [Candidate]) -> Map<Text, Worth> {
  claim every frame in frames {
    if frame.kept_worth() is some(own) { result.get(frame.filter) is some(best) and own <= best }
  }

  claim every filter, best in result {
    any frame in frames { frame.filter == filter and frame.kept_worth() == best }
  }

  var bests = Map<Text, Worth>()
  for frame in frames {
    own = frame.kept_worth() else continue
    if not (bests.get(frame.filter) is some(best) and own <= best) { bests[frame.filter] = own }
  }

  bests
}

// Within these bounds, the division can't underflow.
fn weight_of(own: F64, best: F64) -> F64 {
  proved require 1e-50 <= own <= 1e50, 1e-50 <= best <= 1e50
  claim if own <= best { 0.0 < result <= 1.0 }
  claim if own == best { result == 1.0 }

  prove own / best >= 1e-101
  own / best
}

fn score(exposure: Exposure, standard: Standard) -> Scores {
  Scores {
    stars: exposure.stars.sharpness.map(shape => Stars {
      sharpness: shape,
      transparency: standard.transparency(exposure),
      // If only overexposed frames have a width, each is its own standard.
      standard_width: standard.width else shape.width,
      jump: exposure.stars.jump,
    }),
    marked: exposure.stars.marked(),
    measured: exposure.stars.measured(),
    saturated: exposure.stars.saturated(),
    noise_ratio: standard.noise_ratio(exposure),
    clipping: exposure.stats.clipping,
  }
}

// The square of a faint star's signal-to-noise ratio, up to a constant. Weighing frames by that
// gives the deepest stack, once they've been scaled to the same brightness.
fn worth(exposure: Exposure, scores: Scores) -> Worth {
  stars = scores.stars else panic("a kept frame has stars")
  transparency = stars.transparency else panic("a kept frame has a say in the best light")
  signal_to_noise = transparency * exposure.duration.float_seconds() / exposure.stats.noise
  signal_to_noise * signal_to_noise * stars.sharpness.score()
}
