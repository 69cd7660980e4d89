// Chooses which of a night's frames to stack, and how much each should count.
import ./exposure { Exposure }
import ./faults { Fault, Limits, Scores, Stars }
import ./sharpness
import ./standard { Standard }

pub type Faults = List<Fault> where it.size > 0

// A kept frame has its weight, which is 1 for the best frame through its filter.
pub type Verdict = kept(F64) | rejected(Faults)

pub fn Verdict.weight(self) -> F64? {
  if self is :kept(weight) { weight } else { none }
}

// Says why a frame was rejected, or returns none if it was kept.
pub fn Verdict.reason(self) -> Text? {
  claim (self is :rejected(_)) == (result is some(text) and not text.is_empty())

  :rejected(found) = self else return none
  var text = found[0].reason()
  for fault in found[1..] { text.add("; {fault.reason()}") }
  text
}

pub data Judged { exposure: read Exposure, scores: Scores, verdict: Verdict }

pub fn judge_night(exposures: [Exposure], limits: Limits) -> List<Judged> {
  // Every frame gets a verdict.
  claim result.size == exposures.size
  claim every i in 0..result.size { identical(result[i].exposure, exposures[i]) }

  // A frame is kept exactly when its scores are within the limits.
  claim every frame in result {
    (frame.verdict is :kept(_)) == faults.is_within(frame.scores, limits)
  }

  // Its scores are its own, and each reason for rejecting it is true of them.
  claim every frame in result { are_scores_of(frame.scores, frame.exposure) }
  claim every frame in result {
    if frame.verdict is :rejected(found) {
      every fault in found { faults.is_true_of(fault, frame.scores, limits) }
    }
  }

  // None of its faults is left out.
  claim every frame in result {
    if frame.verdict is :rejected(found) {
      frame.scores.is_overexposed or faults.are_all_listed(found, frame.scores, limits)
    }
  }

  // Whatever the scores and the other frames are, a kept frame's own stars aren't too elongated.
  claim every frame in result {
    if frame.verdict is :kept(_) {
      frame.exposure.stars.sharpness is some(shape) and shape.elongation <= limits.max_elongation
    }
  }

  // Fewer than half of the stars that were measured in a kept frame are past the limit.
  claim every frame in result {
    if frame.verdict is :kept(_) {
      sharpness.are_most_within(frame.exposure.stars.stars, limits.max_elongation)
    }
  }

  // Though a black frame may have no transparency, a kept frame has one that's within the limit.
  claim every frame in result {
    if frame.verdict is :kept(_) {
      frame.scores.stars is some(stars)
        and stars.transparency is some(share)
        and share >= limits.min_transparency
    }
  }

  // No kept frame has too many black pixels.
  claim every frame in result {
    if frame.verdict is :kept(_) {
      F64(frame.exposure.black_pixels) / F64(frame.exposure.pixels) <= limits.max_black
    }
  }

  // A frame's noise is compared with the best exactly when it doesn't have too many.
  claim every frame in result {
    (frame.scores.noise_ratio is not none) == (frame.scores.black_share <= limits.max_black)
  }

  // A kept frame's weight is above 0 and at most 1, and some kept frame through its filter has 1.
  claim every frame in result {
    if frame.verdict is :kept(weight) { 0.0 < weight <= 1.0 }
  }

  claim every frame in result {
    if frame.verdict is :kept(_) {
      any best in result {
        best.exposure.filter == frame.exposure.filter and best.verdict.weight() == 1.0
      }
    }
  }

  // Filters pass different amounts of light, so frames are only compared within one.
  groups = groups_of(exposures, limits)
  exposures.map(exposure => {
    group = groups.get(exposure.filter) else panic("every filter has a group")
    group.judge(exposure, limits)
  })
}

fn groups_of(exposures: [Exposure], limits: Limits) -> Map<Text, Group> {
  claim every filter, group in result { group.has_best_of(exposures, filter, limits) }
  claim every _, group in result { identical(group.standard.max_black, limits.max_black) }

  var groups = Map<Text, Group>()
  for filter, members in exposures.group_by(exposure => exposure.filter) {
    group = Group(members, limits)
    prove every exposure in exposures {
      if exposure.filter == filter {
        any member in members { identical(member, exposure) }
      }
    }

    prove every member in members {
      member.filter == filter and any exposure in exposures { identical(member, exposure) }
    }

    groups[filter] = group
  }

  groups
}

// No kept frame through this filter is worth more than `best_worth`, and one is worth just that.
spec fn Group.has_best_of(self, exposures: [Exposure], filter: Str, limits: Limits) -> Bool {
  (every exposure in exposures {
    if exposure.filter == filter and kept_worth(exposure, @standard, limits) is some(own) {
      @best_worth is some(best) and own <= best
    }
  })
    and if @best_worth is some(best) {
      any exposure in exposures {
        exposure.filter == filter and kept_worth(exposure, @standard, limits) == best
      }
    } else {
      true
    }
}

// This covers the scores that don't depend on the other frames.
spec fn are_scores_of(scores: Scores, exposure: Exposure) -> Bool {
  stars = exposure.stars.stars
  identical(scores.stars?.sharpness, exposure.stars.sharpness)
    and (if scores.stars is some(seen) { seen.jump == exposure.jump } else { true })
    and (scores.stars is none) == sharpness.are_too_few(stars)
    and scores.marked == stars.size
    and scores.measured == stars.count(star => star is :measured(_))
    and scores.saturated == stars.count(star => star is :saturated(_))
    and identical(scores.black_share, F64(exposure.black_pixels) / F64(exposure.pixels))
    and scores.is_overexposed == (exposure.saturated_pixels > exposure.pixels / 2)
}

// `best_worth` is that of the best kept frame, if any is kept.
type Group { standard: Standard, best_worth: Worth? }

fn Group.new(exposures: [Exposure], limits: Limits) -> Group {
  claim identical(result.standard.max_black, limits.max_black)
  claim every exposure in exposures {
    if kept_worth(exposure, result.standard, limits) is some(own) {
      result.best_worth is some(best) and own <= best
    }
  }

  claim if result.best_worth is some(best) {
    any exposure in exposures { kept_worth(exposure, result.standard, limits) == best }
  }

  standard = Standard(exposures, limits.max_black)
  var best_worth: Worth? = none
  for exposure in exposures {
    own = kept_worth(exposure, standard, limits) else continue
    if not (best_worth is some(best) and own <= best) { best_worth = own }
  }

  Group { standard, best_worth }
}

// Returns none if the frame is rejected.
fn kept_worth(exposure: Exposure, standard: Standard, limits: Limits) -> Worth? {
  scores = score(exposure, standard)
  if faults.find(scores, limits).is_empty() { worth(exposure, scores) } else { none }
}

// Within these bounds, the division can't underflow.
fn weight_of(own: F64, best: F64) -> F64 {
  proved require 1e-50 <= own <= 1e50, 1e-50 <= best <= 1e50
  claim if own <= best { 0.0 < result <= 1.0 }
  claim if own == best { result == 1.0 }

  prove own / best >= 1e-101
  own / best
}

fn Group.judge(self, exposure: Exposure, limits: Limits) -> Judged {
  from exposure
  claim (result.verdict is :kept(_)) == (kept_worth(exposure, @standard, limits) is not none)
  claim if result.verdict is :kept(weight) {
    kept_worth(exposure, @standard, limits) is some(own)
      and @best_worth is some(best)
      and (if own <= best { 0.0 < weight <= 1.0 } else { true })
      and (if own == best { weight == 1.0 } else { true })
  }

  scores = score(exposure, @standard)
  found = faults.find(scores, limits)
  verdict: Verdict = if found.is_empty() {
    :kept(weight_of(worth(exposure, scores), @best_worth else panic("this frame is kept")))
  } else {
    :rejected(found)
  }

  Judged { exposure, scores, verdict }
}

fn score(exposure: Exposure, standard: Standard) -> Scores {
  Scores {
    stars: exposure.stars.sharpness.map(shape => Stars {
      sharpness: shape,
      transparency: standard.transparency(exposure),
      standard_width: standard.width else panic("this frame has a width"),
      jump: exposure.jump,
    }),
    marked: exposure.stars.marked(),
    measured: exposure.stars.measured(),
    saturated: exposure.stars.saturated(),
    noise_ratio: standard.noise_ratio(exposure),
    black_share: exposure.black_share(),
    is_overexposed: exposure.saturated_pixels > exposure.pixels / 2,
  }
}

// Frames of 16-bit pixels, exposed for a microsecond to a day, are worth from 1e-45 to 1e34.
type Worth = F64 where 1e-50 <= it <= 1e50

// The square of a faint star's signal-to-noise ratio, up to a constant. Weighing frames by that
// gives the deepest stack, once they've been scaled to the same brightness.
fn worth(exposure: Exposure, scores: Scores) -> Worth {
  stars = scores.stars else panic("a kept frame has stars")
  transparency = stars.transparency else panic("a kept frame has a say in the best light")
  signal_to_noise = transparency * exposure.duration.float_seconds() / exposure.noise
  signal_to_noise * signal_to_noise * stars.sharpness.score()
}
