// Takes back the best of a filter's rejected frames, if its kept ones add up to too little time.

// Frames of 16-bit pixels, exposed for a microsecond to a day, are worth from 1e-45 to 1e34.
pub type Worth = F64 where 1e-50 <= it <= 1e50

// `worth` is none if the frame mustn't be kept, however short its filter is.
pub data Candidate { filter: Text, micros: Size, worth: Worth?, is_kept: Bool }

pub fn Candidate.kept_worth(self) -> Worth? {
  if @is_kept { @worth } else { none }
}

fn Candidate.is_spare(self) -> Bool { not @is_kept and @worth is not none }

// Of two frames that are worth the same, the one that's first in `frames` is taken first.
pub fn take_back(edit frames: List<Candidate>, min_micros: Int) {
  // No kept frame is lost, and nothing else about a frame changes.
  claim is_extension_of(frames, old frames)

  // A frame is only taken back if it may be, and if its filter didn't have enough.
  claim every i in 0..frames.size {
    if frames[i].is_kept and not (old frames)[i].is_kept {
      frames[i].worth is not none and kept_time(old frames, frames[i].filter) < min_micros
    }
  }

  // One that may be is only left if its filter now has enough.
  claim every frame in frames {
    if frame.is_spare() { kept_time(frames, frame.filter) >= min_micros }
  }

  // Each that's taken is better than all that are left of its filter.
  claim every i in 0..frames.size {
    every j in 0..frames.size {
      if frames[i].is_kept and (old frames)[i].is_spare() and frames[j].is_spare() {
        frames[i].filter != frames[j].filter or goes_before(old frames, i, j)
      }
    }
  }

  // Without the worst that it took, a filter would still be short.
  claim every i in 0..frames.size {
    if is_worst_taken(frames, old frames, i) {
      kept_time(frames, frames[i].filter) - frames[i].micros < min_micros
    }
  }

  var kept_micros = Map<Text, Int>()
  for at, frame in frames {
    invariant every filter: Text {
      (kept_micros.get(filter) else 0) == kept_time(frames[..at], filter)
    }

    if frame.is_kept { kept_micros.get_or_insert(frame.filter, 0) += frame.micros }
  }

  spares = spares_best_first(frames)
  for done, at in spares {
    invariant is_extension_of(frames, old frames)
    invariant every filter: Text {
      (kept_micros.get(filter) else 0) == kept_time(frames, filter)
    }

    invariant every filter: Text { kept_time(old frames, filter) <= kept_time(frames, filter) }
    invariant every k in done..spares.size { not frames[spares[k]].is_kept }
    invariant every k in 0..done {
      frames[spares[k]].is_kept or kept_time(frames, frames[spares[k]].filter) >= min_micros
    }

    invariant every i in 0..frames.size {
      if frames[i].is_kept and not (old frames)[i].is_kept {
        frames[i].worth is not none and kept_time(old frames, frames[i].filter) < min_micros
      }
    }

    invariant every i in 0..frames.size {
      every j in 0..frames.size {
        if frames[i].is_kept and (old frames)[i].is_spare() and frames[j].is_spare() {
          frames[i].filter != frames[j].filter or goes_before(old frames, i, j)
        }
      }
    }

    invariant every i in 0..frames.size {
      if is_worst_taken(frames, old frames, i) {
        kept_time(frames, frames[i].filter) - frames[i].micros < min_micros
      }
    }

    edit so_far = kept_micros.get_or_insert(frames[at].filter, 0)
    if so_far < min_micros {
      so_far += frames[at].micros
      frames[at].is_kept = true
    }
  }
}

// Returns the positions of the rejected frames that may be taken back.
fn spares_best_first(frames: [Candidate]) -> List<Int> {
  claim every i in result { 0 <= i < frames.size and frames[i].is_spare() }
  claim every i in 0..frames.size {
    if frames[i].is_spare() { result.has(i) }
  }

  claim every later in 0..result.size {
    every earlier in 0..later { goes_before(frames, result[earlier], result[later]) }
  }

  List
    .filled_by(frames.size, i => i)
    .filter(i => frames[i].is_spare())
    .sorted_by(i => (-(frames[i].worth else panic("a spare frame has a worth")), i))
}

pub spec fn kept_time(frames: [Candidate], filter: Str) -> Int {
  frames.sum(frame => if frame.is_kept and frame.filter == filter { frame.micros } else { 0 })
}

spec fn is_extension_of(after: [Candidate], before: [Candidate]) -> Bool {
  after.size == before.size and every i in 0..after.size {
    after[i].filter == before[i].filter
      and after[i].micros == before[i].micros
      and identical(after[i].worth, before[i].worth)
      and (after[i].is_kept or not before[i].is_kept)
  }
}

spec fn goes_before(frames: [Candidate], i: Int, j: Int) -> Bool {
  frames.get(i)?.worth is some(own)
    and frames.get(j)?.worth is some(other)
    and (own > other or (own == other and i < j))
}

// Whether frame `i` was taken back, and so was no worse one of its filter.
spec fn is_worst_taken(after: [Candidate], before: [Candidate], i: Int) -> Bool {
  0 <= i < after.size == before.size
    and after[i].is_kept
    and not before[i].is_kept
    and every j in 0..after.size {
      if after[j].is_kept and not before[j].is_kept and after[j].filter == after[i].filter {
        not goes_before(before, i, j)
      }
    }
}
