// Takes back the best of a filter's rejected frames, if its kept ones add up to too little time.

// Frames of 16-bit pixels, exposed for a microsecond to a day, are worth from 1e-45 to 1e34.
pub type Worth = F64 where 1e-50 <= it <= 1e50

// `worth` is none if the frame mustn't be kept, however short its filter is.
pub data Candidate { filter: Text, micros: Size, worth: Worth?, is_kept: Bool }

pub fn Candidate.kept_worth(self) -> Worth? {
  if @is_kept { @worth } else { none }
}

// Of two frames that are worth the same, the one that's first in `frames` is taken first.
pub fn take_back(edit frames: List<Candidate>, min_micros: Int) {
  var kept_micros = Map<Text, Int>()
  for frame in frames {
    if frame.is_kept { kept_micros.get_or_insert(frame.filter, 0) += frame.micros }
  }

  for at in spares_best_first(frames) {
    edit so_far = kept_micros.get_or_insert(frames[at].filter, 0)
    if so_far < min_micros {
      so_far += frames[at].micros
      frames[at].is_kept = true
    }
  }
}

// Returns the positions of the rejected frames that may be taken back.
fn spares_best_first(frames: [Candidate]) -> List<Int> {
  List
    .filled_by(frames.size, i => i)
    .filter(i => not frames[i].is_kept and frames[i].worth is not none)
    .sorted_by(i => (-(frames[i].worth else panic("a spare frame has a worth")), i))
}
