// Divides the night into spells, each a run of frames that were taken under one condition.
import ./cull { Judged }
import ./faults { Condition }

// A longer wait between two frames ends a spell, since nothing is known of the sky meanwhile.
const max_pause = 15m

// `exposed` is the frames' total exposure, in microseconds. It leaves out the pauses between them.
pub data Spell { condition: Condition, start: Moment, end: Moment, frames: Int, exposed: Int }

// `frames` are in the order that they were taken.
pub fn spells_of(frames: [Judged]) -> List<Spell> {
  claim result.sum(spell => spell.frames) == frames.size
  claim exposed_time(result) == frames.sum(frame => frame.exposure.duration.micros())
  claim usable_time(result) == frames.sum(frame => {
    if frame.verdict is :kept(_, _) { frame.exposure.duration.micros() } else { 0 }
  })

  // The same holds at the end of each spell, of the frames so far.
  claim every n in 0..result.size + 1 { is_account_of(result[..n], frames) }

  var spells = List<Spell>()
  for at, frame in frames {
    invariant spells.sum(spell => spell.frames) == at
    invariant every n in 0..spells.size + 1 { is_account_of(spells[..n], frames) }

    spec before = spells
    prove is_account_of(before[..before.size], frames) and identical(before[..before.size], before)
    next = spell_of(frame)
    if spells.last() is some(last) and last.is_continued_by(next) {
      spells[spells.size - 1] = last.joined(next)
    } else {
      spells.push(next)
    }

    prove spells.sum(spell => spell.frames) == at + 1
    prove is_account_of(spells, frames)
    prove every n in 0..spells.size { identical(spells[..n], before[..n]) }
  }

  spells
}

// Whether the usable time of some first spells is the exposure of the kept frames that they cover.
spec fn is_account_of(spells: [Spell], frames: [Judged]) -> Bool {
  opaque

  covered = spells.sum(spell => spell.frames)
  0 <= covered <= frames.size
    and spells.sum(spell => if spell.condition == :usable { spell.exposed } else { 0 })
      == frames[..covered].sum(frame => if frame.verdict is :kept(_, _) {
        frame.exposure.duration.micros()
      } else {
        0
      })
}

fn spell_of(frame: Judged) -> Spell {
  Spell {
    condition: match frame.verdict {
      :kept(_, _) => :usable
      :rejected(found) => found[0].condition()
    },
    start: frame.exposure.start,
    end: frame.exposure.start + frame.exposure.duration,
    frames: 1,
    exposed: frame.exposure.duration.micros(),
  }
}

fn Spell.is_continued_by(self, next: Spell) -> Bool {
  next.condition == @condition and next.start - @end <= max_pause
}

fn Spell.joined(self, next: Spell) -> Spell {
  Spell {
    ..self,
    end: max(@end, next.end),
    frames: @frames + next.frames,
    exposed: @exposed + next.exposed,
  }
}

pub fn exposed_time(spells: [Spell]) -> Int { spells.sum(spell => spell.exposed) }

pub fn usable_time(spells: [Spell]) -> Int {
  spells.sum(spell => if spell.condition == :usable { spell.exposed } else { 0 })
}
