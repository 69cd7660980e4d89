// Divides the night into spells, each a run of frames that were taken under one condition.
import ./cull { Judged }
import ./faults { Condition }

// A longer wait between two frames ends a spell, since nothing is known of the sky meanwhile.
const max_pause = 15m

// `exposed` is the frames' total exposure, in microseconds. It leaves out the pauses between them.
pub data Spell { condition: Condition, start: Moment, end: Moment, frames: Int, exposed: Int }

// `frames` are in the order that they were taken.
pub fn spells_of(frames: [Judged]) -> List<Spell> {
  claim result.sum(spell => spell.frames) == frames.size
  claim exposed_time(result) == frames.sum(frame => frame.exposure.duration.micros())
  claim usable_time(result) == frames.sum(frame => {
    if frame.verdict is :kept(_) { frame.exposure.duration.micros() } else { 0 }
  })

  var spells = List<Spell>()
  for frame in frames {
    next = spell_of(frame)
    if spells.last() is some(last) and last.is_continued_by(next) {
      spells[spells.size - 1] = last.joined(next)
    } else {
      spells.push(next)
    }
  }

  spells
}

fn spell_of(frame: Judged) -> Spell {
  Spell {
    condition: match frame.verdict {
      :kept(_) => :usable
      :rejected(found) => found[0].condition()
    },
    start: frame.exposure.start,
    end: frame.exposure.start + frame.exposure.duration,
    frames: 1,
    exposed: frame.exposure.duration.micros(),
  }
}

fn Spell.is_continued_by(self, next: Spell) -> Bool {
  next.condition == @condition and next.start - @end <= max_pause
}

fn Spell.joined(self, next: Spell) -> Spell {
  Spell {
    ..self,
    end: max(@end, next.end),
    frames: @frames + next.frames,
    exposed: @exposed + next.exposed,
  }
}

pub fn exposed_time(spells: [Spell]) -> Int { spells.sum(spell => spell.exposed) }

pub fn usable_time(spells: [Spell]) -> Int {
  spells.sum(spell => if spell.condition == :usable { spell.exposed } else { 0 })
}
