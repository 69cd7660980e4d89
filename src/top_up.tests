fn kept(micros: Size, filter: Str = "") -> Candidate {
  Candidate { filter, micros, worth: 1.0, is_kept: true }
}

fn rejected(micros: Size, worth: Worth?, filter: Str = "") -> Candidate {
  Candidate { filter, micros, worth, is_kept: false }
}

// Returns a + for each frame that ends up kept, and a - for each other.
fn outcome(take frames: List<Candidate>, min_micros: Int) -> Text {
  take_back(edit frames, min_micros)
  frames.map(frame => if frame.is_kept { "+" } else { "-" }).join("")
}

test "takes the best first, and stops as soon as there's enough" {
  frames = [kept(60), rejected(60, 0.3), rejected(60, none), rejected(60, 0.5), rejected(60, 0.3)]
  expect [0, 60, 61, 120, 121, 181, 1000].map(least => outcome(frames, least))
    == ["+----", "+----", "+--+-", "+--+-", "++-+-", "++-++", "++-++"]
}

test "the best is taken even if it's longer than what's needed, or too short to be enough" {
  expect outcome([kept(60), rejected(10, 0.1), rejected(600, 0.2)], 70) == "+-+"
  expect outcome([kept(60), rejected(1, 0.2), rejected(600, 0.1)], 70) == "+++"
}

test "one filter's time doesn't count for another" {
  frames = [kept(120, "L"), rejected(60, 9.0, "L"), rejected(60, 1.0, "l"), rejected(60, 1.0)]
  expect outcome(frames, 120) == "+-++"
  expect outcome([], 120) == ""
}

// Takes one frame at a time, and adds up the filter's time afresh before each.
fn plain_take_back(take frames: List<Candidate>, min_micros: Int) -> List<Candidate> {
  for filter in frames.map(frame => frame.filter) {
    while frames.filter(one => one.is_kept and one.filter == filter).sum(one => one.micros)
        < min_micros {
      var best: Int? = none, best_worth = 0.0
      for at, frame in frames {
        if frame.is_kept or frame.filter != filter { continue }
        if frame.worth is some(own) and own > best_worth { (best, best_worth) = (at, own) }
      }

      taken = best else break
      frames[taken].is_kept = true
    }
  }

  frames
}

type Step = Int where 0 <= it <= 3
type Least = Int where 0 <= it <= 20
data Draw { filter: Step, length: Step, worth: Step, is_sound: Bool }

test "takes back the frames that the plain version does" (draws: List<Draw>, least: Least) {
  frames = draws.map(draw => Candidate {
    filter: ["", "", "Ha", "L"][draw.filter],
    micros: 1 + draw.length,
    worth: if draw.worth == 0 { none } else { some(F64(draw.worth)) },
    is_kept: draw.is_sound and draw.worth > 0,
  })

  var topped_up = copy frames
  take_back(edit topped_up, least)
  expect topped_up == plain_take_back(frames, least)
}
