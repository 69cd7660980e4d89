// Chooses a frame for each filter, and lists its stars as a file of marks would.
import cli
import cores
import system
import ./census { Census }
import ./frame_file
import ./marks { min_marks }
import ./night
import ./picks
import ./point { Point }
import ./rows
import ./settings { Settings }

pub data Request { settings: Settings, max_black: F64, max_stars: picks.Count }

// `unreadable` counts the files that were passed over.
pub data Choice { list: Text, unreadable: Int }

data Frame { file: cli.File, filter: Text, start: Moment }
data Pick { name: Text, points: List<Point> }

pub fn choose(named: [cli.File], request: Request) -> Choice {
  // Sorting first also settles which of a file's several names it goes by.
  files = night.without_repeats(named.sorted_by(file => system.raw_name_bytes(file.text())))
  frames = cores
    .map(files, file => frame_in(file))
    .filter_map(frame => frame)
    .sorted_by(frame => frame.start)

  var first = List<Frame>(), rest = List<Frame>()
  for _, members in frames.group_by(frame => frame.filter) {
    (sample, others) = spread(members)
    first.append(sample)
    rest.append(others)
  }

  var search = Search { unreadable: files.size - frames.size }
  search.try_frames(first, request)
  search.try_frames(rest.filter(frame => not search.picks.has(frame.filter)), request)

  filters = Set.of(frames.map(frame => frame.filter)).keys().sorted()
  list = filters.map(filter => section(filter, search.picks)).join("")
  Choice { list, unreadable: search.unreadable }
}

// Returns none if the file is unreadable. Judging the night says why.
fn frame_in(file: cli.File) -> Frame? {
  opened = frame_file.open(file.path()) catch _ { return none }
  Frame { file, filter: opened.header.filter, start: opened.header.start }
}

const tried_first = 30

// Returns the items to try first, which run evenly from the first to the last, and then the others.
fn spread<T: Copy>(items: [T]) -> (List<T>, List<T>) {
  var first = List<T>(), rest = List<T>()
  for i, item in items {
    if i >= first.size * (items.size - 1) / (tried_first - 1) {
      first.push(item)
    } else {
      rest.push(item)
    }
  }

  (first, rest)
}

type Look = promising(Census) | hopeless | unreadable

// What has been found so far, by filter.
data Search { picks: Map<Text, Pick> = Map(), unreadable: Int }

// Each filter's frames are in the order that breaks ties. The filters are taken together, to keep
// every core busy.
fn Search.try_frames(edit self, frames: [Frame], request: Request) {
  var by_filter = Map<Text, List<(Frame, Census)>>()
  looks = cores.map(frames, frame => look_at(frame.file, request) catch _ { Look.unreadable })
  for i, look in take looks {
    match take look {
      :promising(found) => by_filter.get_or_insert(frames[i].filter, []).push((frames[i], found))
      :hopeless => {}
      :unreadable => @unreadable += 1
    }
  }

  filters = by_filter.keys()
  for i, (best, unreadable) in cores.map(filters, filter => best_of(by_filter[filter], request)) {
    if best is some(pick) { @picks[filters[i]] = pick }
    @unreadable += unreadable
  }
}

// Picking stars takes longer than counting them, so it's only done until a frame will do. It also
// returns how many of the files could no longer be read.
fn best_of(frames: [(Frame, Census)], request: Request) -> (Pick?, Int) {
  var unreadable = 0
  for (frame, found) in frames.sorted_by(((_, found)) => -found.shown) {
    picked = picks.of(
      frame_file.open(frame.file.path()),
      found,
      request.settings,
      request.max_stars,
    ) catch _ {
      unreadable += 1
      continue
    }

    if picked is some(points) {
      return (Pick { name: frame.file.text(), points }, unreadable)
    }
  }

  (none, unreadable)
}

// It's odd, so that the rows have every color.
const glance_spacing = 63

fn look_at(file: cli.File, request: Request) -> Look {
  frame = frame_file.open(file.path())
  (settings, max_black) = (request.settings, request.max_black)

  // A clipped sky reads as having no noise, and then takes seconds to search. A few rows show
  // whether it's worth ruling that out first.
  if census.clipping_of(frame, settings, glance_spacing).is_clipped(max_black)
      and census.clipping_of(frame, settings, 1).is_clipped(max_black) {
    return :hopeless
  }

  found = census.of(frame, settings, rows.usual_band_bytes)
  if found.stats.clipping.is_clipped(max_black) or found.hopefuls.size < min_marks {
    return :hopeless
  }

  :promising(found)
}

fn section(filter: Str, picked: Map<Text, Pick>) -> Text {
  chosen = picked.get(filter) else return "{marks.heading(filter)}\n# none\n"
  name = chosen.name.char_list().map(c => marks.printable(c)).join("")
  var text = "{marks.heading(filter)}\n# from {name}\n"
  for mark in chosen.points { text.add("{mark.x + 1} {mark.y + 1}\n") }
  text
}

test "tries 30 frames that are spread evenly, or all if there are fewer" {
  size = each(1..400)
  (first, rest) = spread(List.filled_by(size, i => i))
  expect first.size == min(size, 30) and (first + rest).sorted() == List.filled_by(size, i => i)
  expect first[0] == 0 and first.last() == size - 1 and rest.is_sorted()
  for i in 1..first.size { expect 0 <= first[i] - first[i - 1] - (size - 1) / 29 <= 1 }
}
