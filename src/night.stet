// Measures all of the night's files, side by side.
import cli
import cores
import io
import ./exposure { Exposure, Settings }
import ./fits

pub data Unreadable { name: Text, problem: Text }

pub fn Unreadable.reason(self) -> Text { "unreadable ({@problem})" }

// The exposures are in the order that they were taken.
pub data Night { exposures: List<Exposure>, unreadable: List<Unreadable> }

type Reading = measured(Exposure) | unreadable(Unreadable)

// A file that can't be read doesn't stop the others.
pub fn measure(files: [cli.File], settings: Settings) -> Night {
  claim result.exposures.size + result.unreadable.size == files.size

  var night = Night { exposures: [], unreadable: [] }
  for reading in cores.map(files, file => read(file, settings)) {
    match reading {
      :measured(exposure) => night.exposures.push(exposure)
      :unreadable(file) => night.unreadable.push(file)
    }
  }

  night.exposures.sort_by(exposure => exposure.start)
  night
}

fn read(file: cli.File, settings: Settings) -> Reading {
  measured = exposure.measure(file.path(), file.text(), settings) catch e {
    problem = match e {
      fits.Problem(problem) => problem.message()
      io.Error(error) => "{error.reason}"
    }

    return :unreadable(Unreadable { name: file.text(), problem })
  }

  :measured(measured)
}

// Overlapping patterns can name a file twice, and it mustn't then be stacked or counted twice.
pub fn without_repeats(files: [cli.File]) -> List<cli.File> {
  var seen = Set<(Int, Int)>(), distinct = List<cli.File>()
  for file in files {
    // A file that can't be looked up stays in, so that reading it reports why.
    found = io.stat(file.path()) catch _ { none }
    if found is some(stat) {
      if seen.has((stat.device, stat.inode)) { continue }
      seen.add((stat.device, stat.inode))
    }

    distinct.push(file)
  }

  distinct
}
