// Measures all of the night's files, side by side.
import cli
import cores
import io
import ./exposure { Exposure }
import ./fits
import ./marks { Marks }
import ./settings { Settings }

pub data Unreadable { name: Text, problem: Text }

pub fn Unreadable.reason(self) -> Text { "unreadable ({@problem})" }

// The exposures are in the order that they were taken.
pub data Night { exposures: List<Exposure>, unreadable: List<Unreadable> }

type Reading = measured(Exposure) | unreadable(Unreadable)

// A file that can't be read doesn't stop the others.
pub fn measure(files: [cli.File], marked: Marks, settings: Settings) -> Night {
  claim result.exposures.size + result.unreadable.size == files.size
  claim every j in 0..result.exposures.size {
    every i in 0..j { result.exposures[i].start <= result.exposures[j].start }
  }

  var night = Night { exposures: [], unreadable: [] }
  for reading in take cores.map(files, file => read(file, marked, settings)) {
    match take reading {
      :measured(exposure) => night.exposures.push(exposure)
      :unreadable(file) => night.unreadable.push(file)
    }
  }

  night.exposures.sort_by(exposure => exposure.start)
  night
}

fn read(file: cli.File, marked: Marks, settings: Settings) -> Reading {
  measured = exposure.measure(file.path(), file.text(), marked, settings) catch e {
    problem = match e {
      fits.Problem(problem) => problem.message()
      io.Error(error) => "{error.reason}"
    }

    return :unreadable(Unreadable { name: file.text(), problem })
  }

  :measured(measured)
}

// One file takes too little time to look up for it to be worth handing to a core.
const lookups_per_job = 64

// Overlapping patterns can name a file twice, and it mustn't then be stacked or counted twice.
pub fn without_repeats(files: [cli.File]) -> List<cli.File> {
  identities = cores
    .map(files.chunks(lookups_per_job).list(), batch => batch.map(file => identity_of(file)))
    .flatten()
  var seen = Set<(Int, Int)>(), distinct = List<cli.File>()
  for i, file in files {
    // A file that can't be looked up stays in, so that reading it reports why.
    if identities[i] is some(identity) {
      if seen.has(identity) { continue }
      seen.add(identity)
    }

    distinct.push(file)
  }

  distinct
}

fn identity_of(file: cli.File) -> (Int, Int)? {
  stat = try (io.stat(file.path()) catch _ { none })
  (stat.device, stat.inode)
}
