// What the scripts in test/ share. Each script is a program that's built and run by itself, to
// check what only a real process shows, such as its time and its memory. The tests of behavior are
// in tests/.

import smallpages { FileId, Memory }
import unix

pub data Wrong { what: Text }

// A peak is that of the whole process so far. So jobs that shouldn't hide each other's go in
// separate scripts, and a script checks its lowest limit first.
pub fn check_peak(title: Str, limit: Int) {
  :ok(_, _, peak) = Process.resource_usage() else fail Wrong { what: "the peak isn't known" }
  if peak >= limit { fail Wrong { what: "{title}: {peak} bytes" } }
  Console.print("{title}: {peak} bytes")
}

// A busy machine may be given more runs in which to show its best.
pub fn check_time<E>(title: Str, limit: Duration, max_runs: Int, work: fn() fails E)
    fails E | Wrong {
  var best = 1h
  for _ in 0..max_runs {
    best = min(best, time_of(work))
    if best < limit { return Console.print("{title}: {best}") }
  }

  fail Wrong { what: "{title}: {best}" }
}

// The best of several short runs isn't disturbed by whatever else the machine is doing.
pub fn best_time<E>(calls_per_run: Int, call: fn() fails E) -> Duration fails E {
  var best = 1h
  for _ in 0..10 {
    best = min(best, time_of(() => {
      for _ in 0..calls_per_run { call() }
    }))
  }

  best
}

pub fn time_of<E>(work: fn() fails E) -> Duration fails E {
  start = Clock.monotonic()
  work()
  Clock.monotonic() - start
}

// Adds a writable file that's all holes.
pub fn add_holes(edit memory: Memory, size: Size) -> FileId {
  file = memory.add_file([], :writable)
  memory.resize_file(file, size)
  file
}
