// What the scripts in this folder share. It has no main, so it isn't run as one of them.

pub data Mistake { title: Text, what: Text }

// One timed piece of work. A mistake in it is reported under its title.
pub type Trial { title: Text, time_limit: Duration, started: MonotonicTime }

pub fn Trial.start(title: Str, time_limit: Duration) -> Trial {
  Trial { title, time_limit, started: Clock.monotonic() }
}

pub fn Trial.check(self, is_right: Bool, what: Str) {
  if not is_right { fail Mistake { title: @title, what } }
}

// Prints how long it has been since the start, and checks that against the limit.
pub fn Trial.check_time(self, stage: Str = "") {
  taken = Clock.monotonic() - @started
  Console.print("{@title}{if stage.is_empty() { "" } else { ", {stage}" }}: {taken.ms()} ms")
  @check(taken < @time_limit, "the time")
}

pub fn alike(ratio: F64) -> List<List<F64>> { [[ratio, 1.0], [1.0, ratio]] }
