// What the scripts in this folder share. It has no `main`, so it isn't run as one of them.

// The time that the scripts tell a volume it is.
pub const start = Moment.from_seconds(1_800_000_000)

pub data Wrong { what: Text }

pub fn ensure(is_right: Bool, what: Str) {
  if not is_right { fail Wrong { what } }
}

// Prints how long each of a run of calls took, and starts timing the next run.
pub fn report(label: Str, calls: Size, edit since: MonotonicTime) {
  nanos = (Clock.monotonic() - since).micros() * 1000 / calls
  Console.print("{label.pad_end(36)}{nanos.with_commas().pad_start(12)} ns a call")
  since = Clock.monotonic()
}

// Returns `first..end` as a list. The tests use this too, since a script can't import their files.
pub fn numbers(first: Size, end: Size) -> List<Size> {
  List.filled_by(end - first, offset => first + offset)
}
