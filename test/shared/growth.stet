// The scripts' check that a job's time doesn't grow with the square of its input.

// Returns the start of an input, whose time is compared with that of the whole.
pub fn start_of<T>(items: [T]) -> [T] { items[..items.size / 16] }

// The whole should take about 16 times as long as its start, and its square would be 256.
pub fn check_growth(job: Str, start: Duration, whole: Duration, noise: Duration = 1s) {
  if whole > start * 64 + noise { panic("the time for {job} grows much faster than its input") }
}
