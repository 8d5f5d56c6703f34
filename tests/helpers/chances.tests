// The exact chance that `run` slices in a row agree, given the share of each one's bits that's set.
pub fn of_a_run(run: Int, fills: [F64]) -> F64 {
  // streaks[n] is the chance that there's been no run yet, and that just the last n slices agree.
  var streaks = List.filled(run, 0.0), total = 0.0
  streaks[0] = 1.0
  for fill in fills {
    no_run_yet = 1.0 - total
    total += streaks[run - 1] * fill
    for n in reverse 1..run { streaks[n] = streaks[n - 1] * fill }
    streaks[0] = no_run_yet * (1.0 - fill)
  }

  total
}
