// Saves a large filter to a file in pieces, restores it in another process, and compares the peak
// memory of each with that of a process that only makes the filter. Give it a window to try another
// size, such as 100000000 for 662 MB.

import exec
import io
import recently_seen { Filter, Restorer }
import /tests/helpers/scripts { check }

const items = 1_000_000
const piece_size = 65_536

// A save or a restore may take 1 MB besides the filter and a piece. Whether a ring is rounded up to
// a huge page is up to the system, and can differ between two processes.
const allowance = piece_size + 1_000_000 + (2 << 20)

fn peak_bytes() -> Int {
  status = io.read("/proc/self/status")
  kilobytes = status.cut_bytes("VmHWM:").1?.words().first()?.to_int() else panic("it has no peak")
  kilobytes * 1024
}

fn filled_filter(window: Int) -> Filter {
  var filter = Filter.new(window, 1e-6, max_bytes: 10 * window, seed: 7)
  for n in 0..items { filter.add("m{n}") }
  filter
}

fn save(filter: Filter) {
  file = io.open_to_write("filter.save")
  var saver = filter.saver()
  while saver.next(piece_size) is some(piece) { file.add(piece) }
  file.close()
}

fn restore_and_carry_on(window: Int) {
  file = io.open("filter.save")
  var restorer = Restorer.new(max_bytes: 10 * window), piece = List.filled(piece_size, u8(0))
  for at in 0..file.size() by piece_size {
    size = file.read_at(at, edit piece)
    restorer.add(piece[..size])
  }

  var (filter, _) = restorer.finish()
  check("a restored filter has taken its memory", peak_bytes() >= filter.bytes())
  for n in 0..items { check("every saved item is seen", filter.has("m{n}")) }
  for n in 0..items { filter.add("later {n}") }
  check("a saved item is still seen after more adds", filter.has("m{items - 1}"))
}

// Does one job in a new process, and returns that process's peak memory.
fn peak_of(job: exec.Command, folder: Path) -> Int {
  printed = exec.output(job, exec.Start { folder })
  printed.trim().to_int() else panic("a job prints a number")
}

fn compare_peaks(window: Int) {
  io.with_temp_folder(folder => {
    plain = peak_of("/proc/self/exe fill {window}", folder)
    saving = peak_of("/proc/self/exe save {window}", folder)
    restoring = peak_of("/proc/self/exe restore {window}", folder)
    Console.print("peaks of {plain} bytes to fill, {saving} to save and {restoring} to restore")
    check("saving takes little memory", saving - plain <= allowance)
    check("restoring takes little memory", restoring - plain <= allowance)
  })
}

fn main() {
  if not io.exists("/proc/self/status") {
    Console.print("skipped, since this system has no /proc")
    return
  }

  args = Env.args()
  window = (args.last() else "10000000").to_int() else panic("a window is a number")
  match args {
    ["fill", _] => check("the last item is seen", filled_filter(window).has("m{items - 1}"))
    ["save", _] => save(filled_filter(window))
    ["restore", _] => restore_and_carry_on(window)
    else => return compare_peaks(window)
  }

  Console.print("{peak_bytes()}")
}
