// A consumer that spots redeliveries. The broker sends 5,000 orders, and repeats a few of them.

import recently_seen { Filter }

// Pairs an order with the earlier one that's delivered again just after it.
const redeliveries = [(120, 118), (900, 40), (1700, 40), (4800, 2000)]

fn receive(edit seen: Filter, order: Int) -> Bool {
  id = "order-{order}"
  age = seen.age(id)
  if age is some(deliveries) {
    Console.print("skipped {id}, last seen about {deliveries} deliveries ago")
  }

  // A real consumer handles a new message before this line, so that one that fails can be retried.
  // A repeat is added too, which gives it a whole new window.
  seen.add(id)
  age is none
}

fn main() {
  var seen = Filter.new(window: 1000, error_rate: 1e-6, max_bytes: 8000)
  Console.print("{seen.bytes()} bytes remember the last {seen.window} deliveries")

  for order in 0..5000 {
    if not receive(edit seen, order) { Console.print("that was a mistake: it was new") }
    for (after, repeated) in redeliveries {
      if after == order and receive(edit seen, repeated) {
        Console.print("handled order-{repeated} again, since it came long after the window")
      }
    }
  }

  _ = Filter.new(window: 1_000_000, error_rate: 1e-6, max_bytes: 8000) catch refusal {
    Console.print("a window of a million is refused: {refusal}")
    return
  }
}
