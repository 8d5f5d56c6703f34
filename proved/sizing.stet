// What a refusal of a new filter says about other limits.

part of proved

// Asks for the same window and error rate twice, with any two limits.
pub proof fn ask_again(window: Int, error_rate: F64, first_limit: Int, second_limit: Int) {
  // The size in a refusal is the least that's accepted.
  claim if Filter.new(window, error_rate, first_limit) fails :needs_more_memory(least) {
    (Filter.new(window, error_rate, second_limit) succeeds) == (second_limit >= least)
  }

  // However much room there is, a filter takes at most a quarter more than that.
  claim if Filter.new(window, error_rate, first_limit) fails :needs_more_memory(least) {
    if Filter.new(window, error_rate, second_limit) returns filter {
      filter.bytes() <= least + least / 4
    }
  }

  // No limit helps settings that are out of reach.
  claim if Filter.new(window, error_rate, first_limit) fails :out_of_reach {
    Filter.new(window, error_rate, second_limit) fails :out_of_reach
  }
}
