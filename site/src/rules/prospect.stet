// What could become of a lot, once everything about every lot has been measured.
import ./lot { Lot }
import ./ranking { comes_first, is_in_front }
import ./scoring { Yardstick }

pub type Prospect = sure_to_win | in_the_running | out_of_the_running

pub fn prospect_of(yardstick: Yardstick, lots: [Lot], lot: Lot) -> Prospect {
  claim (result == :sure_to_win) == comes_first(yardstick, lots, lot, :worst)
  claim if result != :sure_to_win {
    (result == :in_the_running) == comes_first(yardstick, lots, lot, :best)
  }

  if is_in_front(yardstick, lots, lot, :worst) {
    :sure_to_win
  } else if is_in_front(yardstick, lots, lot, :best) {
    :in_the_running
  } else {
    :out_of_the_running
  }
}
