// What the roaster needs, and what she won't take.
import time { Date }
import ./lot { Count, Cup, Moisture, Readings }
import ./money { Money }

// It has no top, since an ordinary budget in rupiah is more than the highest price.
pub type Budget = Money where it >= 0.01, "Enter a budget of 0.01 or more."

// The budget is in her own currency.
pub data Order {
  bags: Count? = none,
  budget: Budget? = none,
  lowest_cup: Cup? = none,
  highest_moisture: Moisture? = none,
  last_arrival: Date? = none,
} where budget is none or bags is not none, "A budget needs a number of bags."

// A reading that's exactly at a limit passes, and so does one that's missing.
pub fn Order.accepts(self, readings: Readings) -> Bool {
  if readings.cup is some(cup) and @lowest_cup is some(lowest) and cup < lowest { return false }
  if readings.moisture is some(wet) and @highest_moisture is some(highest) and wet > highest {
    return false
  }

  (some(day), some(last)) = (readings.arrival, @last_arrival) else return true
  day.day_number() <= last.day_number()
}
