// What the roaster needs, and what she won't take.
import time { Date }
import ./lot { Count, Cup, Moisture, Readings, max_moisture, min_cup }
import ./measurement { Measurement }
import ./money { Money }
import ./scales { last_day }

// It has no top, since an ordinary budget in rupiah is more than the highest price.
pub type Budget = Money where it >= 0.01, "Enter a budget of 0.01 or more."

// The budget is in her own currency.
pub data Order {
  bags: Count? = none,
  budget: Budget? = none,
  lowest_cup: Cup? = none,
  highest_moisture: Moisture? = none,
  last_arrival: Date? = none,
} where budget is none or bags is not none, "A budget needs a number of bags."

// A reading that's exactly at a limit passes, and so does one that's missing.
pub fn Order.accepts(self, readings: Readings) -> Bool {
  if readings.cup is some(cup) and @lowest_cup is some(lowest) and cup < lowest { return false }
  if readings.moisture is some(wet) and @highest_moisture is some(highest) and wet > highest {
    return false
  }

  (some(day), some(last)) = (readings.arrival, @last_arrival) else return true
  day.day_number() <= last.day_number()
}

// Whether this measurement is missing, and some reading of it would be past her limit.
pub fn Order.could_refuse(self, readings: Readings, measurement: Measurement) -> Bool {
  match measurement {
    :cup => readings.cup is none and @lowest_cup is some(lowest) and lowest > min_cup
    :moisture =>
      readings.moisture is none and @highest_moisture is some(highest) and highest < max_moisture
    :arrival => readings.arrival is none
      and @last_arrival is some(last)
      and last.day_number() < last_day.day_number()
    :fit => false
  }
}

pub fn Order.could_refuse_any(self, readings: Readings) -> Bool {
  @could_refuse(readings, :cup)
    or @could_refuse(readings, :moisture)
    or @could_refuse(readings, :arrival)
}
