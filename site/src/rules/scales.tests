import ./fixtures { april_1, plain }

const percent = plain.scales.full_marks() / 100

test "taste rises from a poor cup to a great one" {
  cups: List<Cup> = [60, 80, 82.50, 90, 95]
  expect cups.map(cup => plain.scales.taste_marks(cup) / percent) == [0, 0, 25, 100, 100]
}

test "moisture falls away on both sides of the ideal" {
  readings: List<Moisture> = [0, 8, 9.5, 10, 11, 12, 13, 60]
  expect readings.map(it => plain.scales.moisture_marks(it) / percent)
    == [0, 0, 75, 100, 100, 50, 0, 0]
}

test "arriving early earns nothing extra, and arriving late costs a little each day" {
  days = [-30, 0, 10, 50, 100_000].filter_map(late => april_1.plus_days(late))
  expect days.map(day => plain.scales.arrival_marks(day) / percent) == [100, 100, 80, 0, 0]
}

expect Fit.all.map(fit => plain.scales.fit_marks(fit) / percent) == [0, 25, 50, 75, 100]

test "cost goes on counting past both ends of its scale" {
  bags: List<Cost> = [3, 5, 7, 15, 20]
  marks = bags.map(bag => Int(plain.scales.cost_marks(trillionths(bag)) / percent))
  expect marks == [120, 100, 80, 0, -50]
}
