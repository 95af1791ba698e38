import ./gaps { deciding_gaps }
import ./ranking { ranked }

test "the samples tell the same story on any day" (day: u16) {
  sample = sample_trip(Date.from_day_number(day))
  farms = ranked(sample.yardstick, sample.lots).map(lot => lot.farm)
  expect farms == ["La Esperanza", "El Mirador", "Los Pinos", "Las Nubes"]
  advice = deciding_gaps(sample.yardstick, sample.lots).map(gap => (gap.lot.farm, gap.measurement))
  expect advice == [("Los Pinos", :cup), ("La Esperanza", :moisture)]
}
