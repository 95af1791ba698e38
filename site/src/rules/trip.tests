import ./fixtures { lot_of, plain }
import ./ranking { ranked }

fn tied_trip() -> Trip {
  var trip = Trip(plain)
  for _ in 0..3 { trip.add(lot_of(0, 10, 85)) }

  trip
}

fn order(trip: Trip) -> List<Int> { ranked(trip.yardstick, trip.lots).map(lot => lot.id) }

test "a removed lot's id isn't given out again" {
  var trip = tied_trip()
  trip.remove(3)
  trip.add(lot_of(0, 10, 85))
  expect order(trip) == [1, 2, 4]
}

test "a lot that's put back takes its old place, and only once" {
  var trip = tied_trip()
  first = copy trip.lots[0]
  trip.remove(1)
  trip.restore(first)
  trip.restore(first)
  expect order(trip) == [1, 2, 3]
}

test "a change to a lot that has gone doesn't bring it back" {
  var trip = tied_trip()
  trip.remove(2)
  trip.update(lot_of(2, 1, 90))
  expect order(trip) == [1, 3]
}

test "an offer outlasts a new asking price, but not new terms" {
  var trip = tied_trip()
  var lot = Lot { ..lot_of(2, 11, 85), offer: 9 }
  trip.update(lot)
  expect trip.lots[1].offer == 9
  lot.asking.terms.unit = :lb
  trip.update(lot)
  expect trip.lots[1].offer is none
}

test "a trip is read back as it was saved, unless two lots share an id" {
  saved = json.encode(tied_trip())
  expect json.try_decode<Trip>(saved) == tied_trip()
  expect json.try_decode<Trip>(saved.replace(`"id":2`, `"id":1`)) is none
}
