import ./fixtures { lot_of, plain }
import ./converting
import ./money { Amount, Exchange }
import ./ranking { ranked }

fn tied_trip() -> Trip {
  var trip = Trip(plain)
  for _ in 0..3 { trip.add(lot_of(0, 10, 85)) }

  trip
}

fn order(trip: Trip) -> List<Int> { ranked(trip.yardstick, trip.lots).map(lot => lot.id) }

test "a removed lot's id isn't given out again" {
  var trip = tied_trip()
  trip.remove(3)
  trip.add(lot_of(0, 10, 85))
  expect order(trip) == [1, 2, 4]
}

test "a lot that's put back takes its old place, and only once" {
  var trip = tied_trip()
  first = copy trip.lots[0]
  trip.remove(1)
  trip.restore(first)
  trip.restore(first)
  expect order(trip) == [1, 2, 3]
}

test "a change to a lot that has gone doesn't bring it back" {
  var trip = tied_trip()
  trip.remove(2)
  trip.update(lot_of(2, 1, 90))
  expect order(trip) == [1, 3]
}

test "an offer outlasts a new asking price, but not new terms" {
  var trip = tied_trip()
  var lot = Lot { ..lot_of(2, 11, 85), offer: 9 }
  trip.update(lot)
  expect trip.lots[1].offer == 9
  lot.asking.terms.unit = :lb
  trip.update(lot)
  expect trip.lots[1].offer is none
}

test "a lot that's handed in can't set its own earlier offer" {
  var trip = tied_trip()
  for offer in [Amount(8), Amount(9)] {
    trip.update(Lot { ..trip.lots[0], offer, earlier_offer: 1 })
  }

  expect trip.lots.map(lot => lot.earlier_offer) == [some(8), none, none]
}

// There are few amounts, so that she often saves the same one again.
type Dollars = Int where 8 <= it <= 10

type Move =
  | offer(Dollars)
  | agree(Dollars)
  | withdraw
  | ask(Dollars)
  | measure
  | change_currency
  | change_unit
  | change_stage
  | remove_and_undo
  | count_in_euros

fn play(edit trip: Trip, id: Int, move: Move) {
  var lot = trip.find(id) else panic("no lot is gone for longer than a move")
  match move {
    :offer(dollars) | :agree(dollars) => lot.offer = Amount(1) * dollars
    :withdraw => lot.offer = none
    :ask(dollars) => lot.asking.amount = Amount(1) * dollars
    :measure => lot.readings.moisture = 12
    :change_currency => lot.asking.terms.currency = if lot.asking.terms.currency == :usd {
      :gtq
    } else {
      :usd
    }
    :change_unit => lot.asking.terms.unit = if lot.asking.terms.unit == :kg { :lb } else { :kg }
    :change_stage => lot.asking.terms.stage = if lot.asking.terms.stage == :green {
      :cherry
    } else {
      :green
    }
    :remove_and_undo => {
      trip.remove(id)
      _ = converting.put_back(edit trip, lot, trip.yardstick.estimates.exchange.home)
      return
    }
    :count_in_euros => {
      trip = converting.with_exchange(trip, Exchange { ..Exchange.sample(), home: :eur })
      return
    }
  }

  if move is :agree(_) { trip.agree(lot) } else { trip.update(lot) }
}

test "the earlier offer is the last but one of a round of bargaining" (moves: List<(Bool, Move)>) {
  var trip = Trip(plain)
  for _ in 0..2 { trip.add(Lot { ..lot_of(0, 10, 85), freight: 2 }) }

  // Each lot's different offers, latest first, since it last started afresh.
  var rounds = List.filled(2, List<Amount>())
  for (is_first, move) in moves {
    at = if is_first { 0 } else { 1 }
    play(edit trip, at + 1, move)
    edit round = rounds[at]
    match move {
      :offer(dollars) => if round.first() != Amount(1) * dollars {
        round.insert(0, Amount(1) * dollars)
      }
      :agree(dollars) => round = [Amount(1) * dollars]
      :withdraw | :change_currency | :change_unit | :change_stage => round.clear()
      :ask(_) | :measure | :remove_and_undo | :count_in_euros => {}
    }

    for lot in trip.lots {
      expect lot.offer == rounds[lot.id - 1].first()
      expect lot.earlier_offer == rounds[lot.id - 1].get(1)
    }
  }
}

test "a trip is read back as it was saved, unless two lots share an id" {
  saved = json.encode(tied_trip())
  expect json.try_decode<Trip>(saved) == tied_trip()
  expect json.try_decode<Trip>(saved.replace(`"id":2`, `"id":1`)) is none
}
