import random
import ./fixtures { one_unit_at_a_time }

// Each flight is a demand and a least.
fn units_of(flights: [(Int, Int)], capacity: Int) -> List<Int> {
  asks = flights.map(((demand, least)) => Ask { least, demand })
  extras = divide(asks, capacity - asks.sum(ask => ask.least))
  List.filled_by(asks.size, i => asks[i].least + extras[i])
}

test "a flight's least counts toward its share, and it gets no more than its demand" {
  expect units_of([(10, 5), (10, 1), (2, 1)], 10) == [5, 3, 2]
  expect units_of([(4, 2), (3, 1)], 10) == [4, 3]
  expect units_of([(4, 2), (4, 2), (4, 2)], 6) == [2, 2, 2]
  expect units_of([], 6) == []
}

test "a tie goes to the earliest, however many units there are" {
  expect units_of(List.filled(3, (4, 1)), 10) == [4, 3, 3]
  expect units_of(List.filled(3, (1_000_000_000, 1)), 1_000_000_000)
    == [333_333_334, 333_333_333, 333_333_333]
}

test "the shares are those of giving out one unit at a time" {
  var rng = random.new(1)
  for _ in 0..3000 {
    flights = List.filled_by(rng.below(7), _ => {
      least = 1 + rng.below(6)
      (least + rng.below(8), least)
    })

    capacity = flights.sum(flight => flight.1) + rng.below(25)
    expect units_of(flights, capacity) == one_unit_at_a_time(flights, capacity)
  }
}
