// The numbers in a program. They're exact decimals, so that an endpoint or a feed is written out
// just as it was read.

pub type Number = Decimal(9)

// A million millimetres is beyond any machine, and leaves the arithmetic room.
pub type Coordinate = Number where -1_000_000 <= it <= 1_000_000

// A travel speed, in the program's own units per minute.
pub type Feed = Number where 0 < it <= 1_000_000

// `places` is how many decimal places a new point is written with.
pub table Units | millimetres: F64 | places: Int {
  mm            | 1.0              | 4
  inch          | 25.4             | 5
}

// Returns none if the length is out of range.
pub fn Units.round(self, millimetres: F64) -> Coordinate? {
  exact = try Number.from_float(millimetres / @millimetres, :half_even)
  Coordinate.of(try exact.round(@places, :half_even))
}

// One of the operator's speed limits, in millimetres per minute whatever the program's units.
pub type Limit = Number where 1 <= it <= 1_000_000, "must be from 1 to 1000000"

// In inches, this rounds down to three places.
pub fn Units.feed(self, limit: Limit) -> Feed {
  claim if self is :mm { result == limit }
  claim if self is :inch { result * 254 <= limit * 10 < (result + 0.001) * 254 }

  match self {
    :mm => limit
    :inch => Number.units(limit.units / 25_400_000 * 1_000_000)
  }
}

expect Units.inch.feed(300) == 11.811 and Units.inch.feed(254) == 10
