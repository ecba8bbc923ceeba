// The numbers in a program. They're exact decimals, so that an endpoint or a feed is written out
// just as it was read.

pub type Number = Decimal(9)

// A million millimetres is beyond any machine, and leaves the arithmetic room.
pub type Coordinate = Number where -1_000_000 <= it <= 1_000_000

// A travel speed, in the program's own units per minute.
pub type Feed = Number where 0 < it <= 1_000_000

// The most decimal places that the controller takes.
pub type Decimals = Int where 2 <= it <= 5, "must be from 2 to 5"

// The least number above zero that can be written.
pub table last_place(decimals: Decimals?) -> Number {
  none    => 0.000000001
  some(2) => 0.01
  some(3) => 0.001
  some(4) => 0.0001
  else    => 0.00001
}

// Whether the number can be written exactly.
pub fn fits(number: Number, decimals: Decimals?) -> Bool {
  decimals is none or number.units % last_place(decimals).units == 0
}

// The fastest feed that can be written and is no faster than this one, if there is any.
pub fn round_down(feed: Feed, decimals: Decimals?) -> Feed? {
  claim (result is none) == (feed < last_place(decimals))
  claim if result is some(rounded) {
    fits(rounded, decimals) and rounded <= feed < rounded + last_place(decimals)
  }

  if decimals is none { return feed }
  Feed.of(Number.units(feed.units - feed.units % last_place(decimals).units))
}

expect round_down(15.748, 2) == 15.74 and round_down(0.009, 2) is none

// `places` is the most decimal places that a new point is written with.
pub table Units | millimetres: F64 | places: Decimals {
  mm            | 1.0              | 4
  inch          | 25.4             | 5
}

// How far apart the new points that can be written are, in millimetres.
pub fn Units.spacing(self, decimals: Decimals?) -> F64 {
  F64(last_place(min(@places, decimals else @places))) * @millimetres
}

// Returns none if the length is out of range.
pub fn Units.round(self, millimetres: F64, decimals: Decimals?) -> Coordinate? {
  exact = try Number.from_float(millimetres / @millimetres, :half_even)
  Coordinate.of(try exact.round(min(@places, decimals else @places), :half_even))
}

// One of the operator's speed limits, in millimetres per minute whatever the program's units.
pub type Limit = Number where 1 <= it <= 1_000_000, "must be from 1 to 1000000"

// This rounds down to the controller's places, and in inches to three at most.
pub fn Units.feed(self, limit: Limit, decimals: Decimals?) -> Feed {
  claim fits(result, decimals)
  claim if self is :mm { result <= limit < result + last_place(decimals) }
  claim if self is :inch {
    result * 254 <= limit * 10 < (result + max(last_place(decimals), 0.001)) * 254
  }

  feed: Feed = match self {
    :mm => limit
    :inch => Number.units(limit.units / 25_400_000 * 1_000_000)
  }

  round_down(feed, decimals) else panic("the lowest limit is over 0.03 inches a minute")
}

expect Units.inch.feed(300, none) == 11.811 and Units.inch.feed(254, none) == 10
expect Units.inch.feed(300, 5) == 11.811 and Units.inch.feed(1, 2) == 0.03
