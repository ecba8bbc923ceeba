// The numbers in a program. They're exact decimals, so that an endpoint or a feed is written out
// just as it was read.

pub type Number = Decimal(9)

// A million millimetres is beyond any machine, and leaves the arithmetic room.
pub type Coordinate = Number where -1_000_000 <= it <= 1_000_000

// A travel speed, in the program's own units per minute.
pub type Feed = Number where 0 < it <= 1_000_000

pub table Units | millimetres: F64 {
  mm            | 1.0
  inch          | 25.4
}
