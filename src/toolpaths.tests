// Makes up programs that wander over a 60 mm slab, in and out of the stone, with every kind of
// move.
import math { tau }
import random { Rng }
import ./controller { Exact }

type Author { rng: Rng, scale: F64, is_relative: Bool, position: [Exact; 3] = [0, 0, 0] }

fn Author.between(edit self, low: F64, high: F64) -> F64 { low + (high - low) * @rng.float() }

fn Author.number(self, millimetres: F64) -> Exact {
  exact = Exact.from_float(millimetres / @scale, :half_up) else panic("that's a small number")
  exact.round(if @scale == 1.0 { 3 } else { 5 }, :half_up) else panic("that's a small number")
}

fn Author.here(self, axis: Int) -> F64 { F64(@position[axis]) * @scale }

fn Author.go(edit self, axis: Int, millimetres: F64) -> Text {
  to = @number(millimetres)
  value = if @is_relative { to - @position[axis] } else { to }
  @position[axis] = to
  " {Char("XYZ"[axis])}{value}"
}

fn Author.go_by(edit self, axis: Int, most: F64) -> Text {
  step = @between(-most, most)
  @go(axis, @here(axis) + step)
}

fn Author.go_between(edit self, axis: Int, low: F64, high: F64) -> Text {
  to = @between(low, high)
  @go(axis, to)
}

fn Author.go_across(edit self) -> Text { @go_between(0, -10.0, 70.0) + @go_between(1, -10.0, 70.0) }

fn Author.arc(edit self) -> Text {
  (plane, u, v, normal) =
    [(17, 0, 1, 2), (17, 0, 1, 2), (18, 2, 0, 1), (19, 1, 2, 0)][@rng.below(4)]
  radius = @between(-3.0, 3.0).exp()
  start = @between(0.0, tau)
  is_circle = @rng.chance(0.2)
  end = start + @between(0.1, tau - 0.1)
  (i, j) = (-radius * start.cos(), -radius * start.sin())
  var text = "G{plane} G{2 + @rng.below(2)}"
  text += @go(u, @here(u) + if is_circle { 0.0 } else { i + radius * end.cos() })
  text += @go(v, @here(v) + if is_circle { 0.0 } else { j + radius * end.sin() })
  if @rng.chance(0.3) { text += @go_by(normal, 4.0) }
  if not is_circle and @rng.chance(0.3) {
    return "{text} R{@number((radius + 0.002) * if @rng.chance(0.5) { 1.0 } else { -1.0 })}"
  }

  "{text} {Char("IJK"[u])}{@number(i)} {Char("IJK"[v])}{@number(j)}"
}

fn Author.line(edit self) -> Text {
  match @rng.below(12) {
    0 => "G0" + @go_across() + @go_between(2, -1.0, 8.0)
    1 => "M8 (water)"
    2 => "G1" + @go_between(2, -9.0, 3.0)
    3 => "G1" + @go_across() + @go_between(2, -9.0, 3.0)
    4 | 5 => "G1" + @go_across()
    6 | 7 => "G1" + @go_by(0, 0.4) + @go_by(1, 0.4)
    8 => "G1" + @go_by(0, 0.003)
    else => @arc()
  }
}

pub fn from_seed(seed: Int, lines: Int) -> Text {
  var rng = random.new(seed)
  (is_inch, is_relative) = (rng.chance(0.3), rng.chance(0.3))
  var author = Author { rng, scale: if is_inch { 25.4 } else { 1.0 }, is_relative }
  var text = "G{if is_inch { 20 } else { 21 }} G0 X0 Y0 Z0 F{author.number(1500.0)}\n"
  if is_relative { text += "G91\n" }
  for _ in 0..lines {
    text += author.line()
    feed = author.between(100.0, 2000.0)
    text += if not text.ends_with(")") and author.rng.chance(0.3) {
      " F{author.number(feed)}\n"
    } else {
      "\n"
    }
  }

  text
}
