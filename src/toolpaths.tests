// Makes up programs that wander over a 60 mm slab, in and out of the stone, with every kind of
// move and every way of writing one.
import math { tau }
import random { Rng }
import ./controller { Exact }
import ./setups { Setup }

type Author {
  rng: Rng,
  scale: F64,
  places: Int,
  has_long_numbers: Bool,  // Whether centres and feeds have more places than the endpoints.
  top: F64,
  is_relative: Bool = false,
  has_absolute_centres: Bool = false,
  motion: Int = 0,
  position: [Exact; 3] = [0, 0, 0],
}

fn Author.between(edit self, low: F64, high: F64) -> F64 { low + (high - low) * @rng.float() }

fn Author.rounded(self, millimetres: F64, places: Int) -> Exact {
  exact = Exact.from_float(millimetres / @scale, :half_up) else panic("that's a small number")
  exact.round(places, :half_up) else panic("that's a small number")
}

fn Author.number(self, millimetres: F64) -> Exact {
  @rounded(millimetres, if @has_long_numbers { 7 } else { @places })
}

fn Author.here(self, axis: Int) -> F64 { F64(@position[axis]) * @scale }

fn Author.go(edit self, axis: Int, millimetres: F64) -> Text {
  to = @rounded(millimetres, @places)
  value = if @is_relative { to - @position[axis] } else { to }
  @position[axis] = to
  " {Char("XYZ"[axis])}{value}"
}

fn Author.go_by(edit self, axis: Int, most: F64) -> Text {
  step = @between(-most, most)
  @go(axis, @here(axis) + step)
}

// Heights are from the slab's top.
fn Author.go_between(edit self, axis: Int, low: F64, high: F64) -> Text {
  to = @between(low, high) + if axis == 2 { @top } else { 0.0 }
  @go(axis, to)
}

fn Author.go_across(edit self) -> Text { @go_between(0, -10.0, 70.0) + @go_between(1, -10.0, 70.0) }

// The word for a kind of move, which is often left out if it's in force already.
fn Author.motion_word(edit self, motion: Int) -> Text {
  is_repeat = replace(edit @motion, motion) == motion
  if is_repeat and @rng.chance(0.5) { "" } else { " G{motion}" }
}

fn Author.arc(edit self) -> Text {
  (plane, u, v, normal) =
    [(17, 0, 1, 2), (17, 0, 1, 2), (18, 2, 0, 1), (19, 1, 2, 0)][@rng.below(4)]
  var radius = @between(-3.0, 3.0).exp()
  start = @between(0.0, tau)
  is_circle = @rng.chance(0.2)
  end = start + @between(0.1, tau - 0.1)
  var i = -radius * start.cos(), j = -radius * start.sin()
  from = (@here(u), @here(v))
  origin: [Exact; 3] = if @has_absolute_centres { @position } else { [0, 0, 0] }
  motion = 2 + @rng.below(2)
  var text = " G{plane}{@motion_word(motion)}"
  text += @go(u, @here(u) + if is_circle { 0.0 } else { i + radius * end.cos() })
  text += @go(v, @here(v) + if is_circle { 0.0 } else { j + radius * end.sin() })
  if @rng.chance(0.3) { text += @go_by(normal, 4.0) }

  // A coarse endpoint is well off the arc, so the centre moves to be as far from each end.
  (du, dv) = (@here(u) - from.0, @here(v) - from.1)
  is_closed = is_circle or (@has_long_numbers and du == 0.0 and dv == 0.0)
  if @has_long_numbers and not is_closed {
    shift = 0.5 - (i * du + j * dv) / (du * du + dv * dv)
    i += shift * du
    j += shift * dv
    radius = i.hypot(j)
  }

  if not is_closed and @rng.chance(0.3) {
    return "{text} R{@number((radius + 0.002) * if @rng.chance(0.5) { 1.0 } else { -1.0 })}"
  }

  "{text} {Char("IJK"[u])}{origin[u] + @number(i)} {Char("IJK"[v])}{origin[v] + @number(j)}"
}

fn Author.move(edit self) -> Text {
  match @rng.below(13) {
    0 => @motion_word(0) + @go_across() + @go_between(2, -1.0, 8.0)
    1 => ""
    2 => @motion_word(1) + @go_between(2, -9.0, 3.0)
    3 => @motion_word(1) + @go_across() + @go_between(2, -9.0, 3.0)
    4 | 5 => @motion_word(1) + @go_across()
    6 | 7 => @motion_word(1) + @go_by(0, 0.4) + @go_by(1, 0.4)
    8 => @motion_word(1) + @go_by(0, 0.003)
    9 => @motion_word(1) + @go_by(1, 0.0)
    else => @arc()
  }
}

fn Author.line(edit self, number: Int) -> Text {
  var text = if @rng.chance(0.3) { "N{number}" } else { "" }
  if @rng.chance(0.15) {
    @is_relative = @rng.chance(0.5)
    text += if @is_relative { " G91" } else { " G90" }
  }

  if @rng.chance(0.15) {
    @has_absolute_centres = @rng.chance(0.5)
    text += if @has_absolute_centres { " G90.1" } else { " G91.1" }
  }

  text += @move()
  feed = @between(100.0, 2000.0)
  if @rng.chance(0.3) { text += " F{@number(feed)}" }
  if @rng.chance(0.2) { text += [" M8", " M9", " M5", " M3 S9000"][@rng.below(4)] }
  if @rng.chance(0.3) { text = text.replace(" ", "") }
  if @rng.chance(0.2) { text = text.lower_ascii() }
  if @rng.chance(0.2) { text += [" (F{number} X1)", "; G0 Z{number}"][@rng.below(2)] }
  text + if @rng.chance(0.1) { "\r\n" } else { "\n" }
}

pub fn from_seed(seed: Int, lines: Int, setup: Setup) -> Text {
  var rng = random.new(seed)
  is_inch = rng.chance(0.3)

  // Rounding mustn't make an arc miss its endpoint by more than the tolerance, or it's refused.
  places = if is_inch { 5 } else if setup.limits.tolerance < 0.003 { 4 } else { 3 }
  var author = Author {
    rng,
    scale: if is_inch { 25.4 } else { 1.0 },
    places: setup.limits.decimals else places,
    has_long_numbers: setup.limits.decimals is not none,
    top: setup.top,
  }

  var text = "G{if is_inch { 20 } else { 21 }} G0 X0 Y0{author.go(2, setup.top)}"
  text += " F{author.number(1500.0)}\n"
  for number in 0..lines { text += author.line(number) }
  text
}
