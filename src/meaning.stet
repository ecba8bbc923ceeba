// What a line's words tell a controller about where a cut ends and how fast it goes. The claims on
// reading and on writing are both in these terms, and no code uses them.
import ./codes { Measure }
import ./machine { Position }
import ./numbers { Number, Units }
import ./words { Line, has_g, value_of }

// Whether the line switches to absolute or to relative endpoints.
pub spec fn measure_in(line: Line) -> Measure? {
  if has_g(line, 91) { :relative } else if has_g(line, 90) { :absolute } else { none }
}

// Whether the line switches to inches or to millimetres.
pub spec fn units_in(line: Line) -> Units? {
  if has_g(line, 20) { :inch } else if has_g(line, 21) { :mm } else { none }
}

pub spec fn moves_axis(value: Number?, from: Number, to: Number, measure: Measure) -> Bool {
  given = value else return to == from
  if measure is :relative { to == from + given } else { to == given }
}

// Whether the line takes the tool from one position to exactly the other.
pub spec fn goes(line: Line, from: Position, to: Position, measure: Measure) -> Bool {
  moves_axis(value_of(line, 'X'), from[0], to[0], measure)
    and moves_axis(value_of(line, 'Y'), from[1], to[1], measure)
    and moves_axis(value_of(line, 'Z'), from[2], to[2], measure)
}

// The feed that's in force after these lines, since it carries over from one to the next.
pub spec fn feed_after(lines: [Line]) -> Number? {
  last = lines.last() else return none
  value_of(last, 'F') else feed_after(lines[..lines.size - 1])
}

pub spec fn bytes_of(lines: [Line]) -> [u8] {
  lines.flat_map(line => line.text + line.ending.text.bytes)
}

pub proof fn feed_carries_over(earlier: [Line], later: [Line]) {
  claim feed_after(earlier + later) == (feed_after(later) else feed_after(earlier))
}
