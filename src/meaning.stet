// What a line's words tell a controller about where a cut ends and how fast it goes. The claims on
// reading and on writing are both in these terms, and no code uses them.
import ./codes { Measure }
import ./machine { Position }
import ./numbers { Number }
import ./words { Line, value_of }

pub spec fn has_g(line: Line, number: Number) -> Bool {
  any word in line.words { word.letter == 'G' and word.value == number }
}

// Whether the line switches to absolute or to relative endpoints.
pub spec fn measure_in(line: Line) -> Measure? {
  if has_g(line, 91) { :relative } else if has_g(line, 90) { :absolute } else { none }
}

pub spec fn moves_axis(value: Number?, from: Number, to: Number, measure: Measure) -> Bool {
  given = value else return to == from
  if measure is :relative { to == from + given } else { to == given }
}

// Whether the line takes the tool from one position to exactly the other.
pub spec fn goes(line: Line, from: Position, to: Position, measure: Measure) -> Bool {
  moves_axis(value_of(line, 'X'), from[0], to[0], measure)
    and moves_axis(value_of(line, 'Y'), from[1], to[1], measure)
    and moves_axis(value_of(line, 'Z'), from[2], to[2], measure)
}
