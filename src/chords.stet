// The straight lines that stand in for a move while it's searched, and which of their parts are at
// a given height.
import ./clearance { Nanometres, Part, Pass, nanometres }
import ./feeds { Distance, Stretch }
import ./paths { Path, Point }

// A straight move, or a short part of an arc. It has a step for each nanometre of the cut, from
// `start` on.
pub data Chord { from: Point, to: Point, start: Distance, pass: Pass }

pub fn Chord.new(from: Point, to: Point, start: Distance, end: Distance) -> Chord {
  (first, last) = (clearance.spot(from.xy()), clearance.spot(to.xy()))
  Chord { from, to, start, pass: Pass { from: first, to: last, steps: max(end - start, 1) } }
}

// One of the equal chords that stand in for a move. A straight move has just one, which is itself.
// Only claims call this, since a search can share each end between two chords.
pub fn of_move(path: Path, stretch: Stretch, index: Int) -> Chord {
  count = path.chord_count()
  Chord(
    path.at_step(index, count),
    path.at_step(index + 1, count),
    stretch.at_step(index, count),
    stretch.at_step(index + 1, count),
  )
}

pub fn Chord.part_below(self, level: Int) -> Part? {
  @pass.part_below(nanometres(@from.z), nanometres(@to.z), level)
}

fn Chord.part_above(self, level: Int) -> Part? {
  @pass.part_below(nanometres(-@from.z), nanometres(-@to.z), -level)
}

pub fn Chord.part_at_face(self, height: Nanometres, margin: Size) -> Part? {
  (try @part_above(height - margin)).shared_with(try @part_below(height + margin))
}

pub spec fn Chord.is_down_to(self, level: F64, at: Int) -> Bool {
  0 <= at <= @pass.steps
    and clearance.mix(nanometres(@from.z), nanometres(@to.z), at, @pass.steps)
      <= nanometres(level) * @pass.steps
}
