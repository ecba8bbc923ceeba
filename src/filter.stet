// Takes a program a line at a time, and gives back the revised one. It holds a move only until it
// has seen far enough past it to know that nothing more can slow it.
import ./batches { Slot }
import ./chords { Chord }
import ./feeds { Distance, Stretch }
import ./hazards { Hazard }
import ./legs
import ./machine { Action, Machine, Move, Rapid }
import ./numbers { Decimals, Limit, Units }
import ./rapids { Risk }
import ./reader { Reader }
import ./refusal { because }
import ./report { Report }
import ./rounding { Rounding }
import ./schedule { Schedule }
import ./search
import ./shortening
import ./site { Site }
import ./slots
import ./turns { Turns }
import ./words { Line }
import ./writer { Original, Passage, Writer }

// A move that's been read and not yet written, with the lines that wait behind it.
type Held {
  line: Line,
  move: Move,
  stretch: Stretch,
  rounding: Rounding,
  after: Passage = Passage.new(),
}
  claim machine.is_given_by(@move, @line) and @stretch.feed <= @move.feed
  claim @rounding.is_for(@move.path)

spec fn Held.originals(self) -> [Original] {
  [Original { line: @line, move: @move }] + writer.without_moves(@after.lines)
}

// A cut is a run of moves at a feed, with no rapid among them.
type Cut {
  length: Distance = 0,
  schedule: Schedule = Schedule.new(),
  turns: Turns = Turns.new(),
  ends_in_stone: Bool = false,
}

pub type Filter {
  site: Site,
  pub readonly reader: Reader,
  cut: Cut = Cut {},
  held: Deque<Held> = Deque(),
  pub readonly writer: Writer,
  report: Report = Report.new(),
}
  claim every held in @held { held.stretch.to <= @cut.length }
  claim every method {
    identical(@site.stone, old @site.stone) and identical(@site.limits, old @site.limits)
  }

  // No slot is forgotten, and one that's finished stays so.
  claim every method { @site.slots.keeps(old @site.slots) }

// The lines that have gone to the writer, and then those that are held. Each line that's read joins
// the end of this, and nothing else changes it. So none is lost, repeated or written out of turn.
pub spec fn Filter.originals(self) -> [Original] {
  @writer.given + @held.items().flat_map(held => held.originals())
}

// The site may already have the slots of other programs.
pub fn Filter.new(take site: Site) -> Filter {
  claim result.originals().is_empty() and identical(result.site, old site)

  (reader, output) = (Reader(site.limits.tolerance), Writer(site.limits.decimals))
  Filter { site, reader, writer: output }
}

spec fn cut_in(action: Action) -> Move? {
  if action is :feed(move) { move } else { none }
}

// `raw` has no LF. If it's refused, neither it nor the moves that are held get written.
pub fn Filter.add_line(edit self, raw: [u8]) {
  claim if succeeds {
    last Reader.read(_, text) returned (line, action)
      and text == raw
      and last shortening.shortened(long, decimals) returned short
      and long == line
      and decimals == @site.limits.decimals
      and identical(
        @originals(),
        old @originals() + [Original { line: short, move: cut_in(action) }],
      )
  }

  // Only travel ends a cut, so a lead reaches back over any other line.
  claim if succeeds {
    last Machine.run returned action and (action is :travel(_) or Filter.end_cut never called)
  }

  // A move is judged by the slots that were finished before its line, and then leaves its own.
  claim before Filter.add_move(filter, _, _, _) { identical(filter.site.slots, old @site.slots) }
  claim if succeeds and @site.limits.ribs is not none {
    last Machine.run returned action
      and if action is :feed(move) {
        last Rounding.new returned rounding
          and every slot in slots.left_by(
            move.path, rounding.slot_drift, @site.stone, @site.limits,
          ) {
            @site.slots.has(slot)
          }
      }
  }

  // None is left open once the tool is out of the stone.
  claim if succeeds and slots.is_lifted(@reader.machine.height(), @site.stone) {
    every slot: Slot { not @site.slots.is_open(slot) }
  }

  claim if fails {
    identical(@originals(), old @originals()) and @writer.sent == old @writer.sent
  }

  (given, action) = @reader.read(raw)
  line = shortening.shortened(given, @site.limits.decimals)
  match action {
    :stay => @add_unchanged(line)
    :feed(move) => {
      rounding = Rounding(line, move, @reader.machine, @site.limits)
      @add_move(line, move, rounding)
      @site.add_cut(move.path, rounding.slot_drift)
    }
    :travel(moves) => @add_travel(line, moves)
  }

  @site.finish_slots_if_lifted(@reader.machine.height())
  @release(through: @cut.length - @look_ahead())
}

// Call this at the end of the program.
pub fn Filter.end_cut(edit self) {
  claim identical(@writer.given, old @originals()) and @held.is_empty()
  claim before Filter.release(filter, _) {
    if filter.cut.ends_in_stone { filter.is_slow_for(filter.lift_out()) }
  }

  if @cut.ends_in_stone { @slow_for([@lift_out()]) }
  @release(through: @cut.length)
  @cut = Cut {}
}

// The end of the cut, where the tool is lifted out by a move that has no feed to lower.
fn Filter.lift_out(self) -> Hazard {
  Hazard { from: @cut.length, to: @cut.length, limit: @site.limits.edge_feed }
}

// Returns the lines that are ready, and that haven't been taken yet.
pub fn Filter.take_output(edit self) -> List<u8> { @writer.take_output() }

// Show these before the output that's ready, since the summary would come too late.
pub fn Filter.take_warnings(edit self) -> List<Text> { @report.take_warnings() }

pub fn Filter.summary(self) -> Text { @report.text(@site.misses_bottom()) }

// How far back from the end of what's been read a later line could start a slowdown.
fn Filter.look_ahead(self) -> Int {
  feeds.distance(@site.limits.lead) + feeds.distance(@site.limits.turn_span)
}

// allow(slow-guard): it looks only at the words of one line, and only with --decimals.
fn Filter.add_unchanged(edit self, line: Line) {
  // The writer checks this too, but not for a line that waits behind a move.
  require shortening.is_short(line, @site.limits.decimals)

  claim identical(@originals(), old @originals() + [Original { line, move: none }])

  edit last = @held.last() else return @writer.write_unchanged(line)
  spec (front, was) = (@held.items()[..@held.size - 1], last)
  last.after.add(line)

  // Only the last entry has changed, and it has gained this line at its end.
  spec now = @held.items()[@held.size - 1]
  prove identical(old @held.items(), front + [was]) and identical(@held.items(), front + [now])
  prove identical(now.originals(), was.originals() + [Original { line, move: none }])
}

fn Filter.add_travel(edit self, line: Line, moves: [Rapid]) {
  claim identical(@originals(), old @originals() + [Original { line, move: none }])

  var risks = List<Risk>()
  for rapid in moves {
    // The line may have lifted the tool already, by a tool change or on its way home.
    @site.finish_slots_if_lifted(rapid.from[2])
    if rapids.risk_of(rapid, @site) is some(risk) { risks.push(risk) }
  }

  if risks.first() is some(risk) { @report.add_risky_rapid(risk, @reader.line_number) }
  @end_cut()
  @add_unchanged(line)
}

fn Filter.add_move(edit self, take line: Line, move: Move, rounding: Rounding) {
  proved require machine.is_given_by(move, line) and rounding.is_for(move.path)

  claim if succeeds {
    identical(@originals(), old @originals() + [Original { line, move }])
  }

  claim if fails { identical(self, old self) }

  // Every place that's found on the move, or that it completes, reaches the schedule.
  claim if succeeds {
    @held.last() is some(held)
      and every hazard in search.along(
        move.path,
        held.stretch,
        @site,
        @site.leeway(rounding.cut_drift),
      ) {
        @is_slow_for(hazard)
      }
      and last Turns.follow returned turns
      and every turn in turns { @is_slow_for(turn) }
  }

  // So wherever the move is in an edge zone, through the bottom or at a rib, the schedule has that
  // limit for a whole lead before.
  claim if succeeds and @held.last() is some(held) and move.path.chord_count() returns count {
    every index in 0..count {
      if chords.of_move(move.path, held.stretch, index) returns step { @is_slow_along(step) }
    }
  }

  claim (old @cut.schedule.requested).is_prefix_of(@cut.schedule.requested)
  claim identical(@site.slots, old @site.slots)

  // It keeps its own feed wherever it isn't slowed, but for what the controller can't be told.
  claim if succeeds {
    @held.last() is some(held)
      and move.feed < held.stretch.feed + numbers.last_place(@site.limits.decimals)
  }

  length = feeds.distance(move.path.length())

  // A move that's under a nanometre still needs a place of its own along the cut.
  end = Distance.of(@cut.length + max(length, 1)) else fail because("the cut is too long")
  feed = numbers.round_down(move.feed, @site.limits.decimals)
    else panic("a feed that's too slow to write is refused on its own line")
  stretch = Stretch { from: @cut.length, to: end, feed }
  @cut.length = end
  @cut.ends_in_stone = @site.is_cutting_at(move.path.to.z)
  turns = @cut.turns.follow(move.path, stretch, @site)
  found = search.along(move.path, stretch, @site, @site.leeway(rounding.cut_drift))
  guarded = rounding.guarding(move, stretch, found, @site)
  @held.push_back(Held { line, move, stretch, rounding: guarded })
  @slow_for(found)
  @slow_for(turns)
  prove every step: Chord {
    if hazards.has_limits_of(found, step, @site) { @is_slow_along(step) }
  } by {
    limits_are_scheduled(self, found, step)
  }
}

// Whether the schedule has the hazard's limit, from a lead before it to its end.
spec fn Filter.is_slow_for(self, hazard: Hazard) -> Bool {
  from = max(hazard.from - feeds.distance(@site.limits.lead), 0)
  @cut.schedule.covers(
    from,
    hazard.to,
    @reader.machine.modes.units.feed(hazard.limit, @site.limits.decimals),
  )
}

spec fn Filter.is_slow_along(self, step: Chord) -> Bool {
  opaque

  every at in 0..=step.pass.steps {
    every limit: Limit {
      place = step.start + at
      from = max(place - feeds.distance(@site.limits.lead), 0)
      if hazards.limit_applies(step, at, @site, limit) {
        @cut.schedule.covers(
          from,
          place,
          @reader.machine.modes.units.feed(limit, @site.limits.decimals),
        )
      }
    }
  }
}

proof fn limits_are_scheduled(filter: Filter, found: [Hazard], step: Chord) {
  require hazards.has_limits_of(found, step, filter.site)
  require every hazard in found { filter.is_slow_for(hazard) }

  claim filter.is_slow_along(step)
}

fn Filter.slow_for(edit self, found: [Hazard]) {
  claim every hazard in found { @is_slow_for(hazard) }
  claim (old @cut.schedule.requested).is_prefix_of(@cut.schedule.requested)

  for hazard in found {
    if slowdown_for(
      hazard,
      feeds.distance(@site.limits.lead),
      @reader.machine.modes.units,
      @site.limits.decimals,
    ) is some(slowdown) {
      @cut.schedule.slow(slowdown)
    }
  }
}

// A slowdown starts a lead before its hazard, or with the cut if that's sooner.
fn slowdown_for(hazard: Hazard, lead: Distance, units: Units, decimals: Decimals?) -> Stretch? {
  claim every at in max(hazard.from - lead, 0)..hazard.to {
    result is some(slowdown) and slowdown.from <= at < slowdown.to
  }

  claim if result is some(slowdown) { slowdown.feed == units.feed(hazard.limit, decimals) }

  from = max(hazard.from - lead, 0)
  if from < hazard.to {
    Stretch { from, to: hazard.to, feed: units.feed(hazard.limit, decimals) }
  } else {
    none
  }
}

// Writes the lines that are held, as far as this distance along the cut.
fn Filter.release(edit self, through: Int) {
  claim identical(@originals(), old @originals())
  claim through < @cut.length or @held.is_empty()
  claim @cut.schedule.requested == old @cut.schedule.requested

  while @held.first() is some(first) and first.stretch.to <= through {
    @write(@held.pop_front() else panic("there's a first move"))
  }
}

fn Filter.write(edit self, held: Held) {
  claim identical(@writer.given, old @writer.given + held.originals())
  claim @cut.schedule.requested == old @cut.schedule.requested

  claim before legs.of_move(_, _, _, chosen) { identical(chosen, old @site.limits) }

  // What's written is as long as the move, and obeys every slowdown that the cut has had.
  claim before Writer.write_move(_, _, _, planned) {
    legs.length_of(planned) == held.stretch.to - held.stretch.from
      and legs.obey(planned, held.stretch.from, old @cut.schedule.requested)
  }

  pieces = @cut.schedule.release(held.stretch)
  planned = legs.of_move(held.move, held.rounding, pieces, @site.limits)
  @writer.write_move(held.line, held.move, planned)
  @writer.write_passage(held.after)
  @report.add_move(held.move, planned)
}
