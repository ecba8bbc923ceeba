// Tells the operator the time that was added, and words every warning. A time is distance over
// feed, so it leaves out acceleration.
import ./legs { Leg }
import ./machine { Move }
import ./numbers { Feed, Units }
import ./rapids { Risk }

type Slowed { millimetres: F64 = 0.0, added_seconds: F64 = 0.0 }
type RiskyRapids { first_line: Int, count: Int }

pub type Report {
  moves: Int = 0,
  slowed_moves: Int = 0,
  original_seconds: F64 = 0.0,
  by_feed: Map<Feed, Slowed> = Map(),
  excess_seconds: F64 = 0.0,  // What rounding has added to the path, at the programmed feeds.
  risky_rapids: Map<Risk, RiskyRapids> = Map(),
  warnings: List<Text> = [],
}

pub fn Report.new() -> Report { Report {} }

pub fn Report.add_move(edit self, move: Move, legs: [Leg]) {
  @moves += 1
  if legs.any(leg => leg.feed < move.feed) { @slowed_moves += 1 }
  for leg in legs {
    millimetres = F64(leg.length + leg.excess) / 1e6
    unslowed = seconds(millimetres, move.feed, move.modes.units)
    excess = seconds(F64(leg.excess) / 1e6, move.feed, move.modes.units)
    @original_seconds += unslowed - excess
    @excess_seconds += excess
    if leg.feed == move.feed { continue }

    edit slowed = @by_feed.get_or_insert(leg.feed, Slowed {})
    slowed.millimetres += millimetres
    slowed.added_seconds += seconds(millimetres, leg.feed, move.modes.units) - unslowed
  }
}

pub fn Report.add_risky_rapid(edit self, risk: Risk, line_number: Int) {
  if not @risky_rapids.has(risk) {
    @warnings.push(
      "Warning: line {line_number} is the first rapid below the top {place_of(risk)}. "
        + "Rapids aren't slowed."
    )
  }

  @risky_rapids.get_or_insert(risk, RiskyRapids { first_line: line_number, count: 0 }).count += 1
}

// Returns the warnings that are new since the last call. There's one for each kind of risk.
pub fn Report.take_warnings(edit self) -> List<Text> { replace(edit @warnings, []) }

table place_of(risk: Risk) -> Str {
  :edge_zone     => "in an edge zone"
  :unknown_place => "to or from an unknown place"
}

fn seconds(millimetres: F64, feed: Feed, units: Units) -> F64 {
  60.0 * millimetres / (F64(feed) * units.millimetres)
}

// `misses_bottom` is true if a feed was given for through cuts or ribs, and no cut went that deep.
pub fn Report.text(self, misses_bottom: Bool) -> Text {
  var text = "Slowed {@slowed_moves.with_commas()} of {@moves.with_noun("move", "moves")}.\n"
  var added = @excess_seconds
  for entry in @by_feed.entry_list().sorted_by(entry => entry.key) {
    (feed, slowed) = (entry.key.text().without_trailing_zeros(), entry.value)
    text.add(
      "  {slowed.millimetres.to_fixed(1)} mm at F{feed} adds {clock(slowed.added_seconds)}\n"
    )
    added += slowed.added_seconds
  }

  text.add("Cutting time: {clock(@original_seconds)} before, ")
  text.add("{clock(@original_seconds + added)} after\nAdded time: {clock(added)}")
  for risk, rapids in @risky_rapids {
    text.add("\nWarning: {rapids.count.with_noun("rapid runs", "rapids run")} below the top ")
    text.add("{place_of(risk)}, starting at line {rapids.first_line}. Rapids aren't slowed.")
  }

  if misses_bottom { text.add("\nWarning: no cut reaches the bottom.") }
  text
}

// As in 1h 02m 03.4s. This stays in floats, since a tiny feed can make a time too long for an Int.
fn clock(total_seconds: F64) -> Text {
  tenths = (total_seconds.abs() * 10.0).round()
  if total_seconds < 0.0 and tenths > 0.0 { return "-{clock(-total_seconds)}" }
  hours = (tenths / 36_000.0).floor().to_fixed(0)
  minutes = (tenths.floor_mod(36_000.0) / 600.0).floor().to_fixed(0)
  rest = (tenths.floor_mod(600.0) / 10.0).to_fixed(1)
  if tenths < 600.0 { return "{rest}s" }
  if tenths < 36_000.0 { return "{minutes}m {rest.pad_start(4, '0')}s" }
  "{hours}h {minutes.pad_start(2, '0')}m {rest.pad_start(4, '0')}s"
}

expect clock(0.04) == "0.0s" and clock(59.96) == "1m 00.0s" and clock(3723.4) == "1h 02m 03.4s"
expect clock(-0.04) == "0.0s" and clock(-61.26) == "-1m 01.3s"
