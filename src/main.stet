// The command: it reads the options and the files, and passes the program through the filter.
import cli
import io
import system
import ./filter { Filter }
import ./limits { Lead, Length, Limits, Ribs, Slope, Tolerance, Turn }
import ./meaning
import ./numbers { Decimals, Limit }
import ./reader { Reader }
import ./rounding
import ./site { Site }
import ./slab { Slab }

// Rewrites G-code so that the cutter slows before corners, plunges and the slab's edges.
// The added time goes to standard error.
// Lengths are in mm, and feeds in mm per minute, whatever the program's own units.
data Options {
  program: cli.FileOrDash?,     // the G-code, or else standard input
  slab: cli.File,               // the slab's height, outline and marked zones
  out: cli.File?,               // write here, all or nothing, and not to standard output
  cutter: Length,               // the cutter's diameter
  edge_feed: Limit,             // the top feed in edge zones, and where the tool leaves the stone
  plunge_feed: Limit,           // the top feed in plunges, and where the tool enters the top
  plunge_angle: Slope = 30.0,   // a descent this steep is a plunge
  corner_feed: Limit,           // the top feed going into a sharp turn
  turn_angle: Turn = 30.0,      // a turn of this much is sharp
  turn_span: Length = 2.0,      // if it's made within this distance
  through_feed: Limit?,         // the top feed at or below the slab's bottom
  rib_feed: Limit?,             // the top feed near a slot that's been cut through and left
  rib_width: Length?,           // how near, from the cutter's side to the slot's
  after: List<cli.File>,        // a program that has already run on this slab, and left its slots
  lead: Lead = 5.0,             // how far ahead to slow down
  tolerance: Tolerance = 0.01,  // how far the path may move
  decimals: Decimals?,          // the most decimal places to write, in the program's own units
}
  where (rib_feed is none) == (rib_width is none), "--rib-feed and --rib-width go together",
    after.is_empty() or rib_feed is not none, "--after needs --rib-feed and --rib-width"

Options is cli.Cli {
  program as "PROGRAM",
  slab as "--slab FILE",
  out as "-o --out FILE",
  cutter as "--cutter MM",
  edge_feed as "--edge-feed FEED",
  plunge_feed as "--plunge-feed FEED",
  plunge_angle as "--plunge-angle DEGREES",
  corner_feed as "--corner-feed FEED",
  turn_angle as "--turn-angle DEGREES",
  turn_span as "--turn-span MM",
  through_feed as "--through-feed FEED",
  rib_feed as "--rib-feed FEED",
  rib_width as "--rib-width MM",
  after as "--after FILE",
  lead as "--lead MM",
  tolerance as "--tolerance MM",
  decimals as "--decimals N"
}

fn Options.limits(self) -> Limits {
  // The filter gets just what the operator asked for.
  claim result.cutter == @cutter and result.lead == @lead and result.tolerance == @tolerance
  claim result.edge_feed == @edge_feed
  claim result.plunge_feed == @plunge_feed and result.plunge_angle == @plunge_angle
  claim result.corner_feed == @corner_feed and result.turn_angle == @turn_angle
  claim result.turn_span == @turn_span and result.through_feed == @through_feed
  claim result.ribs?.feed == @rib_feed and result.ribs?.width == @rib_width
  claim result.decimals == @decimals

  Limits {
    cutter: @cutter,
    edge_feed: @edge_feed,
    plunge_feed: @plunge_feed,
    plunge_angle: @plunge_angle,
    corner_feed: @corner_feed,
    turn_angle: @turn_angle,
    turn_span: @turn_span,
    lead: @lead,
    tolerance: @tolerance,
    through_feed: @through_feed,
    ribs: @ribs(),
    decimals: @decimals,
  }
}

fn Options.ribs(self) -> Ribs? { Ribs { feed: try @rib_feed, width: try @rib_width } }

table Trouble     | exit_code: u8 {
  refused_program | 1
  bad_setup       | 2
  lost_output     | 3
}

type Failure { trouble: Trouble, message: Text }

fn bad_setup(message: Str) -> Failure { Failure { trouble: :bad_setup, message } }

fn read_slab(file: cli.File) -> Slab {
  text = io.read_text(file.path()) catch e { fail bad_setup("{e}") }
  slab.read(text) catch e {
    place = if e.line_number is some(number) { ", line {number}" } else { "" }
    fail bad_setup("{file.text()}{place}: {e.reason}")
  }
}

// Follows a program that has already run, just for its slots.
fn add_earlier(edit site: Site, file: cli.File) {
  var input = io.reader(file.path()), program = Reader(site.limits.tolerance)
  while input.read_until('\n') is some(raw) {
    (_, action) = program.read(raw) catch e {
      fail bad_setup("{file.text()}, line {program.line_number}: {e.reason}")
    }

    if action is :feed(move) {
      site.add_cut(move.path, rounding.earlier_slot_drift(move.path, site.limits))
    }
  }

  site.finish_slots()
}

// The original feeds can't be worked out again from the revised program.
fn protect_inputs(options: Options) {
  out = options.out else return
  if io.stat(out.path())?.kind != :file { return }

  program: Path = options.program?.path() else "/dev/stdin"
  if io.is_same_file(out.path(), options.slab.path())
      or io.is_same_file(out.path(), program)
      or options.after.any(file => io.is_same_file(out.path(), file.path())) {
    fail bad_setup("--out would overwrite an input")
  }
}

fn ease(edit input: io.Reader, edit easer: Filter, write: fn([u8]) fails io.Error) {
  // At the end of the input, nothing is left in the filter.
  claim if succeeds {
    identical(easer.writer.given, easer.originals())
      and easer.writer.taken == meaning.bytes_of(easer.writer.sent)
  }

  loop {
    line = (input.read_until('\n') catch e { fail bad_setup("{e}") }) else break
    easer.add_line(line) catch e {
      message = "line {easer.reader.line_number}: {e.reason}"
      fail Failure { trouble: :refused_program, message }
    }

    for warning in easer.take_warnings() { io.print_error(warning) }
    write(easer.take_output())
  }

  easer.end_cut()
  write(easer.take_output())
}

fn run(options: Options) {
  (stone, chosen) = (read_slab(options.slab), options.limits())
  if stone.bottom is none and chosen.needs_bottom() {
    fail bad_setup("{options.slab.text()}: it needs a bottom, for --through-feed or --rib-feed")
  }

  protect_inputs(options) catch io.Error(e) { fail bad_setup("{e}") }
  var site = Site(stone, chosen)
  for file in options.after {
    add_earlier(edit site, file) catch io.Error(e) { fail bad_setup("{e}") }
  }

  var easer = Filter(site)
  var input = io.reader_or_stdin(options.program?.path()) catch e { fail bad_setup("{e}") }
  io.save_or_print(
    options.out?.path(),
    write => ease(edit input, edit easer, write),
  ) catch io.Error(e) {
    fail Failure { trouble: :lost_output, message: "can't write the program: {e}" }
  }

  io.print_error(easer.summary())
}

fn main() -> u8 {
  options = cli.read<Options>("ease-feed") catch e { return cli.report(e) }
  run(options) catch e {
    return io.report(e.trouble.exit_code, "ease-feed: {system.unquoted_line(e.message)}")
  }

  0
}
