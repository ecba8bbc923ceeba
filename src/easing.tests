// Runs a program through a Filter, for the tests of every topic.
import ./filter { Filter }
import ./limits { Limits }
import ./samples { square, usual }
import ./site { Site }
import ./slab

pub fn start(slab_text: Str = square, chosen: Limits = usual) -> Filter {
  Filter(Site(slab.read(slab_text), chosen))
}

pub fn add_lines(edit easer: Filter, lines: [Str]) {
  for line in lines { easer.add_line(line) }
}

pub data Eased { output: Text, summary: Text }

pub fn run(program: Str, slab_text: Str = square, chosen: Limits = usual) -> Eased {
  var easer = start(slab_text, chosen)
  add_lines(edit easer, program.lines())
  easer.end_cut()
  Eased { output: easer.take_output().utf8_lossy(), summary: easer.summary() }
}

// The revised lines. The first only places the tool, so it's left out.
pub fn eased(program: Str, slab_text: Str = square, chosen: Limits = usual) -> List<Text> {
  run(program, slab_text, chosen).output.lines()[1..].map(line => Text(line))
}

pub fn feeds_of(lines: [Text]) -> Text { lines.filter_map(line => line.cut('F').1).join(" ") }
