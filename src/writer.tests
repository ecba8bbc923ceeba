import server/scenarios
import ./feeds { Stretch }
import ./main { expect_eased }
import ./numbers { Feed }
import ./rounding { Rounding }
import ./setups { small_cutter }
import ./words

// Writes each line after the first. It cuts the nth move into equal legs, at the nth list of feeds.
fn rewritten(program: Str, feeds: [List<Feed>]) -> Text {
  var follower = machine.Machine.new(0.01), writer = Writer.new(), moves = 0
  for i, text in program.split('\n').list() {
    line = words.read(text)
    if follower.run(line) is :feed(move) {
      var pieces = List<Stretch>()
      for at, feed in feeds[moves] { pieces.push(Stretch { from: at, to: at + 1, feed }) }
      rounding = Rounding(line, move, follower, small_cutter)
      writer.write_move(line, move, legs.of_move(move, rounding, pieces, small_cutter))
      moves += 1
    } else if i > 0 {
      writer.write_unchanged(line)
    }
  }

  writer.take_output().utf8_lossy()
}

const placed = "G0 X0 Y0 Z0\n"

test "a move that keeps its feed keeps its bytes" {
  expect rewritten(placed + "f900.00\r\n g01x5  (go)\r\nY5 F0800", [[900], [800]])
    == "f900.00\r\n g01x5  (go)\r\nY5 F0800\n"
}

test "a feed is lowered in place, and put back for the next move" {
  expect rewritten(placed + "G1 F900 X1\nX2\nX3 ; on\nF900\nX4", [[200], [200], [900], [200]])
    == "G1 F200 X1\nX2\nX3 F900 ; on\nF900\nX4 F200\n"
}

test "a split line starts things on its first leg, and stops them on its last" {
  expect rewritten(placed + "N7 M8 G01 X9 (rib) F900 S8000 M5 M30 ; end\r", [[900, 200, 900]])
    == "N7 M8 S8000 G1 X3.0 F900 (rib) ; end\r\nG1 X6.0 F200\r\nG1 X9.0 F900 M5 M30\r\n"
}

test "relative legs add up to the original exactly" {
  expect rewritten(placed + "G91 G1 X-10.000001 F900", [[900, 200, 900]])
    == "G91 G1 X-3.3333 F900\nG1 X-3.3334 F200\nG1 X-3.333301 F900\n"
}

test "an arc is split around its centre, in its own plane" {
  expect rewritten(placed + "G2 X10 R5 F900", [[900, 200]])
    == "G2 X5.0 Y5.0 I5.0 J0.0 F900\nG2 X10.0 Y0.0 I0.0 J-5.0 F200\n"
  expect rewritten(placed + "G18 G2 X10 I5 F900", [[900, 200]])
    == "G18 G2 X5.0 Z-5.0 K0.0 I5.0 F900\nG2 X10.0 Z0.0 K5.0 I0.0 F200\n"
}

test "whatever stops the machine, the spindle or the water waits for the last leg" {
  stop = each("M0", "M1", "M2", "M5", "M9", "M30")
  expect rewritten(placed + "{stop} G1 X8 F900", [[900, 200]])
    == "G1 X4.0 F900\nG1 X8.0 F200 {stop}\n"
}

test "a split line keeps its other words, and the last line gets its ending" with scenarios {
  start = "G0 X40 Y40 Z5\nG1 Z-2 F150\n"
  input = "{start}N7 M8 G01 X100 (rib) F1200 S8000 M9\nG0 Z5"
  expect_eased("", input, "{start}N7 M8 S8000 G1 X95.0 F1200 (rib)\nG1 X100.0 F250 M9\nG0 Z5\n")
}

test "an arc that's given by its radius is split with its centre" with scenarios {
  input = """
    G0 X60 Y100 Z5
    G1 Z-2 F150
    G2 X100 R20 F1200
    G0 Z5

    """
  output = """
    G0 X60 Y100 Z5
    G1 Z-2 F150
    G2 X99.3782 Y104.9481 I20.0 J0.0 F1200
    G2 X100.0 Y100.0 I-19.3782 J-4.9481 F250
    G0 Z5

    """
  expect_eased("", input, output)
}
