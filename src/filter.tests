// How the filter holds moves back, and slows them for what comes after. Each kind of place that it
// slows for has a file of its own, such as turns.tests or ribs.tests.
import ./easing { add_lines, eased, feeds_of }

test "a slowdown reaches back over earlier moves, and the lines between them" {
  expect eased("G0 X100 Y100 Z-2\nG1 X184 F1000\n(rib)\nF900\nX185\nX190")
    == ["G1 X181.985 F1000", "G1 X184.0 F250", "(rib)", "F900", "X185 F250", "X190"]
}

test "a slowdown doesn't reach back over a rapid" {
  expect eased("G0 X100 Y100 Z1\nG1 X150 F1000\nG0 X195 Z-1\nG1 X196")
    == ["G1 X150 F1000", "G0 X195 Z-1", "G1 X196 F250"]
}

test "a move above the slab, or one that's slow already, is left alone" {
  expect eased("G0 X100 Y100 Z1\nG1 X300 F1000") == ["G1 X300 F1000"]
  expect eased("G0 X100 Y100 Z-1\nG1 X300 F200") == ["G1 X300 F200"]
}

test "limits are in millimetres, even for a program in inches" {
  expect eased("G20 G0 X4 Y4 Z-0.1\nG1 X8 F40") == ["G1 X7.16476 F40", "G1 X8.0 F9.842"]
}

test "a move is written as soon as the look-ahead has passed it" {
  var filter = easing.start()
  add_lines(edit filter, ["G0 X50 Y50 Z-1", "G1 X60 F900", "X64"])
  expect filter.take_output() == "G0 X50 Y50 Z-1\n".bytes
  filter.add_line("X68")
  expect filter.take_output() == "G1 X60 F900\n".bytes
}

test "the lines that wait behind a move share its entry, and come out as they went in" {
  var filter = easing.start()
  waiting = "M8 (water)\nF700\r\n\nG1 X60\n".repeat(100)
  add_lines(edit filter, "G0 X50 Y50 Z-1\nG1 X60 F900\n{waiting}X90".split('\n').list())
  expect filter.take_output() == "G0 X50 Y50 Z-1\nG1 X60 F900\n{waiting}".bytes
  add_lines(edit filter, waiting.replace("X60", "X90").lines())
  expect filter.held.size == 1
}

test "the largest and smallest moves" {
  expect feeds_of(eased("G20 G0 X-1000000 Y4 Z-1\nG1 X1000000 F1000000"))
    == "1000000 9.842 1000000 9.842 1000000 9.842"
  crawl = "G2 I1000000 J1000000 F0.000000001"
  expect eased("G20 G0 X0 Y0 Z-1\n{crawl}") == [crawl]
  expect eased("G0 X50 Y50 Z-1\nG2 I0.000000001 F900") == ["G2 I0.000000001 F250"]
}
