import ./refusal { Refusal }

// Returns the shortened line, or else why it's refused.
fn at_places(decimals: Decimals?, text: Str) -> Text {
  line = shortened(words.read(text), decimals) catch Refusal(refusal) { return refusal.reason }

  // Its words and comments have to be where it says, for the writer to change or copy them.
  expect words.read(line.text) == line
  line.text.utf8_lossy()
}

test "a number that's too long is spelled as in a split line" {
  expect at_places(3, "X40.0000 Y50.1250 Z-0.0000 F150.0000") == "X40.0 Y50.125 Z0.0 F150"
  expect at_places(2, "I+01.500 J-.250 K.000 R3.000 F.500") == "I1.5 J-0.25 K0.0 R3.0 F0.5"
  expect at_places(5, "X1.00000 Y1.000000") == "X1.00000 Y1.0"
}

test "the rest of a line keeps its bytes" {
  expect at_places(3, " n5 g01x 4.0000(X4.0000)y+.50\tz-2.500 f9.0000 ; Z1.23456 ")
    == " n5 g01x 4.0(X4.0000)y+.50\tz-2.500 f9 ; Z1.23456 "

  line = each("G4.0000 P0.2500", "G64 P0.0001 Q0.12345", "S9000.0000 M3", "X5. Y05 F0.00", "%")
  expect at_places(2, line) == line
  expect at_places(none, "X40.0000 Y0.123456789") == "X40.0000 Y0.123456789"
}

test "an endpoint is refused if it has a digit past the last place" {
  word = each("X40.1234", "Y-0.0001", "Z5.000000001")
  expect at_places(3, "G0 {word}") == "{word} can't be kept exactly with 3 decimal places"
}

test "a feed is rounded down, but not to zero" {
  expect at_places(3, "F150.9999") == "F150.999" and at_places(2, "F0.019") == "F0.01"
  expect at_places(2, "F0.000") == "F0"
  expect at_places(2, "F0.009") == "F0.009 is too slow to write with 2 decimal places"
}

test "a centre or a radius is rounded to the nearest" {
  expect at_places(3, "I1.2346 J-1.2344 K-0.0004 R-7.9999") == "I1.235 J-1.234 K0.0 R-8.0"
}

test "a line is short by how its numbers are spelled, and not by their values" {
  letter = each("X", "Y", "Z", "I", "J", "K", "R", "F", "x")
  expect is_short(words.read("G4.000 P1.000 {letter}1.00 (X1.000)"), 2)
  expect not is_short(words.read("G1 {letter}1.000"), 2)
}
