import ./refusal { Refusal }
import ./words

fn reason(text: Str) -> Text {
  _ = of_line(words.read(text)) catch Refusal(refusal) { return refusal.reason }
  "accepted"
}

test "a line's codes are found" {
  expect of_line(words.read("N5 G00 G90 G91.1 X1 M3 S9000"))
    == [:motion(:rapid), :endpoints(:absolute), :centres(:relative), :harmless]
  expect reason("G0 G17 G21 G40 G49 G54 G80 G90 G94") == "accepted"
}

test "a code that would hide where the tool goes, or how fast, is refused" {
  word = each("G10", "G38.2", "G41", "G43.1", "G68", "G81", "G92", "G93", "G95", "M98", "A5", "E1")
  expect reason("X1 {word}") == "{word} isn't supported"
}

test "a line that contradicts itself is refused" {
  expect reason("G1 X1 X2") == "X is given twice"
  expect reason("G0 G1 X1") == "G1 conflicts with another code on the line"
  expect reason("G90 G91") == "G91 conflicts with another code on the line"
}
