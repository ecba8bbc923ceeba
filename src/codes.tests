import ./refusal { Refusal }
import ./words

fn reason(text: Str) -> Text {
  _ = of_line(words.read(text)) catch Refusal(refusal) { return refusal.reason }
  "accepted"
}

test "a line's codes are found" {
  expect of_line(words.read("N5 G00 G90 G91.1 X1 M3 S9000"))
    == [:motion(:rapid), :endpoints(:absolute), :centres(:relative), :harmless]
  expect reason("G0 G17 G21 G40 G49 G54 G80 G90 G94") == "accepted"
}

test "a code that would hide where the tool goes, or how fast, is refused" {
  word = each("G10", "G38.2", "G41", "G43.1", "G68", "G81", "G92", "G93", "G95", "M98", "A5", "E1")
  expect reason("X1 {word}") == "{word} isn't supported"
}

test "a line that contradicts itself is refused" {
  expect reason("G1 X1 X2") == "X is given twice"
  expect reason("G0 G1 X1") == "G1 conflicts with another code on the line"
  expect reason("G90 G91") == "G91 conflicts with another code on the line"
}

fn accepted(candidates: [Text]) -> Text {
  candidates.filter(word => reason(word) == "accepted").join(" ")
}

test "these are all the G codes and letters that are accepted" {
  tenths = List.filled_by(2000, n => "G{F64(n) / 10.0}")
  expect accepted(tenths)
    == "G0 G1 G2 G3 G4 G17 G18 G19 G20 G21 G28 G30 G40 G43 G49 G53 G54 G55 G56 G57 G58 G59 "
      + "G61 G61.1 G64 G69 G80 G90 G90.1 G91 G91.1 G94 G98 G99"
  expect accepted(List.filled_by(26, n => "{Char(u8('A' + n))}1"))
    == "D1 F1 G1 H1 I1 J1 K1 M1 N1 O1 P1 Q1 R1 S1 T1 X1 Y1 Z1"
}

test "an M code that jumps, or that brings back an old feed, is refused" {
  refused = List.filled_by(200, n => "M{n}").filter(word => reason(word) != "accepted")
  expect refused.join(" ") == "M47 M70 M71 M72 M73 M97 M98 M99"
}

test "two settings of one mode conflict" {
  (first, second) = each(("G17", "G19"), ("G20", "G21"), ("G90.1", "G91.1"), ("G54", "G59"))
  expect reason("{first} {second}") == "{second} conflicts with another code on the line"
}
