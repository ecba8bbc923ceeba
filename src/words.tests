import ./refusal { Refusal }

fn names(text: Str) -> Text { read(text).words.map(word => word.name()).join(" ") }

fn reason(text: Str) -> Text {
  _ = read(text) catch Refusal(refusal) { return refusal.reason }
  "accepted"
}

test "words are read however they're spaced and spelled" {
  expect names("N10 G01 X12.500 Y-.5 F1200.") == "N10 G1 X12.5 Y-0.5 F1200"
  expect names("g1x+1y 2\tz3\r") == "G1 X1 Y2 Z3"
  expect names("") == "" and names(" % ") == ""
}

test "comments hide what's in them, and are kept" {
  line = read("G1 (X9 जाली) Y2 ; Z3 (")
  expect line.words.map(word => word.name()) == ["G1", "Y2"]
  expect line.comments.map(span => line.text_of(span).utf8_lossy()) == ["(X9 जाली)", "; Z3 ("]
  expect read(['(', 0xE9, ')']).comments.size == 1
}

test "what isn't plain G-code is refused" {
  expect reason("G1 (oops") == "a comment isn't closed"
  expect reason("#1=5") == "`#` isn't supported outside a comment"
  expect reason("/G1 X5") == "`/` isn't supported outside a comment"
  expect reason("G1 é") == "byte 195 isn't supported outside a comment"
  expect reason("; note\rG1 X5") == "there's a carriage return inside the line"
  expect reason(each("X", "X1.2.3", "X--1", "X#1", "X0.1234567891", "X99999999999"))
    == "X needs a number, of up to 9 digits on each side of the point"
}

test "any bytes are either refused or kept" (raw: List<u8>) {
  line = read(raw) catch _ { return }
  expect concat([line.text, line.ending.text]) == concat([raw, "\n"])
}

// The writer's claims are about a line's words, and the controller gets its bytes.
fn expect_reads_back(line: Line) {
  expect read(line.text + line.ending.text.trim_suffix("\n").bytes) == line
}

const samples = ["g1x5y-.5", " N1 G01 X 1 (F3) f900.00 Y2(a)(b) ; F1\r", "F1X2;", "X1 F123456.789"]

type Digits = Number where -999_999_999 <= it <= 999_999_999

test "a line with a new feed reads back as its words say" (feed: Digits) {
  expect_reads_back(read(samples[each(0..samples.size)]).with_feed(feed))
}

test "a line that's built reads back as its words say" (added: List<(u8, Digits)>) {
  source = read(samples[each(0..samples.size)])
  var line = Line.blank(source.ending)
  for (pick, value) in added {
    letters = "GXYZIJKF"
    line.add_word(letters[Int(pick) % letters.size], value)
    line.copy_word(source, source.words[Int(pick) % source.words.size])
  }

  line.copy_comments(source)
  expect_reads_back(line)
}
