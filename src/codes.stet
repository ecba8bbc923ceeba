// What each G and M code means to this program. A code that isn't here could move the tool or
// change what the numbers mean, so it's refused.
import ./numbers { Number, Units }
import ./paths { Plane }
import ./refusal { because }
import ./words { Line, Word, has_g }

pub table Motion   | g_number: Number {
  rapid            | 0
  straight         | 1
  clockwise        | 2
  counterclockwise | 3
}

pub type Measure = absolute | relative

pub type Code =
  | motion(Motion)
  | no_motion
  | plane(Plane)
  | units(Units)
  | endpoints(Measure)
  | centres(Measure)
  | work_offset(Number)
  | dwell
  | go_home
  | machine_coordinates
  | tool_length
  | tool_change
  | pause_or_switch_off
  | end
  | harmless
  | custom  // One of the machine's own M codes.

table g_code(number: Number) -> Code? {
  0                                => :motion(:rapid)
  1                                => :motion(:straight)
  2                                => :motion(:clockwise)
  3                                => :motion(:counterclockwise)
  4                                => :dwell
  17                               => :plane(:xy)
  18                               => :plane(:zx)
  19                               => :plane(:yz)
  20                               => :units(:inch)
  21                               => :units(:mm)
  28 or 30                         => :go_home
  40 or 61 or 61.1 or 64 or 69 or 94 or 98 or 99 => :harmless
  43 or 49                         => :tool_length
  53                               => :machine_coordinates
  54 or 55 or 56 or 57 or 58 or 59 => :work_offset(number)
  80                               => :no_motion
  90                               => :endpoints(:absolute)
  91                               => :endpoints(:relative)
  90.1                             => :centres(:absolute)
  91.1                             => :centres(:relative)
  else                             => none
}

table m_code(number: Number) -> Code? {
  0 or 1 or 5 or 9 => :pause_or_switch_off
  2 or 30          => :end
  3 or 4 or 7 or 8 => :harmless
  6                => :tool_change
  47 or 70 or 71 or 72 or 73 or 97 or 98 or 99 => none  // These jump, or bring back an old feed.
  else             => :custom
}

// Returns none for a word that isn't a code, or that isn't supported.
pub fn of_word(word: Word) -> Code? {
  match word.letter {
    'G' => g_code(word.value)
    'M' => m_code(word.value)
    else => none
  }
}

const value_letters = ascii_set("XYZIJKRFNOSTDHPQ")

// Returns a line's codes, if all its words are supported and none contradicts another.
pub fn of_line(line: Line) -> List<Code> {
  claim if succeeds {
    result.has(:endpoints(:absolute)) == has_g(line, 90)
      and result.has(:endpoints(:relative)) == has_g(line, 91)
      and not (result.has(:endpoints(:absolute)) and result.has(:endpoints(:relative)))
  }

  claim if succeeds {
    result.has(:units(:inch)) == has_g(line, 20)
      and result.has(:units(:mm)) == has_g(line, 21)
      and not (result.has(:units(:inch)) and result.has(:units(:mm)))
  }

  var codes = List<Code>()
  for i, word in line.words {
    if value_letters.has(word.letter) {
      if line.words[..i].any(earlier => earlier.letter == word.letter) {
        fail because("{Char(word.letter)} is given twice")
      }

      continue
    }

    code = of_word(word) else fail because("{word.name()} isn't supported")
    if codes.any(earlier => conflict(earlier, code)) {
      fail because("{word.name()} conflicts with another code on the line")
    }

    if code is :work_offset(_) and has_spare_p(line) {
      fail because("{word.name()} with a P word isn't supported")
    }

    codes.push_unique(code)
  }

  codes
}

// Some controllers choose a further work offset by such a word, as Mach3 does with G59 P7.
fn has_spare_p(line: Line) -> Bool {
  line.has('P') and not line.words.any(word => word.letter == 'G' and word.value is 4 | 64)
}

fn conflict(a: Code, b: Code) -> Bool {
  a != b
    and (a, b) is (:motion(_), :motion(_))
      | (:plane(_), :plane(_))
      | (:units(_), :units(_))
      | (:endpoints(_), :endpoints(_))
      | (:centres(_), :centres(_))
      | (:work_offset(_), :work_offset(_))
}
