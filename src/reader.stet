// Reads a program a line at a time, and says what each line does. The program that's eased and
// those that ran before it are all read this way.
import ./machine { Action, Machine }
import ./words { Line }

pub type Reader {
  pub readonly machine: Machine,
  pub readonly line_number: Int = 0,  // That of the last line, even if it was refused.
}

pub fn Reader.new(tolerance: F64) -> Reader { Reader { machine: Machine(tolerance) } }

// `raw` has no LF.
pub fn Reader.read(edit self, raw: [u8]) -> (Line, Action) {
  claim if succeeds {
    last words.read(text) returned line
      and text == without_mark(raw, @line_number)
      and last Machine.run(_, followed) returned action
      and followed == line
      and identical(result, (line, action))
  }

  @line_number += 1
  line = words.read(without_mark(raw, @line_number))
  action = @machine.run(line)
  (line, action)
}

// Drops a byte-order mark from the start of the program.
fn without_mark(raw: [u8], line_number: Int) -> [u8] {
  if line_number == 1 { raw.strip_prefix("\u{feff}") else raw } else { raw }
}
