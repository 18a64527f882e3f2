// The files that scenes upload, which are written either by rows or by levels.

// A CSV file with a row for each word.
pub fn csv_rows(words: Str, header: Str = "cycle,req,ack") -> Text {
  "{header}\n{words.replace(" ", "\n")}"
}

pub fn rows_with_reset(words: Str) -> Text { csv_rows(words, header: "cycle,req,ack,rst") }

pub const dropped_request = rows_with_reset("0,1,0,0 5,0,0,1 7,0,0,0 100,1,0,0 102,0,1,0")
pub const reset_with_two_waiting = rows_with_reset("0,1,0,0 1,0,0,0 2,1,0,0 4,0,1,1 5,0,0,0")
pub const late_answer: Text = "{reset_with_two_waiting}\n6,0,1,0"

pub const sound_header: Str =
  "$var wire 1 ! clk $end $var wire 1 q req $end $var wire 1 a ack $end $enddefinitions $end"

// It has one pair, from cycle 0 to 3.
pub const sound_dump: Str =
  "{sound_header}\n#0 0! 1q 0a #1 1! #2 0! #3 1! #4 0! #5 1! #6 0! 1a #7 1!"

// Each signal has a name, and a level for each cycle, which is 0, 1 or x.
pub type Levels { signals: Map<Text, Text> }

pub fn levels(req: Str, ack: Str) -> Levels {
  Levels { signals: Map() }.plus("req", req).plus("ack", ack)
}

pub fn Levels.plus(take self, name: Str, samples: Str) -> Levels {
  @signals[name] = samples
  self
}

pub fn Levels.has_unknown(self) -> Bool { @signals.any((_, samples) => samples.has('x')) }

fn Levels.cycle_count(self) -> Size { @signals.values()[0].size }

pub fn Levels.csv(self) -> Text {
  var text = "cycle,{@signals.keys().join(",")}\n"
  for cycle in 0..@cycle_count() {
    cells = @signals.map((_, samples) => "{Char(samples[cycle])}")
    text.add("{cycle},{cells.join(",")}\n")
  }

  text
}

// A signal's code is its name. Each level is set half a cycle before it's sampled, and the clock
// rises for cycle n on line n + 2.
pub fn Levels.vcd(self) -> Text {
  declarations = @signals.map((name, _) => "$var reg 1 {name} {name} $end")
  var text = "$var reg 1 c clk $end {declarations.join(" ")} $enddefinitions $end"
  for cycle in 0..@cycle_count() {
    changes = @signals.map((name, samples) => "{Char(samples[cycle])}{name}")
    text.add("\n#{2 * cycle} 0c {changes.join(" ")} #{2 * cycle + 1} 1c")
  }

  text
}
