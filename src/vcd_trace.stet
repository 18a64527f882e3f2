// Reads a trace from a value change dump (IEEE 1364), which is what simulators write.
import ./signals { Level, Signal }
import ./vcd_declarations { Declarations, read_declarations }
import ./vcd_sampler { Sampler }
import ./vcd_words { Words }
import ./waveform { Handshake, Waveform }

pub fn is_vcd(content: [u8]) -> Bool { content.trim_start().starts_with("$") }

pub fn parse(content: [u8], signals: [Signal], handshake: Handshake) -> Waveform {
  // A dump is never judged without a cycle to judge it by.
  claim if succeeds { result.latest is not none }

  var words = Words(content)
  declared = read_declarations(edit words, signals)
  read_changes(edit words, declared, Sampler(signals, handshake, words.line))
}

fn read_changes(edit words: Words, declared: Declarations, take sampler: Sampler) -> Waveform {
  claim if succeeds { result.latest is not none }

  var time: u64 = 0
  while words.next() is some(word) {
    match word {
      "$dumpvars" | "$dumpall" | "$dumpon" | "$end" => {}
      "$dumpoff" => sampler.stop_dumping()
      "$comment" => words.skip_command()
      _ if word.strip_prefix("#") is some(digits) => {
        next_time = digits.to_u64() else fail words.unreadable("a time must be a whole number")
        if next_time < time { fail words.unreadable("time goes backward") }
        if next_time > time {
          sampler.next_step(words.line)
          time = next_time
        }
      }
      else => read_change(edit words, word, declared, edit sampler)
    }
  }

  sampler.finish() else fail words.unreadable("the clock never rises")
}

// A single bit is followed directly by its code, as in `1!`. A vector, a real number or a string is
// a word of its own, as in `b1010 !`.
fn read_change(edit words: Words, word: [u8], declared: Declarations, edit sampler: Sampler) {
  kind = word[0].lower_ascii()
  (level, code): (Level?, [u8]) = match kind {
    'b' if word.size == 2 => (level_of(word[1].lower_ascii()), words.required())
    'b' | 'r' | 's' => (none, words.required())
    _ if word.size > 1 and level_of(kind) is some(level) => (some(level), word[1..])
    else => fail words.unreadable("a value change was expected")
  }

  // A lost space or a stray word swallows a change, and leaves a code like this.
  if not declared.codes.has(code) {
    fail words.unreadable("no variable has the code {code.utf8_lossy()}")
  }

  for wire in declared.wires {
    if wire.code == code {
      sampler.change(wire.signal, level else fail words.unreadable("the value must be one bit"))
    }
  }
}

// These are Verilog's four values, and the rest of VHDL's nine.
table level_of(value: u8) -> Level? {
  '0' or 'l'                      => :low
  '1' or 'h'                      => :high
  'x' or 'z' or 'u' or 'w' or '-' => :unknown
  else                            => none
}
