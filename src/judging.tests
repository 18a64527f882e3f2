import tasks
import ./descriptions { usual }
import ./waveform { Unreadable }

// ## Damaged files

// Both have one pair, and parts that their readers pass over.
const sound_sheet: Str = "note,cycle,req,ack,data\r\na,0,1,0,aa\r\n\r\nb,1,0,0,bb\nc,2,0,1,cc\n"
const sound_dump: Str = """
  $date today $end $scope module tb $end
  $var reg 1 c clk $end $var reg 1 r req $end $var reg 1 a ack $end
  $var reg 4 d data [3:0] $end $upscope $end $enddefinitions $end
  #0 0c 1r 0a b1010 d #1 1c

  #2 0c $comment one
  two $end #3 1c #4 0c 1a
  #5 1c
  """

test "a file is unreadable at the line where any run of its bytes is zeroed" {
  sound = each(sound_sheet, sound_dump).bytes
  expect judge_file(sound, usual).pairs == [Pair(0, 2)]
  for from in 0..sound.size {
    line = sound[..from].split('\n').count()
    for to in from + 1..=sound.size {
      damaged = concat([sound[..from], List.filled(to - from, u8(0)), sound[to..]])
      expect judge_file(damaged, usual).verdict
        == :unreadable(Unreadable { line, problem: "the line has a NUL byte" })
    }
  }
}

test "a bad line is named before a later one that has a NUL" {
  expect judge_file("cycle,req,ack\n0,x,0\n\u{0}", usual).verdict
    == :unreadable(Unreadable { line: 2, problem: "req must be 0 or 1" })
}

// With so few, codes often match or nearly do. Some of the high bytes make UTF-8 together.
const code_bytes: List<u8> = ['!', '#', '$', '1', 'b', 'B', 0xa1, 0xa2, 0xc3, 0xff]

data Code { first: u8, second: u8? }

fn Code.bytes(self) -> List<u8> {
  picks: List<u8> = if @second is some(second) { [@first, second] } else { [@first] }
  picks.map(pick => code_bytes[Int(pick) % code_bytes.size])
}

// A dump with one pair, whose third line has `change` at a time after the last cycle.
fn dump_with(codes: [List<u8>], change: [u8]) -> List<u8> {
  var dump = List<u8>()
  for n, code in codes {
    name = ["clk", "req", "ack"].get(n) else "other"
    dump.extend(concat(["$var reg 1 ", code, " {name} $end "]))
  }

  dump.extend("$enddefinitions $end\n")
  for time, levels in ["010", "110", "001", "101"] {
    dump.extend("#{time} ")
    for n in 0..3 { dump.extend(concat([levels[n..n + 1], codes[n], " "])) }
    for other in codes[3..] { dump.extend(concat(["x", other, " "])) }
  }

  concat([dump, "\n#9 ", change, "\n#10"])
}

test "codes may be any bytes, and a dump is read exactly when it declares those that it changes" (
  declared: [Code; 6],
  changed: Code,
) {
  (codes, code) = (Set.of(declared.map(one => one.bytes())).keys(), changed.bytes())
  if codes.size < 3 { return }
  for value in ["0", "Z", "b1 ", "B1 ", "b10 ", "r1.5 ", "sword "] {
    found = judge_file(dump_with(codes, concat([value, code])), usual)
    is_too_wide = value.size > 3 and codes[..3].has(code)
    if codes.has(code) and not is_too_wide {
      expect found.pairs == [Pair(0, 1)]
    } else {
      expect found.verdict is :unreadable(why) and why.line == 3
    }
  }
}

// ## Memory

// Each name is the end of the next, so that one variable can fit them all.
const nested = Description {
  ..usual,
  handshake: :pipelined,
  clock_signal: "a",
  request_signal: "b.a",
  acknowledge_signal: "c.b.a",
  reset_signal: "d.c.b.a",
  request_ready_signal: "e.d.c.b.a",
  acknowledge_ready_signal: "f.e.d.c.b.a",
}

const usual_header: Str =
  "$var a 1 c clk $end $var a 1 r req $end $var a 1 a ack $end $enddefinitions $end 1r 0a "

// The middle part is repeated until the file is large. There, N stands for a number that goes up,
// and ? for a byte that isn't UTF-8.
table Shape        | start: Str                          | middle: Str             | end: Str {
  one_net          | "$scope m f.e.d.c.b $end "          | "$var a 1 ! a $end "    | "$enddefinitions $end"
  many_nets        | "$scope m f.e.d.c.b $end "          | "$var a 1 N a $end "    | "$enddefinitions $end"
  many_selections  | "$scope m g.f.e.d.c.b $end "        | "$var a 1 N a .a $end " | "$enddefinitions $end"
  many_scopes      | ""                                  | "$scope m ? $end "      | "$enddefinitions $end"
  long_scope       | "$scope m "                         | "?"                     | " $end $var a 1 ! a $end"
  long_name        | "$var a 1 ! "                       | "?"                     | " [0] $end"
  long_selection   | "$var a 1 ! a "                     | "?"                     | " $end"
  long_code        | "$scope m f.e.d.c.b $end $var a 1 " | "?"                     | " a $end $enddefinitions $end"
  long_comment     | "$comment "                         | "?"                     | " $end"
  long_change      | "{usual_header}1"                   | "?"                     | ""
  many_cycles      | usual_header                        | "#N0 0c #N1 1c "        | ""
  many_columns     | "cycle"                             | ",?"                    | ""
  long_column      | "cycle,req,ack,"                    | "?"                     | ""
  long_cell        | "cycle,req,ack,data\n0,1,1,"        | "?"                     | ""
  long_quoted_cell | "cycle,req,ack,data\n0,1,1,\""      | "?\"\""                 | "\""
  many_rows        | "cycle,req,ack\n"                   | "N0,1,0\nN1,0,1\n"      | ""
}

fn Shape.file(self, size: Size) -> List<u8> {
  var file = copy @start.bytes
  while file.size < size { file.extend(@middle.replace("N", "{file.size}")) }
  concat([file, @end]).replace("?", [0xff])
}

// Two analyses of 32 MiB then take half of the 1 GiB that README.md asks for. The pairs that a CSV
// file makes by skipping cycles have a limit of their own, which test/most_pairs.py tries.
test "whatever a file repeats, its analysis takes no more than eight times its size" {
  set_time_limit(2m)
  (file, interface) = (each(Shape.all).file(2 << 20), each(usual, nested))
  limits = tasks.Limits { memory: 8 * file.size }
  expect tasks.isolated(limits, () => judge_file(file, interface).verdict) is not :pending
}
