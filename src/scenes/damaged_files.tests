// Damaged files, and dumps whose clock never rises.
import server/scenarios
import /src/main { with_server }
import ./helpers/calls { add_interface, admin, bounds_of, outcome_of }
import ./helpers/files { sound_dump, sound_header }

with scenarios, main

fn nuls(count: Size) -> Text { "\u{0}".repeat(count) }

test "a damaged dump is unreadable, and leaves the bounds alone" {
  with_server(() => {
    bus = add_interface(admin())
    expect outcome_of(admin(), bus, sound_dump) == "0 to 3"
    damages: List<(Str, Text, Str)> = [
      (" #3 1! #4 0!", nuls(12), "the line has a NUL byte"),
      (" #3 1! #4 0!", " $comment a{nuls(12)}b $end", "the line has a NUL byte"),
      ("#3 1! #4", "#3 1!#4", "no variable has the code !#4"),
      ("#3 1!", "#3 running 1!", "no variable has the code 1!"),
    ]

    for (sound, damaged, problem) in damages {
      expect outcome_of(admin(), bus, sound_dump.replace(sound, damaged)) == "line 2: {problem}"
    }

    expect bounds_of(admin(), bus) == (3, 3)
  })
}

test "a CSV file is unreadable even if its NULs begin and end in a column that's ignored" {
  with_server(() => {
    bus = add_interface(admin())
    sound: Str = "cycle,req,ack,data\n0,1,0,aa\n2,0,1,bb\n3,1,0,cc\n8,0,1,dd"
    expect outcome_of(admin(), bus, sound) == "0 to 2, 3 to 8"
    expect outcome_of(admin(), bus, sound.replace("a\n2,0,1,bb\n3,1,0,c", nuls(18)))
      == "line 2: the line has a NUL byte"
    expect bounds_of(admin(), bus) == (2, 5)
  })
}

test "a dump's codes are told apart even if they aren't UTF-8" {
  with_server(() => {
    bus = add_interface(admin())
    dump = sound_dump.bytes
      .replace(" q ", [' ', 0xa1, ' '])
      .replace("1q", ['1', 0xa1])
      .replace(" a ", [' ', 0xa2, ' '])
      .replace("0a", ['0', 0xa2])

    expect outcome_of(admin(), bus, dump.replace("1a", ['1', 0xa2])) == "0 to 3"
    expect outcome_of(admin(), bus, dump.replace("1a", ['1', 0xa3]))
      == "line 2: no variable has the code \u{fffd}"
    expect outcome_of(admin(), bus, concat(["$date 3 M", [0xe4], "rz $end ", sound_dump]))
      == "0 to 3"
  })
}

test "a dump whose clock never rises is unreadable, unlike an idle trace" {
  with_server(() => {
    bus = add_interface(admin())
    expect outcome_of(admin(), bus, "{sound_header}\n#0 0! 1q 0a #6 1a #7 0q #8 0a")
      == "line 2: the clock never rises"
    expect outcome_of(admin(), bus, sound_header) == "line 1: the clock never rises"
    expect outcome_of(admin(), bus, "{sound_header}\n#0 0! 0q 0a #1 1! #2 0! #3 1!") == ""
    expect outcome_of(admin(), bus, "cycle,req,ack\n") == ""

    // Any other problem is named first.
    expect outcome_of(admin(), bus, "{sound_header}\n#1 0!\n#0\n#2") == "line 3: time goes backward"
    expect outcome_of(admin(), bus, "{sound_header}\n$comment {nuls(1)} $end")
      == "line 2: the line has a NUL byte"
  })
}
