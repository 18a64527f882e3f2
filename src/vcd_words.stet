// Splits a value change dump into words, and counts its lines.
import ./waveform { Unreadable }

const spaces = ascii_set(" \t\r\n")

// They're bytes, since a code needn't be UTF-8. `line` is that of the latest word.
pub type Words { rest: [u8], pub readonly line: Size = 1 }

pub fn Words.new(content: [u8]) -> Words { Words { rest: content } }

pub fn Words.next(edit self) -> [u8]? {
  start = @rest.skip(0, spaces)
  if start == @rest.size { return none }
  @line += @rest[..start].count(byte => byte == '\n')
  from_word = @rest[start..]
  end = from_word.find_in(spaces) else from_word.size
  @rest = from_word[end..]
  from_word[..end]
}

pub fn Words.required(edit self) -> [u8] { @next() else fail @unreadable("the file ends too soon") }

pub fn Words.skip_command(edit self) {
  while @required() != "$end" {}
}

// The next word of a declaration, or none at its end. One that ran on would hide the next.
pub fn Words.field(edit self) -> [u8]? {
  match @required() {
    "$end" => none
    "$scope" | "$upscope" | "$var" | "$enddefinitions" => fail @unreadable("$end was expected")
    word => word
  }
}

pub fn Words.required_field(edit self) -> [u8] {
  @field() else fail @unreadable("the declaration ends too soon")
}

pub fn Words.skip_fields(edit self) {
  while @field() is not none {}
}

pub fn Words.unreadable(self, take problem: Text) -> Unreadable {
  Unreadable { line: @line, problem }
}
