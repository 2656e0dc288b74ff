import codec
import ../assembler { InvalidLine, assemble }
import ./helpers { results_of }

test "a lone CR ends a comment" {
  expect results_of("begin 0 0 0\npush 1 ; one\routput\nhalt") == [1]
  expect results_of("begin 0 0 0 ; main\rpush 1\routput\rhalt") == [1]
}

test "each line ending counts as one line" {
  (endings, line) = each(("\r\n", 3), ("\r\r\n", 4), ("\n\r", 4))
  expect assemble("begin 0 0 0\rpush 1 ; one{endings}bogus") fails refusal
    and refusal == InvalidLine { line, mistake: :unknown_instruction("bogus") }
}

table Ending | text: Str {
  lf         | "\n"
  cr_lf      | "\r\n"
  cr         | "\r"
}

table Code | text: Str {
  blank    | ""
  output   | "output"
  push     | "  push 1"
  label    | "again:"
  jump     | "jump again"
}

// Other programs take some of these characters for the end of a line.
table Comment | text: Str {
  absent      | ""
  empty       | ";"
  words       | " ; halt"
  controls    | " ; \u{0} a \t b \u{b} c \u{c} d \u{1c} e \u{1d} f \u{1e} g"
  separators  | " ; \u{85} a \u{2028} b \u{2029} c"
}

data Line { code: Code, comment: Comment, ending: Ending }

fn written(lines: [Line]) -> Text {
  var source = ""
  for line in lines {
    text = "{line.code.text}{line.comment.text}{line.ending.text}"

    // An empty line's LF would join the CR before it, as one ending.
    if source.ends_with("\r") and text == "\n" { source += " " }
    source += text
  }

  source
}

fn outcome(source: Str) -> Text {
  codec.hex(assemble(source)) catch refusal { "{refusal}" }
}

test "no endings or comments change a text's bytes, or its mistake" (lines: [Line], last: Code) {
  byte_order_mark = each("", "\u{feff}")
  bare = lines.map(line => "{line.code.text}\n").join("")
  expect outcome("{byte_order_mark}{written(lines)}{last.text}") == outcome("{bare}{last.text}")
}

test "a mistake's line is one more than the endings before it" (lines: [Line]) {
  // A label that's repeated would be an earlier mistake.
  before = lines.filter(line => line.code is not :label)
  expect assemble("{written(before)}bogus") fails refusal and refusal.line == before.size + 1
}
