import ../assembler { InvalidLine, assemble }
import ./helpers { results_of }

test "a lone CR ends a comment" {
  expect results_of("begin 0 0 0\npush 1 ; one\routput\nhalt") == [1]
  expect results_of("begin 0 0 0 ; main\rpush 1\routput\rhalt") == [1]
}

test "each line ending counts as one line" {
  (endings, line) = each(("\r\n", 3), ("\r\r\n", 4), ("\n\r", 4))
  expect assemble("begin 0 0 0\rpush 1 ; one{endings}bogus") fails refusal
    and refusal == InvalidLine { line, mistake: :unknown_instruction("bogus") }
}
