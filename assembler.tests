import ./instructions { Instruction, decode }

test "names stand for addresses and numbers, before or after they're defined" {
  source = """
    begin 0 0 258     ; The main program.
    again: load total

    jump_if_zero done
    jump again
    done:
    push -2
    total = 0 257
    """

  expect assemble(source) == [
    0x40, 0, 0, 2, 1,
    0x30, 0, 1, 1,
    0x21, 19, 0, 0, 0,
    0x20, 5, 0, 0, 0,
    0x02, 0xfe, 0xff, 0xff, 0xff, 0xff, 0xff, 0xff, 0xff,
  ]
}

test "the decoder reads back what was assembled" (operand: Int, count: u8, locals: u16) {
  program = decode(assemble("begin 0 {count} {locals}\npush {operand}"))
  expect program.instructions[0] == Instruction { opcode: :begin, count, locals }
  expect program.instructions[1] == Instruction { opcode: :push, operand }
}

fn complaint(source: Str) -> Text {
  _ = assemble(source) catch e { return "{e}" }
  "none"
}

test complaint {
  "halt\n\nfly"              => "line 3: there's no instruction called fly"
  "jump away"                => "line 1: away isn't defined"
  "7: halt"                  => "line 1: '7' isn't a name"
  ": halt"                   => "line 1: '' isn't a name"
  "a: halt\na = 1"           => "line 2: a is already defined"
  "a = b"                    => "line 1: b isn't a 64-bit integer"
  "push 9223372036854775808" => "line 1: 9223372036854775808 isn't a 64-bit integer"
  "load 1"                   => "line 1: this instruction takes 2 numbers"
  "halt 1"                   => "line 1: this instruction takes 0 numbers"
  "a = 1\nhalt a"            => "line 2: this instruction takes 0 numbers"
  "a = 0 1 2\nbegin a"       => "none"
  "a = 0 1 2 3\nbegin a"     => "line 2: this instruction takes 3 numbers"
  "load 31 65535"            => "none"
  "load 32 0"                => "line 1: 32 is out of range"
  "load 0 65536"             => "line 1: 65536 is out of range"
  "begin 0 256 0"            => "line 1: 256 is out of range"
  "load -1 0"                => "line 1: -1 is out of range"
  "jump 4294967295"          => "none"
  "jump 4294967296"          => "line 1: 4294967296 is out of range"
  "jump -1"                  => "line 1: -1 is out of range"
}
