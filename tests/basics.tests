import scopemachine { CannotStart, Limits, Machine }
import ./helpers { largest, loaded, results_of, smallest, trap_of }

fn calculated(left: Int, operation: Str, right: Int) -> Text {
  var machine = loaded("begin 0 0 0 | push {left} | push {right} | {operation} | output | halt")
  if machine.run(5) is :trapped(trap) { trap.name } else { "{machine.results()[0]}" }
}

test calculated {
  7, "add", -9              => "-2"
  7, "subtract", 9          => "-2"
  7, "multiply", -9         => "-63"
  -7, "divide", 2           => "-3"
  -7, "remainder", 2        => "-1"
  7, "equal", 7             => "1"
  7, "equal", 8             => "0"
  7, "less", 8              => "1"
  7, "less", 7              => "0"
  largest, "add", 1         => "overflow"
  smallest, "subtract", 1   => "overflow"
  smallest, "multiply", -1  => "overflow"
  smallest, "divide", -1    => "overflow"
  smallest, "remainder", -1 => "0"
  1, "divide", 0            => "division_by_zero"
  1, "remainder", 0         => "division_by_zero"
}

test "a nested procedure sees its own call of a recursive one" {
  source = """
    begin 0 1 0
      load 0 0 | call count_up | halt
    count_up: begin 1 1 0
      load 1 0 | jump_if_zero bottom
      load 1 0 | push 1 | subtract | call count_up | drop
      bottom: call show | leave
    show: begin 2 0 0
      load 1 0 | duplicate | output | leave
    """

  expect results_of(source, [3]) == [0, 1, 2, 3]
}

test "a return drops the frame's other operands, and keeps the caller's" {
  source = """
    begin 0 0 1
      push 100 | push 5 | push 3 | call minus | add | output | load 0 0 | output | halt
    minus: begin 1 2 1
      push 9 | store 0 0 | push 77 | load 1 0 | load 1 1 | subtract | leave
    """

  expect results_of(source) == [102, 9]
}

test trap_of {
  "begin 0 0 1 | drop"                        => :missing_operand
  "begin 0 0 0 | push 1 | call p | p: begin 1 0 0 | drop" => :missing_operand
  "begin 0 0 1 | call p | p: begin 1 1 0"     => :missing_operand
  "begin 0 0 1 | load 1 0"                    => :no_such_level
  "begin 0 0 0 | call p | p: begin 2 0 0"     => :no_such_level
  "begin 0 0 1 | push 1 | load 0 1"           => :no_such_variable
  "begin 0 0 1 | load 0 0"                    => :unset_variable
  "begin 0 0 0 | push 1 | leave"              => :no_caller
  "begin 0 0 0"                               => :ran_past_end
  "begin 0 0 0 | push 1 | begin 1 0 0 | halt" => :ran_past_end
}

test "a new frame doesn't see what an old one left in its variables" {
  source = """
    begin 0 0 0 | call set | drop | call get | halt
    set: begin 1 0 2 | push 1 | store 1 1 | push 0 | leave
    get: begin 1 0 2 | load 1 1 | leave
    """

  expect trap_of(source) == :unset_variable
}

test "the limits can be reached, but not passed" {
  source = "begin 0 0 1 | call p | halt | p: begin 1 0 2 | push 1 | leave"
  expect trap_of(source, Limits { words: 4, frames: 2 }) is none
  expect trap_of(source, Limits { words: each(2, 3), frames: 2 }) == :out_of_words
  expect trap_of(source, Limits { words: 4, frames: 1 }) == :out_of_frames
  expect loaded(source, [], Limits { words: 0 }) fails CannotStart.out_of_memory
  expect loaded(source, [], Limits { frames: 0 }) fails CannotStart.out_of_memory
}

test "the main program needs all its arguments" {
  expect Machine.new([0x40, 0, 1, 0, 0], []) fails CannotStart.wrong_argument_count
  expect Machine.new([0x40, 0, 1, 0, 0], [1, 2]) fails CannotStart.wrong_argument_count
}

test "the main program's arguments are its first variables, in order" {
  machine = loaded("begin 0 4 1", [5, smallest, largest, -3])
  expect machine.call_chain()[0].variables
    == [:integer(5), :integer(smallest), :integer(largest), :integer(-3), :unset]
}

test "the main program can take 255 arguments, and 256 more don't pass for the same count" {
  source = "begin 0 255 0 | load 0 254 | output | halt"
  expect results_of(source, List.filled_by(255, index => -index)) == [-254]
  expect loaded(source, List.filled(511, 0)) fails CannotStart.wrong_argument_count
}

test "the main program's arguments count against the limit on words" {
  expect loaded("begin 0 2 1", [7, 8], Limits { words: 3 }) succeeds
  expect loaded("begin 0 2 1", [7, 8], Limits { words: 2 }) fails CannotStart.out_of_memory
}

test "an endless program stops when its instructions are used up, and can carry on" {
  var machine = loaded("begin 0 0 0 | again: push 1 | output | jump again")
  expect machine.run(0) == :ready and machine.address() == 5
  expect machine.run(7) == :ready and machine.results() == [1, 1] and machine.address() == 14
  expect machine.run(1) == :ready and machine.results() == [1, 1, 1]
}

test "a halt or a trap is final" {
  var machine = loaded("begin 0 0 0 | {each("halt", "drop")} | push 1 | output")
  status = machine.run(9)
  expect machine.run(each(0, 9)) == status
  expect machine.address() == 5 and machine.results().is_empty()
}

test "a copy of a machine carries on apart from the original" {
  source = """
    begin 0 1 0
    again: load 0 0 | push 1 | add | duplicate | store 0 0 | output | jump again
    """

  var original = loaded(source, [40])
  expect original.run(7) == :ready
  var copied = copy original
  expect original.run(14) == :ready and original.results() == [41, 42, 43]
  expect copied.results() == [41] and copied.call_chain()[0].variables == [:integer(41)]

  expect copied.run(7) == :ready and copied.results() == [41, 42]
  expect copied.cycles().instructions == 14 and copied.cycles().memory() == 4
  expect original.results() == [41, 42, 43]
}

test "a name can also be an instruction, and a tab separates words as a space does" {
  source = """
    add = 2 | begin 0 0 0 | push{each(" ", "\t")}add | push add | add | jump halt
    halt: output | halt
    """

  expect results_of(source) == [4]
}

fn refusal(code: [u8]) -> Text {
  _ = Machine.new(code, [], Limits { words: 9 }) catch e { return "{e}" }
  "none"
}

test refusal {
  [0x40, 0, 0, 0, 0, 0xff] => "invalid code at address 5: no instruction has this opcode"
  [0x40, 0, 1, 0, 0]       => "the main program needs one argument for each of its parameters"
  [0x40, 0, 0, 10, 0]      => "the main program's frame doesn't fit in Limits.words and Limits.frames"
  [0x40, 0, 0, 9, 0]       => "none"
}
