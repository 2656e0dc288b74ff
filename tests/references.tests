import scopemachine { Variable }
import ./helpers { halted, results_of, trap_of }

test "a reference parameter reads and writes the caller's variable" {
  source = """
    begin 0 0 1 | push 4 | store 0 0 | reference 0 0 | call double | load 0 0 | output | halt
    double: begin 1 1 0 | load 1 0 | load 1 0 | add | store 1 0 | push 0 | leave
    """

  expect results_of(source) == [8]
}

test "a reference that's passed on still leads straight to its variable" {
  machine = halted("""
    begin 0 0 2 | reference 0 1 | call first
    first: begin 1 1 0 | reference 1 0 | call second
    second: begin 1 1 0 | halt
    """)

  expect machine.call_chain()[2].variables == [:reference(Variable { frame: 0, offset: 1 })]
}

test "consecutive variables serve as an array" {
  source = """
    begin 0 0 4 | reference 0 1 | call fill | load 0 3 | output | halt
    fill: begin 1 1 0
      push 6 | reference 1 0 | push 2 | index | write
      reference 1 0 | push 2 | index | read | output | push 0 | leave
    """

  expect results_of(source) == [6, 6]
}

test "each way to reach a variable works far into the largest frame" {
  offset = each(255, 256, 0x1234, 65535)
  source = """
    begin 0 255 65535
      push 5 | store 0 {offset} | reference 0 {offset} | read | output
      push 6 | reference 0 0 | push {offset} | index | write | load 0 {offset} | output
      push 7 | reference 0 {offset} | push {65789 - offset} | index | write | halt
    """

  machine = halted(source, List.filled(255, 0))
  variables = machine.call_chain()[0].variables
  expect machine.results() == [5, 6]
  expect variables[offset] == :integer(6) and variables.last() == :integer(7)
}

test "an index can't leave its frame" {
  distance = each(Int.min_value(), -2, -1, 1, 2, Int.max_value())
  source = "begin 0 0 1 | call p | p: begin 1 0 3 | reference 1 1 | push {distance} | index | halt"
  expect trap_of(source) == if distance is -1 | 1 { none } else { :no_such_variable }
}

test "a reference into a frame that has ended traps" {
  use = each("read", "write", "push 0 | index")
  source = "begin 0 0 0 | push 1 | call p | {use} | p: begin 1 0 1 | reference 1 0 | leave"
  expect trap_of(source) == :frame_ended
}

test trap_of {
  "begin 0 0 1 | reference 0 0 | store 0 0" => :wrong_kind
  "begin 0 0 1 | reference 0 0 | read"      => :unset_variable
  "begin 0 0 1 | reference 0 1"             => :no_such_variable
  "begin 0 0 1 | push 1 | push 2 | write"   => :not_a_variable
  "begin 0 0 1 | push 1 | push 2 | index"   => :wrong_kind
}
