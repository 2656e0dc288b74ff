import scopemachine { Destination }
import ./helpers { ended_with, halted, results_of, serials, trap_of }

// The first call of `outer` passes its `show` to the second, which calls it.
const passed_to_a_twin = """
  begin 0 0 0
    push 1 | push 0 | call outer | halt
  outer: begin 1 2 0
    load 1 0 | push 1 | equal | jump_if_zero second
    push 2 | procedure show | call outer | leave
    second: load 1 1 | apply 0 | drop | call show | leave
  show: begin 2 0 0
    load 1 0 | output | push 0
  """

test "a passed procedure sees the variables of the place where it was created" {
  expect results_of("{passed_to_a_twin} | leave") == [1, 2]
}

test "the scope chain of a passed procedure skips its caller" {
  machine = halted("{passed_to_a_twin} | halt")
  expect serials(machine.call_chain()) == [0, 1, 2, 3]
  expect serials(machine.scope_chain()) == [0, 1, 3]
  expect machine.call_chain()[2].variables[1] == :procedure(Destination { address: 86, frame: 1 })

  // There's one load for each call, and one more to put the first `outer` back.
  expect machine.cycles().register_loads == 4
}

test "a passed procedure can take arguments, and change its creator's variables" {
  source = """
    begin 0 0 0 | call outer | halt
    outer: begin 1 0 1 | procedure set | call use | drop | load 1 0 | output | push 0 | leave
    set: begin 2 2 0 | load 2 0 | load 2 1 | subtract | store 1 0 | push 0 | leave
    use: begin 1 1 0 | push 9 | push 4 | load 1 0 | apply 2 | leave
    """

  expect results_of(source) == [5]
}

const maker = "make: begin 1 0 0 | procedure inner | leave | inner: begin 2 0 0 | halt"

test "calling a procedure whose enclosing frame has ended traps, but keeping it doesn't" {
  source = "begin 0 0 1 | call make | store 0 0 | load 0 0 | apply 0 | {maker}"
  machine = ended_with(:trapped(:frame_ended), source)
  expect machine.address() == 18
  expect serials(machine.call_chain()) == [0]
}

test "calling a procedure traps even if a twin has taken its ended enclosing frame's place" {
  source = """
    begin 0 0 1 | push 0 | call outer | store 0 0 | push 1 | call outer | halt
    outer: begin 1 1 0
      load 1 0 | jump_if_zero first | load 0 0 | apply 0 | leave
      first: procedure inner | leave
    inner: begin 2 0 0 | halt
    """

  expect trap_of(source) == :frame_ended
}

test "a procedure can outlive its creator, if the frame that encloses it lives on" {
  source = """
    begin 0 0 0 | call make | apply 0 | output | halt
    make: begin 1 0 0 | procedure sibling | leave
    sibling: begin 1 0 0 | push 3 | leave
    """

  expect results_of(source) == [3]
}

test trap_of {
  "begin 0 0 0 | push 1 | apply 0"                       => :wrong_kind
  "begin 0 0 0 | procedure p | output | p: begin 1 0 0"  => :wrong_kind
  "begin 0 0 0 | procedure p | p: begin 2 0 0"           => :no_such_level
  "begin 0 0 0 | procedure p | apply 0 | p: begin 1 1 0" => :wrong_argument_count
  "begin 0 0 0 | procedure p | apply 1 | p: begin 1 1 0" => :missing_operand
}
