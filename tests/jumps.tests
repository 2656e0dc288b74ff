import ./helpers { halted, results_of, serials, trap_of }

test "an outward jump ends all the frames in between" {
  source = """
    begin 0 0 0 | call search | output | halt
    search: begin 1 0 1
      push 50 | call dive | leave
      found: load 1 0 | leave
    dive: begin 2 1 0
      load 2 0 | jump_if_zero bottom | load 2 0 | push 1 | subtract | call dive | leave
      bottom: push 8 | store 1 0 | label 1 found | go_to
    """

  expect results_of(source) == [8]
}

test "a jump to a passed label brings back a chain that wasn't visible" {
  machine = halted("""
    begin 0 0 0 | call outer
    outer: begin 1 0 0 | call inner
    inner: begin 2 0 0 | label 2 back | call other | back: halt
    other: begin 1 1 0 | call other_inner
    other_inner: begin 2 0 0 | load 1 0 | go_to
    """)

  expect serials(machine.call_chain()) == [0, 1, 2]
  expect serials(machine.scope_chain()) == [0, 1, 2]
  expect machine.cycles().register_loads == 4 + 2
}

test "a jump to a frame that has ended traps" {
  source = """
    begin 0 0 0 | call make | call use | halt
    make: begin 1 0 0 | label 1 inside | leave | inside: halt
    use: begin 1 1 0 | load 1 0 | go_to
    """

  expect trap_of(source) == :frame_ended
}

test "a procedure can't be called once a jump has ended its enclosing frame" {
  source = """
    begin 0 0 1 | call outer | out: load 0 0 | apply 0
    outer: begin 1 0 0 | procedure inner | store 0 0 | label 0 out | go_to
    inner: begin 2 0 0 | halt
    """

  expect trap_of(source) == :frame_ended
}

test trap_of {
  "begin 0 0 0 | push 5 | go_to"                             => :wrong_kind
  "begin 0 0 0 | here: label 0 here | apply 0"               => :wrong_kind
  "begin 0 0 0 | here: label 1 here"                         => :no_such_level
  "begin 0 0 0 | push 1 | label 0 next | go_to | next: drop" => :missing_operand
}
