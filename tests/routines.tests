import ./helpers { ended_with, loaded, results_of, serials, trap_of }

test "a routine is evaluated on every read, and not before" {
  source = """
    begin 0 0 1 | push 0 | store 0 0 | routine next | call show | halt
    next: begin 1 0 0 | load 0 0 | push 1 | add | duplicate | store 0 0 | leave
    show: begin 1 1 0
      load 0 0 | output | load 1 0 | output | load 1 0 | output | push 0 | leave
    """

  expect results_of(source) == [0, 1, 2]
}

test "a routine sees the variables of the place where it was created" {
  source = """
    begin 0 0 0 | push 7 | call outer | output | halt
    outer: begin 1 1 0 | push 8 | routine own | call other | leave
    own: begin 2 0 0 | load 1 0 | leave
    other: begin 1 2 0 | load 1 1 | leave
    """

  expect results_of(source) == [7]
}

test "swap(i, a[i]) goes wrong, as it does in ALGOL 60" {
  source = """
    i = 0 0 | a0 = 0 1 | a1 = 0 2 | x = 1 0 | y = 1 1 | saved = 1 2
    begin 0 0 3
      push 0 | store i | push 1 | store a0 | push 9 | store a1
      reference i | routine a_at_i | call swap
      load i | output | load a0 | output | load a1 | output | halt
    a_at_i: begin 1 0 0 | reference a0 | load i | index | leave
    swap: begin 1 2 1
      load x | store saved | load y | store x | load saved | store y | push 0 | leave
    """

  expect results_of(source) == [1, 1, 0]
}

test "a routine that answers with another routine is read and written through both" {
  source = """
    begin 0 0 1 | routine variable | call first | load 0 0 | output | halt
    variable: begin 1 0 0 | reference 0 0 | leave
    first: begin 1 1 0 | routine parameter | call second | leave
    parameter: begin 2 0 0 | reference 1 0 | leave
    second: begin 1 1 0 | push 5 | store 1 0 | load 1 0 | output | push 0 | leave
    """

  expect results_of(source) == [5, 5]
}

test "an expression keeps its operands while one routine answers with another" {
  source = """
    begin 0 0 0 | push 40 | routine first | read | add | output | halt
    first: begin 1 0 0 | push 9 | routine second | leave
    second: begin 1 0 0 | push 2 | leave
    """

  expect results_of(source) == [42]
}

test "assigning to an expression traps at the assignment" {
  machine = ended_with(:trapped(:not_a_variable), """
    begin 0 0 0 | routine three | call set
    set: begin 1 1 0 | push 1 | store 1 0
    three: begin 1 0 0 | push 3 | leave
    """)

  expect machine.address() == 29
  expect serials(machine.call_chain()) == [0, 1]
}

test "a routine can jump out of the read that started it" {
  source = """
    begin 0 0 0 | routine escape | call use | out: push 2 | output | halt
    escape: begin 1 0 0 | label 0 out | go_to
    use: begin 1 1 0 | load 1 0 | push 1 | output | leave
    """

  expect results_of(source) == [2]
}

test "a routine whose enclosing frame has ended traps" {
  source = """
    begin 0 0 0 | push 1 | call make | {each("read", "write")}
    make: begin 1 0 0 | routine inner | leave
    inner: begin 2 0 0 | halt
    """

  expect trap_of(source) == :frame_ended
}

test "a routine's answer can't belong to the routine's own frame, which has ended by then" {
  machine = ended_with(:trapped(:frame_ended), """
    begin 0 0 0 | push 1 | routine outer | {each("read", "write")}
    outer: begin 1 0 1 | push 2 | store 1 0 | {each("routine inner", "reference 1 0")} | leave
    inner: begin 2 0 0 | halt
    """)

  expect machine.address() == 19
}

test "a routine can't be stored" {
  expect trap_of("begin 0 0 1 | routine r | store 0 0 | r: begin 1 0 0") == :wrong_kind
}

test "`index` on a routine traps without calling it" {
  var machine = loaded("""
    begin 0 0 0 | routine r | push 0 | index
    r: begin 1 0 0 | push 1 | output | halt
    """)

  expect machine.run(99) == :trapped(:wrong_kind) and machine.address() == 19
  expect machine.results().is_empty() and machine.cycles().memory() == 0
}
