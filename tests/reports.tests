import scopemachine { Cycles, Frame, Machine, Outline }
import tasks
import ./helpers { halted, loaded, serials }

test "the call chain has every frame, and the scope chain only the visible ones" {
  machine = halted("""
    begin 0 0 0 | push 7 | call outer
    outer: begin 1 1 1 | call first
    first: begin 2 0 0 | call second
    second: begin 2 0 0 | halt
    """)

  expect machine.call_chain() == [
    Frame { serial: 0, level: 0, enclosing: none, procedure: 0, variables: [] },
    Frame { serial: 1, level: 1, enclosing: 0, procedure: 19, variables: [:integer(7), :unset] },
    Frame { serial: 2, level: 2, enclosing: 1, procedure: 29, variables: [] },
    Frame { serial: 3, level: 2, enclosing: 1, procedure: 39, variables: [] },
  ]

  expect serials(machine.scope_chain()) == [0, 1, 3]
}

test "an outline has each frame's serial, level, enclosing frame and procedure" {
  machine = halted("""
    begin 0 0 0 | call p | halt
    p: begin 1 0 0 | call q
    q: begin 2 0 0 | call r
    r: begin 1 0 0 | halt
    """)

  outlines = machine.call_outline()
  expect outlines == [
    Outline { serial: 0, level: 0, enclosing: none, procedure: 0 },
    Outline { serial: 1, level: 1, enclosing: 0, procedure: 11 },
    Outline { serial: 2, level: 2, enclosing: 1, procedure: 21 },
    Outline { serial: 3, level: 1, enclosing: 0, procedure: 31 },
  ]

  expect machine.scope_outline() == [outlines[0], outlines[3]]
}

// Does some work 30,000 times, and then halts.
fn after_many(work: Str) -> Machine {
  source = """
    begin 0 1 0
    again: load 0 0 | jump_if_zero done | load 0 0 | push 1 | subtract | store 0 0
      {work} | jump again
    done: halt
    """

  halted(source, [30_000])
}

// A test measures this time in steps, so it doesn't depend on the host.
fn expect_quick(outline: fn() -> List<Outline>) {
  tasks.isolated(limits: tasks.Limits { cpu: :total(50ms) }, () => {
    for _ in 0..20_000 { expect outline()[0].serial == 0 }
  })
}

test "an outline is quick, whatever its frames hold" {
  machine = each(
    halted("begin 0 0 65535 | halt"),
    halted("begin 0 0 0 | push 1 | push 100000 | array 1 | halt"),
    after_many("push 1 | push 0 | array 1 | drop"),
    after_many("push 1"),
    after_many("push 1 | output"),
  )

  expect_quick(() => machine.call_outline())
  expect_quick(() => machine.scope_outline())
}

test "the scope chain's outline is quick, however many frames it leaves out" {
  machine = after_many("call p | p: begin 1 0 0")
  expect machine.call_outline().size == 30_001
  expect_quick(() => machine.scope_outline())
}

test "a call writes its mark and variables, and a return reads the marks that it needs" {
  machine = halted("""
    begin 0 0 0 | call outer | halt
    outer: begin 1 0 0 | push 7 | call sibling | leave
    sibling: begin 1 1 2 | load 1 0 | leave
    """)

  expect machine.cycles() == Cycles {
    instructions: 7,
    register_loads: 3,
    variable_reads: 1,
    variable_writes: 3,
    mark_reads: 3,
    mark_writes: 2,
  }

  expect machine.cycles().memory() == 9
}

test "reading a variable takes one cycle, from any depth of nesting" {
  depth = each(0..32)
  var source = "begin 0 1 0"
  for level in 1..=depth { source.add("| call p{level} | p{level}: begin {level} 0 0") }

  var machine = loaded("{source} | load 0 0 | output | halt", [42])
  _ = machine.run(depth)
  before = machine.cycles().memory()
  expect machine.scope_chain().size == depth + 1
  expect machine.run(3) == :halted and machine.results() == [42]
  expect machine.cycles().memory() == before + 1
}
