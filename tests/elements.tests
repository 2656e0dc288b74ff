import scopemachine { ArrayId, Element, Limits, Status, Value }
import ./helpers { ended_with, halted, largest, loaded, pair, results_of, smallest, trap_of }

test "subscripts reach their own element or trap, and writing it changes nothing else" {
  (i, j, k) = (each(-2..=1), each(0..=4), each(4..=7))
  is_within = -1 <= i <= 0 and 1 <= j <= 3 and 5 <= k <= 6
  machine = ended_with(if is_within { :halted } else { :trapped(:out_of_bounds) }, """
    begin 0 0 1 | {pair} | push 99
      push -1 | push 0 | push 1 | push 3 | push 5 | push 6 | array 3 | {pair} | drop
      push {i} | push {j} | push {k} | element 3 | write | halt
    """)

  var expected: List<Value> = [:unset, :unset]
  for x in -1..=0 {
    for y in 1..=3 {
      for z in 5..=6 {
        expected.push(if (x, y, z) == (i, j, k) { :integer(99) } else { :unset })
      }
    }
  }

  frame = machine.call_chain()[0]
  expect frame.arrays.flat_map(array => array.elements) == expected + [:unset, :unset]
  expect frame.variables == [:unset]
}

test "a[i] can be passed by name, and written for each i" {
  var machine = loaded("""
    begin 0 0 2 | push 1 | push 2 | array 1 | store 0 0 | reference 0 1 | routine ai | call fill
      halt
    ai: begin 1 0 0 | load 0 0 | load 0 1 | element 1 | leave
    fill: begin 1 2 0 | push 1 | store 1 0 | push 10 | store 1 1 | push 2 | store 1 0 | push 20
      store 1 1 | load 1 1 | output | push 0 | leave
    """)

  expect machine.run(99) == :halted and machine.results() == [20]
  expect machine.call_chain()[0].arrays[0].elements == [:integer(10), :integer(20)]
}

test "an element's reference is an argument like any other, and shows both its places" {
  machine = halted("""
    begin 0 0 0 | {pair} | {pair} | {pair} | push 2 | element 1 | call first
    first: begin 1 1 1 | push 4 | store 1 0
      {each("reference 1 0", "reference 1 1 | push -1 | index")} | call second
    second: begin 1 1 0 | load 1 0 | output | halt
    """)

  expect machine.results() == [4]
  expect machine.call_chain()[2].variables
    == [:element(Element { array: ArrayId { frame: 0, place: 2 }, place: 1 })]
}

test "an element can hold a procedure, a label or an array" {
  (make, use) = each(
    ("procedure p", "apply 0"),
    ("label 0 out", "go_to"),
    (pair, "push 2 | element 1 | jump out"),
  )

  source = """
    begin 0 0 1 | {pair} | store 0 0 | {make} | load 0 0 | push 1 | element 1 | write
      load 0 0 | push 1 | element 1 | read | {use} | halt
    p: begin 1 0 0 | out: push 1 | output | halt
    """

  expect results_of(source) == [1]
}

test "an array whose frame has ended traps, with another in its place" {
  var machine = loaded("""
    begin 0 0 0 | call make | call use | halt
    make: begin 1 0 1 | push 1 | push 1 | array 1 | leave
    use: begin 1 1 0 | push 1 | push 1 | array 1 | load 1 0 | push 1 | element 1 | leave
    """)

  expect machine.run(99) == :trapped(:frame_ended) and machine.address() == 80
}

test "an element's reference traps once its frame has ended, and still shows where it led" {
  var machine = loaded("""
    begin 0 0 0 | call make | call use | halt
    make: begin 1 0 0 | {pair} | push 2 | element 1 | leave
    use: begin 1 1 0 | {pair} | push 1 | {each("load", "store")} 1 0 | leave
    """)

  expect machine.run(99) == :trapped(:frame_ended)
  frame = machine.call_chain()[1]
  expect frame.variables == [:element(Element { array: ArrayId { frame: 1, place: 0 }, place: 1 })]
  expect frame.arrays[0].elements == [:unset, :unset]
}

test "`index` on an element's reference reads no mark, even if the array's frame has ended" {
  (last, status) = each(("index", Status.trapped(:wrong_kind)), ("halt", Status.halted))
  var machine = loaded("""
    begin 0 0 0 | call p | push 0 | {last}
    p: begin 1 0 0 | push 1 | push 1 | array 1 | push 1 | element 1 | leave
    """)

  expect machine.run(99) == status and machine.address() == 19
  expect machine.cycles().memory() == 8 and machine.cycles().mark_reads == 2
}

test "a routine can't answer with an element of its own array" {
  source = """
    begin 0 0 0 | push 1 | routine r | {each("read", "write")} | halt
    r: begin 1 0 0 | {pair} | push 1 | element 1 | leave
    """

  expect trap_of(source) == :frame_ended
}

test "an outward jump gives back the words of the frames that it ends, and keeps its own array" {
  source = """
    begin 0 0 1 | push 1 | push 1 | array 1 | store 0 0 | push 7 | load 0 0 | push 1 | element 1
      write | label 0 again | call p | again: label 0 out | call p
      out: load 0 0 | push 1 | element 1 | read | output | halt
    p: begin 1 1 0 | push 1 | push 100 | array 1 | drop | load 1 0 | go_to
    """

  var machine = loaded(source, [], Limits { words: 108 })
  expect machine.run(99) == :halted and machine.results() == [7]
  machine = loaded(source, [], Limits { words: 107 })
  expect machine.run(99) == :trapped(:out_of_words) and machine.address() == 117
}

test "reaching an element costs the same at any size, number of arrays and depth" {
  var source = "begin 0 0 1 | {"{pair} | drop | ".repeat(each(0, 50))}"
  source += "push 1 | push {each(1, 100_000)} | array 1 | store 0 0"
  for level in 1..=each(0, 31) { source += "| call p{level} | p{level}: begin {level} 0 0" }

  before = halted("{source} | halt").cycles()
  after = halted("{source} | push 5 | load 0 0 | push 1 | element 1 | write | halt").cycles()
  expect after.memory() == before.memory() + 6
}

// Runs one more instruction after `setup`, with 100 words, and says how that ended and what it
// cost.
fn outcome(setup: Str, instruction: Str) -> Text {
  ending = "halt | ended: begin 1 0 0 | {pair} | leave"
  before = halted("begin 0 0 1 | {setup} | {ending}")
  var machine =
    loaded("begin 0 0 1 | {setup} | {instruction} | {ending}", [], Limits { words: 100 })
  :trapped(trap) = machine.run(99) else return "none"
  marks = machine.cycles().mark_reads - before.cycles().mark_reads
  expect machine.cycles().memory() == before.cycles().memory() + marks
  expect machine.call_chain() == before.call_chain()
  "{trap.name} after {marks.with_noun("mark")}"
}

const vast_and_empty = "push {smallest} | push {largest} | push 1 | push 0 | array 2"
const extreme = "push {largest} | push {largest} | push {smallest} | push {smallest} | array 2"

test outcome {
  "push 1", "element 1"                              => "missing_operand after 0 marks"
  "push 1", "element 2"                              => "missing_operand after 0 marks"
  "push 1 | push 1", "element 1"                     => "wrong_kind after 0 marks"
  "call ended | push 1", "element 3"                 => "wrong_kind after 0 marks"
  "call ended | push 9 | push 9", "element 2"        => "frame_ended after 1 mark"
  "{pair} | push 9 | push 9", "element 2"            => "wrong_dimensions after 1 mark"
  "{extreme} | push 9", "element 1"                  => "wrong_dimensions after 1 mark"
  "{pair} | push {smallest}", "element 1"            => "out_of_bounds after 1 mark"
  "{vast_and_empty} | push {largest} | push 1", "element 2" => "out_of_bounds after 1 mark"
  "{extreme} | push {smallest} | push {largest}", "element 2" => "out_of_bounds after 1 mark"
  "{extreme} | push {largest} | push {smallest}", "element 2" => "none"
  "reference 0 0 | {pair} | push 1 | element 1", "write" => "wrong_kind after 1 mark"
  "{pair} | push 1 | element 1 | duplicate", "write" => "wrong_kind after 1 mark"
  "{pair} | push 1 | element 1", "write"             => "missing_operand after 1 mark"
  "{pair} | push 1 | element 1", "store 0 0"         => "wrong_kind after 0 marks"
  "{pair} | push 1 | element 1 | push 1", "index"    => "wrong_kind after 0 marks"
  "{pair} | reference 0 0 | push 1", "index"         => "no_such_variable after 1 mark"
  "", "bounds 1"                                     => "missing_operand after 0 marks"
  "push 1", "bounds 1"                               => "wrong_kind after 0 marks"
  "call ended", "bounds 2"                           => "frame_ended after 1 mark"
  pair, "bounds 2"                                   => "wrong_dimensions after 1 mark"
  "push 1 | push 96 | array 1", "bounds 2"           => "wrong_dimensions after 1 mark"
  "push 1 | push 96 | array 1", "bounds 1"           => "out_of_words after 1 mark"
  "push 1 | push 95 | array 1", "bounds 1"           => "none"
  "", "copy"                                         => "missing_operand after 0 marks"
  "{pair} | push 1 | element 1", "copy"              => "wrong_kind after 0 marks"
  "call ended", "copy"                               => "frame_ended after 1 mark"
  "push 0 | push 1 | push 47 | array 1", "copy"      => "out_of_words after 1 mark"
  "push 1 | push 47 | array 1", "copy"               => "none"
  vast_and_empty, "copy"                             => "none"
}

test "a new array doesn't see what an old one left in its elements" {
  source = """
    begin 0 0 0 | call set | {pair} | push 1 | element 1 | read | halt
    set: begin 1 0 0 | push 1 | {pair} | push 1 | element 1 | write | push 0 | leave
    """

  expect trap_of(source) == :unset_variable
}
