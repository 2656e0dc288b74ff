import scopemachine { Array, ArrayId, Bounds, Cycles, InvalidCode, Limits }
import ./helpers { halted, largest, loaded, pair, results_of, smallest, trap_of }

fn matrix_of(lower_1: Int, upper_1: Int, lower_2: Int, upper_2: Int) -> Text {
  source = "begin 0 4 0 | load 0 0 | load 0 1 | load 0 2 | load 0 3 | array 2 | halt"
  var machine = loaded(source, [lower_1, upper_1, lower_2, upper_2])
  if machine.run(9) is :trapped(trap) {
    expect machine.call_chain()[0].arrays.is_empty() and machine.cycles().memory() == 4
    return trap.name
  }

  [array] = machine.call_chain()[0].arrays else panic("one array was made")
  expect array.bounds
    == [Bounds { lower: lower_1, upper: upper_1 }, Bounds { lower: lower_2, upper: upper_2 }]
  expect array.elements.all(element => element is :unset)
  expect machine.cycles().variable_writes == 4 + array.elements.size
  "{array.elements.size}"
}

test matrix_of {
  -1, 0, 1, 3                          => "6"
  smallest, largest, 1, 1              => "out_of_words"
  smallest, largest, smallest, largest => "out_of_words"
  1, 4294967296, 1, 4294967296         => "out_of_words"
  1, 65536, 1, 65536                   => "out_of_words"
  1, 65535, 1, 65537                   => "out_of_words"
  smallest, largest, 1, 0              => "0"
  largest, smallest, smallest, largest => "0"
  5, 1, 5, 1                           => "0"
  largest, largest, smallest, smallest => "1"
}

test "making an array leaves the waiting operands as they were" {
  expect results_of("begin 0 0 0 | push 7 | push 8 | {pair} | drop | output | output | halt")
    == [8, 7]
}

test "the bounds, the elements and the array's own word all have to fit" {
  words = each(2..=6)
  source = "begin 0 0 0 | {pair} | halt"
  expect trap_of(source, Limits { words: u32(words) })
    == if words < 5 { :out_of_words } else { none }
}

test "an array leaves less room for operands and frames" {
  source = "begin 0 0 0 | {pair} | {each("push 1", "call p | p: begin 1 0 1")} | halt"
  expect trap_of(source, Limits { words: 5 }) == :out_of_words
  expect trap_of(source, Limits { words: 6 }) is none
}

test "a return gives back the words of its frame's arrays" {
  source = "begin 0 0 0 | call p | drop | call p | halt | p: begin 1 0 0 | {pair} | leave"
  expect trap_of(source, Limits { words: 5 }) is none
}

test "an array that's made in a loop keeps its words until the frame ends" {
  source = "begin 0 0 0 | again: push 1 | push 3 | array 1 | drop | jump again"
  var machine = loaded(source, [], Limits { words: 20 })
  expect machine.run(1000) == :trapped(:out_of_words) and machine.address() == 23
  expect machine.cycles().instructions == 18 and machine.call_chain()[0].arrays.size == 3
}

test "a loop can make arrays for good, if each has a frame of its own" {
  source = """
    begin 0 0 0 | again: call b | drop | jump again
    b: begin 1 0 0 | push 1 | push 3 | array 1 | leave
    """

  var machine = loaded(source, [], Limits { words: 6 })
  expect machine.run(1000) == :ready and machine.address() == 11
  expect machine.call_chain() is [main] and main.arrays.is_empty()
}

test "each frame lists its own arrays, and a word shows its place there even after it has ended" {
  machine = halted("""
    begin 0 0 0 | {pair} | call make | call keep
    make: begin 1 0 0 | {pair} | {pair} | leave
    keep: begin 1 2 1 | push 3 | push 3 | array 1 | push 1 | push 0 | array 1 | store 1 2 | halt
    """)

  chain = machine.call_chain()
  expect machine.scope_chain() == chain and chain[0].arrays.size == 1
  expect chain[1].arrays == [
    Array { bounds: [Bounds { lower: 3, upper: 3 }], elements: [:unset] },
    Array { bounds: [Bounds { lower: 1, upper: 0 }], elements: [] },
  ]

  expect chain[1].variables == [
    :array(ArrayId { frame: 0, place: 0 }),
    :array(ArrayId { frame: 1, place: 1 }),
    :array(ArrayId { frame: 2, place: 1 }),
  ]
}

test "`array`, `element` and `bounds` are refused with a count of 0" {
  expect loaded("begin 0 0 0 | halt | {each("array", "element", "bounds")} 0") fails InvalidCode {
    address: 6,
    defect: :no_dimension,
  }
}

fn trap_in_main(body: Str) -> Text { trap_of("begin 0 0 1 | {body} | halt")?.name else "none" }

test trap_in_main {
  "push 1 | array 1"                     => "missing_operand"
  "reference 0 0 | array 1"              => "wrong_kind"
  "reference 0 0 | push 1 | array 2"     => "wrong_kind"
  "{pair} | output"                      => "wrong_kind"
  "{pair} | read | store 0 0 | load 0 0" => "none"
  "push 1 | {pair} | write"              => "not_a_variable"
}

const matrix = """
  begin 0 3 1 | push 99 | push -1 | push 0 | push 1 | load 0 0 | array 2 | store 0 3
    load 0 3 | load 0 1 | load 0 2 | element 2 | write
    load 0 3 | bounds 2 | output | output | halt
  """

test "a matrix is made under a waiting operand, written and measured" {
  var machine = loaded(matrix, [3, 0, 1])

  // The upper bound is on top, so it's output first.
  expect machine.run(99) == :halted and machine.results() == [3, 1]
  expect machine.cycles() is Cycles { variable_reads: 11, variable_writes: 12, mark_reads: 3, .. }
  expect machine.call_chain()[0].arrays == [
    Array {
      bounds: [Bounds { lower: -1, upper: 0 }, Bounds { lower: 1, upper: 3 }],
      elements: [:unset, :unset, :unset, :integer(99), :unset, :unset],
    },
  ]
}

test "what `bounds` pushes makes another array with the same bounds" {
  machine = halted("begin 0 0 0 | {pair} | bounds 1 | array 1 | halt")
  expect machine.call_chain()[0].arrays is [first, second] and first == second
}

test "a matrix accepts only its own subscripts and dimensions" {
  var machine = loaded(matrix, each([3, -1, 4], [0, 0, 1]))
  expect machine.run(99) == :trapped(:out_of_bounds)
  machine = loaded(matrix.replace("bounds 2", "bounds 3"), [3, 0, 1])
  expect machine.run(99) == :trapped(:wrong_dimensions)
  expect loaded(matrix.replace("bounds 2", "bounds 0"), [3, 0, 1]) fails InvalidCode {
    defect: :no_dimension,
    ..,
  }
}

test "a passed array shares its elements, and a copy doesn't" {
  var machine = loaded("""
    begin 0 0 1 | push 0 | push 1 | array 1 | store 0 0 | load 0 0 | call p | halt
    p: begin 1 1 0 | push 5 | load 1 0 | push 0 | element 1 | write | load 1 0 | copy | store 1 0
      push 6 | load 1 0 | push 1 | element 1 | write | load 0 0 | push 1 | element 1 | read | leave
    """)

  expect machine.run(99) == :trapped(:unset_variable) and machine.address() == 118
  chain = machine.call_chain()
  bounds = Bounds { lower: 0, upper: 1 }
  expect chain[0].arrays == [Array { bounds: [bounds], elements: [:integer(5), :unset] }]
  expect chain[1].arrays == [Array { bounds: [bounds], elements: [:integer(5), :integer(6)] }]
  expect chain[1].variables == [:array(ArrayId { frame: 1, place: 0 })]
}

test "an array can have 255 dimensions" {
  var bounds = "", subscripts = ""
  for dimension in 1..=255 {
    bounds += "push {dimension} | push {dimension + Int(dimension > 250)} | "
    subscripts += "push {dimension} | "
  }

  source = """
    begin 0 0 1 | {bounds} array 255 | store 0 0 | push 7 | load 0 0 | {subscripts} element 255
      write | load 0 0 | copy | duplicate | {subscripts} element 255 | read | output
      bounds 255 | output | output | halt
    """

  expect results_of(source) == [7, 256, 255]
}
