// slow/caller.sh tests that another program can print these at all.
import scopemachine { Bounds, Value }
import ./helpers { halted }

// These have no text of their own, so Stet prints them by their parts.
data Array { bounds: List<Bounds>, elements: List<Value> }

data Frame {
  serial: Int,
  level: Int,
  enclosing: Int?,
  procedure: Int,
  variables: List<Value>,
  arrays: List<Array>,
}

test "a frame prints on one line, as any record would" (frame: scopemachine.Frame) {
  scopemachine.Frame { serial, level, enclosing, procedure, variables, arrays } = frame
  plain_arrays = arrays.map(array => Array { bounds: array.bounds, elements: array.elements })
  plain = Frame { serial, level, enclosing, procedure, variables, arrays: plain_arrays }
  expect "{frame}" == "{plain}" and not "{frame}".has('\n')
}

test "a long array prints in full, on one line" {
  printed = "{halted("begin 0 0 0 | push 1 | push 5000 | array 1 | halt").call_chain()}"
  expect printed.count("unset") == 5000 and not printed.has('\n')
}

test "an outline prints with every field named" {
  expect "{halted("begin 0 0 0 | call p | p: begin 1 0 0 | halt").call_outline()}"
    == `[Outline { serial: 0, level: 0, enclosing: none, procedure: 0 }, `
      + `Outline { serial: 1, level: 1, enclosing: some(0), procedure: 10 }]`
}
