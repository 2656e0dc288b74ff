const empty_call = Call { start: 0, end: 0, procedure: 0, called_from: 0 }

fn FrameStack.held(self) -> List<Int> { @registers[..=@level].map(register => Int(register.frame)) }

// Enters a frame inside each of the given ones, in turn.
fn stack_of(enclosing: [u32]) -> FrameStack {
  var stack = FrameStack.new(empty_call)
  for position in enclosing { stack.enter(position, empty_call) }
  stack
}

test "a call of a visible procedure loads one register" {
  stack = stack_of([0, 1, 2, 2, 1])
  expect stack.held() == [0, 1, 5] and stack.register_loads == 5
}

test "a call into another chain loads the registers down to where the chains meet" {
  var stack = stack_of([0, 1, 2, 1, 4])
  expect stack.held() == [0, 1, 4, 5] and stack.register_loads == 5
  stack.enter(3, empty_call)
  expect stack.held() == [0, 1, 2, 3, 6] and stack.register_loads == 8
  stack.unwind_to(5)
  expect stack.held() == [0, 1, 4, 5] and stack.register_loads == 10
}

test "a leftover register that names the right frame doesn't stop the reload" {
  var stack = stack_of([0, 1, 0])
  expect stack.held() == [0, 3] and stack.registers[2].frame == 2
  stack.unwind_to(2)
  expect stack.held() == [0, 1, 2]
}

test "a frame that has ended isn't mistaken for the one in its place" {
  var stack = stack_of([0])
  ended = stack.visible(1)
  stack.unwind_to(0)
  expect not stack.is_live(ended)
  stack.enter(0, empty_call)
  expect stack.visible(1).position == ended.position and not stack.is_live(ended)
}

test "a frame that replaces the running one loads one register, and ends it" {
  var stack = stack_of([0, 1, 2, 1, 4, 3])
  expect stack.held() == [0, 1, 2, 3, 6] and stack.register_loads == 8
  ended = stack.visible(4)
  level: Level = each(1, 2, 3, 4)
  stack.replace_running(level, empty_call)
  expect stack.held() == [0, 1, 2, 3][..level] + [6] and stack.register_loads == 9
  expect stack.frames.size == 7 and not stack.is_live(ended)

  stack.unwind_to(5)
  expect stack.held() == [0, 1, 4, 5]
}
