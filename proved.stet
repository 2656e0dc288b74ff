// Laws about several calls. This file is only here for its proofs, and users can't import it.
import ./frames { Call, FrameStack, Level }

pub type Change = enter(u32, Call) | replace_running(Level, Call) | unwind_to(u32)

// Once a frame has ended, no calls, tail calls, returns or jumps make a link to it usable again.
pub fn end_then_change(edit stack: FrameStack, level: Level, below: u32, changes: [Change]) {
  require level <= stack.level and below < stack.registers[level].frame
  claim not stack.is_live((old stack).visible(level))

  ended = stack.visible(level)
  stack.unwind_to(below)
  for change in changes {
    invariant not stack.is_live(ended) and ended.serial <= stack.calls

    match change {
      :enter(enclosing, call) => stack.enter(enclosing, call)
      :replace_running(new_level, call) => stack.replace_running(new_level, call)
      :unwind_to(position) => stack.unwind_to(position)
    }
  }
}
