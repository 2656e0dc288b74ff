// The frames that are in progress, and the scope registers that point into them.
//
// Only this module changes either, so its claims hold whatever instructions the machine runs.

pub const register_count = 32

// How deeply a procedure is nested. The main program is at level 0.
pub type Level = u8 where it < register_count

// Whether the program asked for a call, or the processor made it to read or write a parameter.
pub type Purpose = call | read | write

// What the processor remembers about a call, apart from its place among the other frames. The
// frame's variables are the words in start..end. The procedure and the place that it was called
// from are positions of instructions. The arrays before `first_array` belong to older frames.
pub data Call {
  start: u32,
  end: u32,
  procedure: u32,
  called_from: u32,
  first_array: u32 = 0,
  purpose: Purpose = :call,
}

// A frame's mark. Its caller is the frame below it, and `enclosing` is the position of the frame
// whose variables it sees at the next level out. No two frames ever have the same serial.
pub data Mark { serial: Int, enclosing: u32, level: Level, call: Call }

// A register has a copy of its frame's bounds, so that reaching a variable needs no mark.
pub data Register { frame: u32, start: u32, end: u32 }

// Identifies one frame for good. The position alone wouldn't, since later frames reuse it.
pub data FrameId { position: u32, serial: Int }

pub type FrameStack {
  // The mark of each frame, oldest first. The processor has their variables, operands and arrays.
  pub readonly frames: List<Mark>,
  // The registers above `level` count as empty, and hold leftovers.
  pub readonly registers: [Register; register_count],
  pub readonly level: Level = 0,
  // How many frames have been entered, which is also the latest serial.
  pub readonly calls: Int = 0,
  pub readonly register_loads: Int = 0,
}
  claim 1 <= @frames.size <= 1 << 32
  claim 0 <= @calls <= @register_loads
  claim is_nested(@frames)
  claim every frame in @frames { frame.serial <= @calls }
  claim every later in 0..@frames.size {
    every earlier in 0..later { @frames[earlier].serial < @frames[later].serial }
  }

  // The scope registers match the chain of frames that enclose the running one.
  claim holds_chain(@registers, @level, @frames, @frames.size - 1)

// Starts with the main program's frame, which never ends.
pub fn FrameStack.new(call: Call) -> FrameStack {
  claim result.frames == [Mark { serial: 0, enclosing: 0, level: 0, call }]

  FrameStack {
    frames: [Mark { serial: 0, enclosing: 0, level: 0, call }],
    registers: [Register { frame: 0, start: call.start, end: call.end }; register_count],
  }
}

// Identifies the frame that the running code sees at a level.
pub fn FrameStack.visible(self, level: Level) -> FrameId {
  require level <= @level
  claim @has(result) and @frames[result.position] == @seen_at(level)

  proof @registers_agree(level)
  position = @registers[level].frame
  FrameId { position, serial: @frames[position].serial }
}

pub fn FrameStack.is_live(self, id: FrameId) -> Bool {
  claim result == @has(id)

  // A frame that has ended never passes for live, and a live one never passes for ended.
  claim if result { @frames.any(frame => frame.serial == id.serial) }
  claim every position, frame in @frames {
    if id.position == position and id.serial == frame.serial { result }
  }

  id.position < @frames.size and @frames[id.position].serial == id.serial
}

// Starts a frame that's nested directly inside the one at `enclosing`, which needn't be visible.
pub inline fn FrameStack.enter(edit self, enclosing: u32, call: Call) {
  require enclosing < @frames.size < 1 << 32
  require @frames[enclosing].level + 1 < register_count
  require @calls <= @register_loads <= Int.max_value() - register_count

  // The new frame has the given surroundings, and a serial that no frame has had before.
  claim @calls == old @calls + 1 and @level == (old @frames)[enclosing].level + 1
  claim @frames == old @frames + [Mark { serial: @calls, enclosing, level: @level, call }]
  claim loaded_only_what_differs(old self, self)

  level: Level = @frames[enclosing].level + 1
  @register_loads += reload(edit @registers, @level, @frames, enclosing) + 1
  @registers[level] = Register { frame: u32(@frames.size), start: call.start, end: call.end }
  @level = level
  @calls += 1
  @frames.push(Mark { serial: @calls, enclosing, level, call })
}

// Ends the running frame, and starts one at `level` in its place. The frame that encloses the new
// one is visible already, so only the new one's own register is loaded.
pub inline fn FrameStack.replace_running(edit self, level: Level, call: Call) {
  require 1 <= level <= @level
  require @calls <= @register_loads < Int.max_value()

  // The older frames stay, and the new one has a serial that no frame has had before.
  claim @calls == old @calls + 1 and @level == level
  claim @frames
    == (old @frames)[..old @frames.size - 1]
      + [Mark { serial: @calls, enclosing: (old @registers)[level - 1].frame, level, call }]
  claim @register_loads == old @register_loads + 1 and loaded_only_what_differs(old self, self)

  position = @frames.size - 1
  enclosing = @registers[level - 1].frame
  @register_loads += 1
  @registers[level] = Register { frame: u32(position), start: call.start, end: call.end }
  @level = level
  @calls += 1
  @frames[position] = Mark { serial: @calls, enclosing, level, call }
}

// Ends every frame above the one at `position`. A return ends one, and an outward jump any number.
pub inline fn FrameStack.unwind_to(edit self, position: u32) {
  require position < @frames.size
  require @register_loads <= Int.max_value() - register_count
  claim @frames == (old @frames)[..position + 1] and @calls == old @calls
  claim loaded_only_what_differs(old self, self)

  @register_loads += reload(edit @registers, @level, @frames, position)
  @level = @frames[position].level
  @frames.truncate(Int(position) + 1)
}

// Points the registers at the chain of the frame at `target`, and returns how many it loaded.
//
// It works outward, and stops at the first register that's already right, since all below that
// are right too. That isn't so of a leftover above `in_use`, which can name the right frame after
// the registers below it have moved on.
fn reload(
  edit registers: [Register; register_count],
  in_use: Level,
  frames: [Mark],
  target: u32,
) -> Int {
  proved require is_nested(frames) and target < frames.size
  proved require holds_chain(registers, in_use, frames, registers[in_use].frame)

  spec innermost = frames[target].level

  claim holds_chain(registers, innermost, frames, target)
  claim 0 <= result <= innermost
  claim every at in 0..register_count {
    if innermost - result < at <= innermost {
      at > in_use or registers[at] != (old registers)[at]
    } else {
      registers[at] == (old registers)[at]
    }
  }

  claim innermost - result <= in_use

  var position = target, level = frames[target].level
  while level > in_use or registers[level].frame != position {
    // `position` is the new chain's frame at `level`, and the registers above that are done.
    invariant position < frames.size and frames[position].level == level <= innermost
    invariant if level == innermost {
      position == target
    } else {
      registers[innermost].frame == target
        and frames[registers[level + 1].frame].enclosing == position
    }

    invariant every at in 0..register_count {
      if level < at <= innermost {
        describes(registers[at], at, frames)
          and (at > in_use or registers[at] != (old registers)[at])
      } else {
        registers[at] == (old registers)[at]
      }
    }

    invariant every at in level + 2..=innermost {
      frames[registers[at].frame].enclosing == registers[at - 1].frame
    }

    frame = frames[position]
    registers[level] = Register { frame: position, start: frame.call.start, end: frame.call.end }
    position = frame.enclosing
    level -= 1
  }

  frames[target].level - level
}

// Each frame but the first is enclosed by an older one, which is one level further out.
pub spec fn is_nested(frames: [Mark]) -> Bool {
  frames.size > 0 and frames[0].level == 0 and every i in 1..frames.size {
    frames[i].enclosing < i and frames[frames[i].enclosing].level + 1 == frames[i].level
  }
}

// The register at `level` has the frame at `top`, and each one below has the frame that encloses
// the one above it.
pub spec fn holds_chain(registers: [Register], level: Int, frames: [Mark], top: Int) -> Bool {
  0 <= level < registers.size
    and registers[level].frame == top
    and (every at in 0..=level { describes(registers[at], at, frames) })
    and every at in 1..=level {
      frames[registers[at].frame].enclosing == registers[at - 1].frame
    }
}

pub spec fn describes(register: Register, level: Int, frames: [Mark]) -> Bool {
  frames.get(register.frame) is some(frame)
    and frame.level == level
    and frame.call.start == register.start
    and frame.call.end == register.end
}

// Claims say this in place of `is_live`. One that calls code only holds if that code returns, so a
// caller's `must not panic` couldn't rest on it.
pub spec fn FrameStack.has(self, id: FrameId) -> Bool {
  id.position < @frames.size and @frames[id.position].serial == id.serial
}

pub spec fn FrameStack.running(self) -> Mark { @frames[@frames.size - 1] }

// The frame that a machine without registers would find at `level`, by following the links.
pub spec fn FrameStack.seen_at(self, level: Int) -> Mark {
  @frames[enclosing_at(@frames, @frames.size - 1, level)]
}

spec fn enclosing_at(frames: [Mark], from: Int, level: Int) -> Int {
  claim if 0 <= from < frames.size { 0 <= result < frames.size }
  decreases max(from, 0)

  frame = frames.get(from) else return from
  if frame.level <= level or frame.enclosing >= from { return from }
  enclosing_at(frames, frame.enclosing, level)
}

// The loads that were counted are the innermost registers, and exactly those have changed, or point
// to a new frame in the old one's place.
pub spec fn loaded_only_what_differs(before: FrameStack, after: FrameStack) -> Bool {
  loads = after.register_loads - before.register_loads
  0 <= loads <= after.level and every at in 0..=after.level {
    position = after.registers[at].frame
    (at > after.level - loads)
      == (at > before.level
        or after.registers[at] != before.registers[at]
        or after.frames[position].serial != before.frames[position].serial)
  }
}

pub proof fn FrameStack.registers_agree(self, level: Level) {
  claim if level <= @level { @frames[@registers[level].frame] == @seen_at(level) }

  if level <= @level {
    chain_is_walk(@registers, @level, @frames, @frames.size - 1, level)
  }
}

proof fn chain_is_walk(registers: [Register], level: Int, frames: [Mark], top: Int, wanted: Int) {
  require is_nested(frames), holds_chain(registers, level, frames, top), 0 <= wanted <= level
  claim registers[wanted].frame == enclosing_at(frames, top, wanted)

  if wanted < level {
    chain_is_walk(registers, level - 1, frames, registers[level - 1].frame, wanted)
  }
}
