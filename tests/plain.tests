// A slow and obvious machine to compare the real one with. It shares only types with it.
//
// It runs the bytes as they are, gives each frame its own lists, never reuses a frame's memory,
// and has no scope registers: it finds every variable by following the enclosing frames.
import scopemachine {
  Array, ArrayId, Bounds, CannotStart, Cycles, Destination, Element, Frame, Limits, Outline, Status,
  Trap, Value, Variable,
}

type Reason = asked | reading | writing

data Activation {
  frame: Frame,
  operands: List<Value> = [],
  reason: Reason = :asked,
  called_from: Int = 0,
  return_to: Int = 0,
}

pub type Plain {
  code: List<u8>,
  limits: Limits,
  all: List<Activation>,  // By serial, including those that have ended.
  live: List<Int> = [0],
  next: Int = 5,
  pub readonly address: Int = 5,
  pub readonly status: Status = :ready,
  pub readonly results: List<Int> = [],
  pub readonly cycles: Cycles = Cycles {},
  // After `frame_ended`, what's wrong with the frame that was needed.
  pub readonly frame_problem: Text? = none,
}

// The code has to be valid.
pub fn Plain.new(code: [u8], arguments: [Int], limits: Limits) -> Plain fails CannotStart {
  if arguments.size != code[2] { fail :wrong_argument_count }

  var variables = List<Value>()
  for number in arguments { variables.push(:integer(number)) }
  for _ in 0..code.load_le16(3) { variables.push(:unset) }
  if variables.size > limits.words or limits.frames < 1 { fail :out_of_memory }

  frame = Frame { serial: 0, level: 0, enclosing: none, procedure: 0, variables }
  Plain { code, limits, all: [Activation { frame }] }
}

pub fn Plain.call_chain(self) -> List<Frame> { @live.map(serial => @all[serial].frame) }
pub fn Plain.scope_chain(self) -> List<Frame> { @scopes().map(serial => @all[serial].frame) }
pub fn Plain.call_outline(self) -> List<Outline> { @live.map(serial => @outline(serial)) }
pub fn Plain.scope_outline(self) -> List<Outline> { @scopes().map(serial => @outline(serial)) }

fn Plain.outline(self, serial: Int) -> Outline {
  frame = @all[serial].frame
  Outline { serial, level: frame.level, enclosing: frame.enclosing, procedure: frame.procedure }
}

pub fn Plain.run(edit self, max_instructions: Size, max_cycles: Size?) {
  before = @cycles.memory()
  for _ in 0..max_instructions {
    if max_cycles is some(allowed) and @cycles.memory() - before >= allowed { return }
    @step()
  }
}

pub fn Plain.step(edit self) {
  if @status is not :ready { return }
  @cycles.instructions += 1
  @execute() catch trap { @status = :trapped(trap) }
  if @status is :ready { @address = @next }
}

fn Plain.execute(edit self) fails Trap {
  if @next == @code.size { fail :ran_past_end }
  match @field(1) {
    0x00 => @status = :halted
    0x01 => @results.push(@pop_integer())
    0x02 => @push(:integer(@field(8)))
    0x03 => _ = @pop()
    0x04 => {
      value = @pop()
      for _ in 0..2 { @push(value) }
    }
    0x10..=0x16 => @calculate(@code[@address])
    0x20 => @next = @field(4)
    0x21 => {
      target = @field(4)
      if @pop_integer() == 0 { @next = target }
    }
    0x22 => {
      frame = @visible(@field(1))
      @push(:label(Destination { frame, address: @field(4) }))
    }
    0x23 => @go_to()
    0x30 => @read(@fetch(@named_variable()))
    0x31 => {
      variable = @named_variable()
      if is_indirect(@peek(variable)) { @write(@fetch(variable)) } else { @assign(variable) }
    }
    0x32 => @refer(@named_variable())
    0x33 => @index()
    0x34 => @read(@pop())
    0x35 => @write(@pop())
    0x40 => fail :ran_past_end
    0x41 => @enter(@named_procedure(), :asked)
    0x42 => @leave()
    0x43 => @push(:procedure(@named_procedure()))
    0x44 => {
      :procedure(procedure) = @pop() else fail :wrong_kind
      @check_live(procedure.frame)
      if @field(1) != @code[procedure.address + 2] { fail :wrong_argument_count }
      @enter(procedure, :asked)
    }
    0x45 => @push(:routine(@named_procedure()))
    0x46 => @tail_call()
    0x50 => @make_array(@field(1))
    0x51 => @select_element(@field(1))
    0x52 => {
      :array(id) = @pop() else fail :wrong_kind
      array = @live_array(id)
      pair = array.bounds.get(@field(1) - 1) else fail :wrong_dimensions
      for bound in [pair.lower, pair.upper] { @push(:integer(bound)) }
      @cycles.variable_reads += 2
    }
    0x53 => {
      :array(id) = @pop() else fail :wrong_kind
      array = @live_array(id)
      @add_array(array)
      @cycles.variable_reads += words_in(array)
    }
    else => panic("the code is valid")
  }
}

fn Plain.field(edit self, size: Int) -> Int {
  var bits: u64 = 0
  for byte in reverse @code[@next..@next + size] { bits = (bits << 8) | u64(byte) }
  @next += size
  Int.wrap(bits)
}

fn Plain.running(self) -> Int { @live[@live.size - 1] }

fn Plain.scopes(self) -> List<Int> {
  var chain: List<Int> = [@running()]
  while @all[chain[0]].frame.enclosing is some(outer) { chain.insert(0, outer) }
  chain
}

fn Plain.visible(self, level: Int) -> Int fails Trap {
  @scopes().get(level) else fail :no_such_level
}

// How many registers would have to change, to get from an earlier chain to the present one.
fn Plain.differences_from(self, before: [Int]) -> Int {
  @scopes().count(serial => not before.has(serial))
}

fn Plain.check_live(edit self, serial: Int) fails Trap {
  @cycles.mark_reads += 1
  if not @live.has(serial) { @refuse_frame("has ended") }
}

fn Plain.refuse_frame(edit self, problem: Str) fails Trap {
  @frame_problem = problem
  fail :frame_ended
}

fn Plain.check_room(self, words: Int) fails Trap {
  used = @live.sum(serial => @all[serial].frame.variables.size + @all[serial].operands.size)
    + @live.sum(serial => @all[serial].frame.arrays.sum(words_in))
  if used + words > @limits.words { fail :out_of_words }
}

fn Plain.push(edit self, value: Value) fails Trap {
  @check_room(1)
  @all[@running()].operands.push(value)
}

fn Plain.pop(edit self) -> Value fails Trap {
  @all[@running()].operands.pop() else fail :missing_operand
}

fn Plain.pop_integer(edit self) -> Int fails Trap {
  :integer(number) = @pop() else fail :wrong_kind
  number
}

fn Plain.calculate(edit self, opcode: u8) fails Trap {
  b: i128 = @pop_integer()
  a: i128 = @pop_integer()
  if opcode is 0x13 | 0x14 and b == 0 { fail :division_by_zero }
  exact: i128 = match opcode {
    0x10 => a + b
    0x11 => a - b
    0x12 => a * b
    0x13 => a / b
    0x14 => a % b
    0x15 => if a == b { 1 } else { 0 }
    else => if a < b { 1 } else { 0 }
  }

  @push(:integer(Int.of(exact) else fail :overflow))
}

fn is_indirect(value: Value) -> Bool { value is :reference(_) | :routine(_) | :element(_) }

fn Plain.variable(self, frame: Int, offset: i128) -> Variable fails Trap {
  if not 0 <= offset < @all[frame].frame.variables.size { fail :no_such_variable }
  Variable { frame, offset: Int(offset) }
}

fn Plain.named_variable(edit self) -> Variable fails Trap {
  frame = @visible(@field(1))
  offset = @field(2)
  @variable(frame, offset)
}

fn Plain.peek(self, variable: Variable) -> Value {
  @all[variable.frame].frame.variables[variable.offset]
}

fn Plain.fetch(edit self, variable: Variable) -> Value {
  @cycles.variable_reads += 1
  @peek(variable)
}

fn Plain.assign(edit self, variable: Variable) fails Trap {
  value = @pop()
  if is_indirect(value) { fail :wrong_kind }
  @all[variable.frame].frame.variables[variable.offset] = value
  @cycles.variable_writes += 1
}

fn Plain.refer(edit self, variable: Variable) fails Trap {
  value = @fetch(variable)
  @push(if is_indirect(value) { value } else { :reference(variable) })
}

fn Plain.index(edit self) fails Trap {
  distance: i128 = @pop_integer()
  :reference(first) = @pop() else fail :wrong_kind
  @check_live(first.frame)
  @refer(@variable(first.frame, distance + first.offset))
}

fn Plain.read(edit self, value: Value) fails Trap {
  match value {
    :unset => fail :unset_variable
    :reference(variable) => {
      @check_live(variable.frame)
      @read(@fetch(variable))
    }
    :element(element) => {
      array = @live_array(element.array)
      @cycles.variable_reads += 1
      @read(array.elements[element.place])
    }
    :routine(routine) => {
      @check_live(routine.frame)
      @enter(routine, :reading)
    }
    :integer(_) | :procedure(_) | :label(_) | :array(_) => @push(value)
  }
}

fn Plain.write(edit self, value: Value) fails Trap {
  match value {
    :reference(variable) => {
      @check_live(variable.frame)
      @assign(variable)
    }
    :element(Element { array, place }) => {
      @check_live(array.frame)
      stored = @pop()
      if is_indirect(stored) { fail :wrong_kind }
      @all[array.frame].frame.arrays[array.place].elements[place] = stored
      @cycles.variable_writes += 1
    }
    :routine(routine) => {
      @check_live(routine.frame)
      @enter(routine, :writing)
    }
    :unset | :integer(_) | :procedure(_) | :label(_) | :array(_) => fail :not_a_variable
  }
}

fn Plain.named_procedure(edit self) -> Destination fails Trap {
  address = @field(4)
  Destination { address, frame: @visible(Int(@code[address + 1]) - 1) }
}

fn Plain.enter(edit self, procedure: Destination, reason: Reason) fails Trap {
  frame = @new_frame(procedure)
  if @live.size == @limits.frames { fail :out_of_frames }
  @check_room(frame.variables.size)
  @start(Activation { frame, reason, called_from: @address, return_to: @next }, @scopes())
}

// Pops the arguments.
fn Plain.new_frame(edit self, procedure: Destination) -> Frame fails Trap {
  locals = @code.load_le16(procedure.address + 3)
  var variables = List.filled(locals, Value.unset)
  for _ in 0..@code[procedure.address + 2] { variables.insert(0, @pop()) }

  Frame {
    serial: @all.size,
    level: @code[procedure.address + 1],
    enclosing: procedure.frame,
    procedure: procedure.address,
    variables,
  }
}

// `before` is the chain that the registers held.
fn Plain.start(edit self, activation: Activation, before: [Int]) {
  @live.push(activation.frame.serial)
  @all.push(activation)
  @next = activation.frame.procedure + 5
  @cycles.variable_writes += activation.frame.variables.size
  @cycles.mark_writes += 1
  @cycles.register_loads += @differences_from(before)
  @cycles.mark_reads += @differences_from(before) - 1
}

// Works on a copy of the machine, since a trap leaves everything as it was.
fn Plain.tail_call(edit self) fails Trap {
  if @live.size == 1 { fail :no_caller }
  procedure = @named_procedure()

  var after = copy self
  frame = after.new_frame(procedure)
  ended = @all[@running()]
  _ = after.live.pop()
  after.check_room(frame.variables.size)
  if not after.live.has(procedure.frame) { @refuse_frame("a tail call would end it") }

  after.cycles.mark_reads += 1
  after.start(Activation { ..ended, frame, operands: [] }, @scopes())
  self = after
}

fn Plain.resume(edit self, serial: Int) {
  before = @scopes()
  while @running() != serial { _ = @live.pop() }
  @cycles.register_loads += @differences_from(before)
  @cycles.mark_reads += @differences_from(before)
}

fn Plain.leave(edit self) fails Trap {
  if @live.size == 1 { fail :no_caller }
  answer = @pop()
  ended = @all[@running()]
  @cycles.mark_reads += 1
  @resume(@live[@live.size - 2])
  (@address, @next) = (ended.called_from, ended.return_to)
  match ended.reason {
    :asked => @push(answer)
    :reading => @read(answer)
    :writing => @write(answer)
  }
}

fn Plain.go_to(edit self) fails Trap {
  :label(label) = @pop() else fail :wrong_kind
  @check_live(label.frame)
  @resume(label.frame)
  @all[label.frame].operands.clear()
  @next = label.address
}

fn words_in(array: Array) -> Int { 2 * array.bounds.size + array.elements.size }

fn Plain.make_array(edit self, dimensions: Int) fails Trap {
  var bounds = List<Bounds>()
  for _ in 0..dimensions {
    upper = @pop_integer()
    bounds.insert(0, Bounds { lower: @pop_integer(), upper })
  }

  var size: i128 = if bounds.all(pair => pair.lower <= pair.upper) { 1 } else { 0 }
  for pair in bounds {
    size *= i128(pair.upper) - pair.lower + 1
    if size > @limits.words { fail :out_of_words }
  }

  @add_array(Array { bounds, elements: List.filled(Int(size), Value.unset) })
}

fn Plain.add_array(edit self, array: Array) fails Trap {
  @check_room(words_in(array) + 1)
  frame = @running()
  @push(:array(ArrayId { frame, place: @all[frame].frame.arrays.size }))
  @all[frame].frame.arrays.push(array)
  @cycles.variable_writes += words_in(array)
}

fn Plain.live_array(edit self, id: ArrayId) -> Array fails Trap {
  @check_live(id.frame)
  @all[id.frame].frame.arrays[id.place]
}

// Counts through the elements as an odometer does, so it shares no formula with the real machine.
fn Plain.select_element(edit self, count: Int) fails Trap {
  var wanted = List<Int>()
  for _ in 0..count { wanted.insert(0, @pop_integer()) }
  :array(id) = @pop() else fail :wrong_kind
  array = @live_array(id)
  if array.bounds.size != count { fail :wrong_dimensions }

  var subscripts = array.bounds.map(pair => pair.lower)
  for place in 0..array.elements.size {
    if subscripts == wanted {
      @cycles.variable_reads += 2 * count
      return @push(:element(Element { array: id, place }))
    }

    for at, pair in reverse array.bounds {
      if subscripts[at] < pair.upper {
        subscripts[at] += 1
        break
      }

      subscripts[at] = pair.lower
    }
  }

  fail :out_of_bounds
}
