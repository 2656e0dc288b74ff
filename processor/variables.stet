// Reads and writes variables, directly or through a reference or a routine.
part of processor

// Returns where the variable that an instruction names is on the stack. It reads one register,
// and no frame.
inline fn Processor.locate(self, instruction: Instruction) -> Int fails Trap {
  spec call = @stack.seen_at(instruction.level).call

  claim succeeds
    == (instruction.level <= @stack.level and call.start + instruction.offset < call.end)
  claim if succeeds { result == call.start + instruction.offset }

  proof @stack.registers_agree(instruction.level)
  if instruction.level > @stack.level { fail :no_such_level }
  register = @stack.registers[instruction.level]
  place = Int(register.start) + instruction.offset
  if place >= register.end { fail :no_such_variable }
  place
}

inline fn Processor.load(edit self, place: Int) -> Int fails Trap {
  proved require 0 <= place < @words.size and @has_next()
  proved require @counts_fit_after(fetch_cost + follow_cost)

  word = @fetch(place)
  :integer(number) = word else return @read(word)
  @push(:integer(number))
  @position + 1
}

inline fn Processor.store(edit self, place: Int) -> Int fails Trap {
  proved require 0 <= place < @stack.running().call.end and @has_next()
  proved require @counts_fit_after(fetch_cost + follow_cost)

  if @words[place].is_indirect() { return @write(@fetch(place)) }
  @assign(place)
  @position + 1
}

// Pushes the value that a word stands for. If it's a routine, `leave` brings its answer back here.
inline fn Processor.read(edit self, word: Word) -> Int fails Trap {
  proved require @accepts(word) and @has_next() and @counts_fit_after(follow_cost)

  if word is :routine(link) { return @enter(link.target, @follow(link), :read) }
  value = match word {
    :reference(link) => @fetch(@place_of(link))
    :element(link, place) => @fetch_element(link, place)
    else => word
  }

  if value is :unset { fail :unset_variable }
  if value is :integer(number) { @push(:integer(number)) } else { @push(value) }
  @position + 1
}

// Pops a value into the variable that a word stands for. While a routine finds that variable, the
// value waits among the operands.
inline fn Processor.write(edit self, word: Word) -> Int fails Trap {
  proved require @accepts(word) and @has_next() and @counts_fit_after(follow_cost)

  if word is :routine(link) { return @enter(link.target, @follow(link), :write) }
  match word {
    :reference(link) => @assign(@place_of(link))
    :element(link, place) => @assign_element(link, place)
    else => fail :not_a_variable
  }

  @position + 1
}

inline fn Processor.fetch(edit self, place: Int) -> Word {
  proved require 0 <= place < @words.size and @counts_fit()

  @counted.variable_reads += 1
  @words[place]
}

inline fn Processor.assign(edit self, place: Int) fails Trap {
  proved require 0 <= place < @stack.running().call.end and @counts_fit()

  value = @pop()
  if value is :integer(number) {
    @words[place] = :integer(number)
  } else if value.is_indirect() {
    fail :wrong_kind
  } else {
    @words[place] = value
  }

  @counted.variable_writes += 1
}

// Pushes a word that stands for a variable. A parameter that's indirect is passed on as it is.
inline fn Processor.refer(edit self, place: Int, variable: Link) fails Trap {
  proved require @stack.has(variable.frame)
  proved require @stack.frames.get(variable.frame.position) is some(frame)
    and place == frame.call.start + variable.target
    and place < frame.call.end
  proved require @counts_fit()

  word = @fetch(place)
  @push(if word.is_indirect() { word } else { :reference(variable) })
}

inline fn Processor.index(edit self) fails Trap {
  proved require @counts_fit_after(follow_cost)

  distance = @pop_integer()
  :reference(link) = @pop() else fail :wrong_kind
  call = @stack.frames[@follow(link)].call
  place = Int(call.start) + link.target
  if not call.start - place <= distance < call.end - place { fail :no_such_variable }
  @refer(place + distance, Link { ..link, target: u32(link.target + distance) })
}
