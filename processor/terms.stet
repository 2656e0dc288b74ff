// The terms that the claims on `Processor.execute` and `Processor.run` use. None of this runs.
part of processor

// ---- The memory ----

// The top operand. A variable isn't one, and nor is an operand of the caller's.
spec fn Processor.top(self) -> Word? {
  if @words.size > @stack.running().call.end { @words[@words.size - 1] } else { none }
}

// How many variables and operands the arrays leave room for.
spec fn Processor.max_height(self) -> Int { @limits.words - @arrays.word_count }

spec fn Processor.holds(self, word: Word) -> Bool { @words.has(word) or @arrays.elements.has(word) }

spec fn Processor.has_memory_of(self, other: Processor) -> Bool {
  @stack == other.stack
    and @words == other.words
    and @arrays == other.arrays
    and @results == other.results
}

// ---- Calls ----

spec fn Processor.callers(self) -> [Mark] { @stack.frames[..@stack.frames.size - 1] }

// How many words the callers' variables, operands and arrays take.
spec fn Processor.callers_words(self) -> Int {
  call = @stack.running().call
  call.start + total_words(@arrays.descriptors[..call.first_array])
}

spec fn Processor.enclosing_serial(self) -> Int? {
  @stack.frames.get(@stack.running().enclosing)?.serial
}

// With `height` words on the stack, a procedure has its arguments, and room for its frame.
spec fn Processor.can_enter(self, procedure: Int, height: Int) -> Bool {
  @instructions.get(procedure) is some(header)
    and height - @stack.running().call.end >= header.count
    and height + header.locals <= @max_height()
    and @stack.frames.size < @limits.frames
}

// One frame has been added. It's about to run the procedure, and will return to where `was` is.
spec fn Processor.has_called(
  self,
  procedure: Int,
  was: Processor,
  purpose: Purpose,
  next: Int,
) -> Bool {
  call = @stack.running().call
  @callers() == was.stack.frames
    and call.procedure == procedure
    and call.called_from == was.position
    and call.purpose == purpose
    and next == procedure + 1
}

// The running frame's parameters are the last of `words`, and its other variables are unset.
spec fn Processor.has_variables_from(self, words: [Word]) -> Bool {
  call = @stack.running().call
  header = @instructions[call.procedure]
  call.start == words.size - header.count
    and call.end == words.size + header.locals
    and @words.size == call.end
    and words.is_prefix_of(@words)
    and every place in words.size..@words.size { @words[place] is :unset }
}

// ---- Variables ----

// Where a machine without registers would find the variable that an instruction names.
spec fn Processor.named_place(self, instruction: Instruction) -> Int? {
  call = @stack.seen_at(instruction.level).call
  place = call.start + instruction.offset
  if instruction.level <= @stack.running().level and place < call.end { place } else { none }
}

// The word that an instruction starts its read or its write from.
spec fn Processor.accessed(self, instruction: Instruction) -> Word? {
  match instruction.opcode {
    :load | :store => @words.get(try @named_place(instruction))
    :read | :write => @top()
    else => none
  }
}

// How many words are on the stack, once an instruction has taken that word.
spec fn Processor.height_after_access(self, opcode: Opcode) -> Int {
  if opcode is :read | :write { @words.size - 1 } else { @words.size }
}

spec fn Processor.referred_place(self, reference: Link) -> Int? {
  frame = try @stack.frames.get(reference.frame.position)
  if frame.serial == reference.frame.serial { frame.call.start + reference.target } else { none }
}

// The variable that the top two operands choose, if they're a reference and a distance.
spec fn Processor.indexed_place(self) -> Int? {
  :integer(distance) = try @top() else return none
  if @words.size - 2 < @stack.running().call.end { return none }
  :reference(link) = @words[@words.size - 2] else return none
  place = (try @referred_place(link)) + distance
  call = @stack.frames[link.frame.position].call
  if call.start <= place < call.end { place } else { none }
}

// One word has been pushed onto `words`, and it stands for the variable at `place`.
spec fn Processor.has_referred_to(self, place: Int, words: [Word]) -> Bool {
  @top() is some(pushed)
    and @words == words + [pushed]
    and if words.get(place) is some(held) and held.is_reference_or_routine() {
      pushed == held
    } else {
      pushed is :reference(link) and @referred_place(link) == place
    }
}

// Of the first `height` words that `was` had, the last has been moved into a reference's variable
// or element.
spec fn Processor.has_assigned(self, reference: Word, was: Processor, height: Int) -> Bool {
  if reference is :element(link, place) {
    return was.linked_array(link) is some(array)
      and was.arrays.has_element(array, place)
      and 0 < height <= was.words.size
      and @words == was.words[..height - 1]
      and @arrays.contents(array)
        == was.arrays.contents(array).with_item_at(place, was.words[height - 1])
  }

  reference is :reference(link)
    and was.referred_place(link) is some(place)
    and place + 1 < height <= was.words.size
    and @words == was.words[..height - 1].with_item_at(place, was.words[height - 1])
}

// What a word stands for, if it isn't a routine.
spec fn Processor.dereferenced(self, word: Word) -> Word {
  if word is :element(link, place) {
    array = @linked_array(link) else return :unset
    return @arrays.contents(array).get(place) else :unset
  }

  :reference(link) = word else return word
  place = @referred_place(link) else return :unset
  @words.get(place) else :unset
}

// ---- Arrays ----

// The position of a link's array among all the arrays, unless its frame has ended.
spec fn Processor.linked_array(self, link: Link) -> Int? {
  frame = try @stack.frames.get(link.frame.position)
  if frame.serial == link.frame.serial { frame.call.first_array + link.target } else { none }
}

spec fn Processor.has_integers(self, count: Int) -> Bool {
  @words.size - count >= @stack.running().call.end
    and every place in @words.size - count..@words.size { @words[place] is :integer(_) }
}

// The top `count` operands, in the order that they were pushed, if `has_integers` holds.
spec fn Processor.integers(self, count: Int) -> [Int] {
  if not 0 <= count <= @words.size { return [] }
  @words[@words.size - count..].map(word => if word is :integer(number) { number } else { 0 })
}

spec fn Processor.top_bounds(self, dimensions: u8) -> [Bounds] {
  start = @words.size - 2 * dimensions
  range_list(0, dimensions).map(at => {
    if (@words.get(start + 2 * at), @words.get(start + 2 * at + 1))
        is (some(:integer(lower)), some(:integer(upper))) {
      Bounds { lower, upper }
    } else {
      Bounds { lower: 0, upper: 0 }
    }
  })
}

// The array word that an `element`, a `bounds` or a `copy` takes, if its operands are all there.
spec fn Processor.used_link(self, instruction: Instruction) -> Link? {
  subscripts = if instruction.opcode is :element { Int(instruction.count) } else { 0 }
  place = @words.size - subscripts - 1
  if place < @stack.running().call.end or not @has_integers(subscripts) { return none }
  if @words[place] is :array(link) { link } else { none }
}

spec fn Processor.used_array(self, instruction: Instruction) -> Int? {
  @linked_array(try @used_link(instruction))
}

// The array that an instruction writes to, through a parameter, an operand or a routine's answer.
spec fn Processor.written_array(self, instruction: Instruction) -> Int? {
  reference = match instruction.opcode {
    :store | :write => @accessed(instruction)
    :leave if @stack.running().call.purpose is :write => @top()
    else => none
  }

  if reference is some(:element(link, _)) { @linked_array(link) } else { none }
}

// How many arrays the frame at `position` has.
pub spec fn Processor.array_count(self, position: Int) -> Int {
  frame = @stack.frames.get(position) else return 0
  next =
    @stack.frames.get(position + 1) else return @arrays.descriptors.size - frame.call.first_array
  next.call.first_array - frame.call.first_array
}

// The running frame has a new array, whose word has been pushed onto the first `height` words.
spec fn Processor.has_made(self, bounds: [Bounds], was: Processor, height: Int) -> Bool {
  @arrays.has_added(bounds, was.arrays)
    and @top() is some(:array(link))
    and link.frame.serial == was.stack.running().serial
    and @linked_array(link) == was.arrays.descriptors.size
    and 0 <= height <= was.words.size
    and @words == was.words[..height] + [:array(link)]
}

// ---- Runs ----

// The processor is as the latest instruction left it, or as it was at `start` if none has run.
spec fn Processor.follows_on(self, start: Processor, next: Int) -> Bool {
  (Processor.execute never called and @has_memory_of(start) and next == start.position)
    or (last Processor.execute(after, _) returned position
      and @has_memory_of(after)
      and next == position)
    or any Processor.execute(after, _) failed stop {
      @has_memory_of(after)
        and @position == after.position
        and @status == match stop {
          Halt(_) => :halted
          Trap(trap) => :trapped(trap)
        }
    }
}

// There's an allowance of memory cycles, and that many or more have been used since `start`.
spec fn Processor.has_used(self, max_cycles: Size?, start: Processor) -> Bool {
  max_cycles is some(allowed) and @memory_cycles() - start.memory_cycles() >= allowed
}

spec fn Processor.memory_cycles(self) -> Int { @work() - @counted.instructions }
