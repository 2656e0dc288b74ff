// Carries out the instructions on arrays.
part of processor

inline fn Processor.make_array(edit self, dimensions: u8) fails Trap {
  proved require dimensions > 0 and @counts_fit()

  numbers = @pop_integers(2 * Int(dimensions))
  bounds =
    List.filled_by(dimensions, at => Bounds { lower: numbers[2 * at], upper: numbers[2 * at + 1] })
  size = element_count(bounds) else fail :out_of_words
  if @free_words() < numbers.size + size + 1 { fail :out_of_words }

  link = @next_array()
  @arrays.add(bounds, size)
  @words.push(:array(link))
  @counted.variable_writes += numbers.size + size
}

inline fn Processor.select_element(edit self, count: u8) fails Trap {
  proved require @counts_fit()

  subscripts = @pop_integers(count)
  :array(link) = @pop() else fail :wrong_kind
  array = @find_array(link)
  bounds = @arrays.bounds_of(array)
  if bounds.size != count { fail :wrong_dimensions }
  place = element_place(bounds, subscripts) else fail :out_of_bounds

  @words.push(:element(link, place))
  @counted.variable_reads += 2 * bounds.size
}

inline fn Processor.push_bounds(edit self, dimension: u8) fails Trap {
  proved require @counts_fit()

  :array(link) = @pop() else fail :wrong_kind
  array = @find_array(link)
  pair = @arrays.bounds_of(array).get(Int(dimension) - 1) else fail :wrong_dimensions
  if @free_words() < 2 { fail :out_of_words }

  @words.push(:integer(pair.lower))
  @words.push(:integer(pair.upper))
  @counted.variable_reads += 2
}

inline fn Processor.copy_array(edit self) fails Trap {
  proved require @counts_fit()

  :array(original) = @pop() else fail :wrong_kind
  array = @find_array(original)
  word_count = @arrays.descriptors[array].word_count()
  if @free_words() < word_count + 1 { fail :out_of_words }

  link = @next_array()
  @arrays.add_copy(array)
  @words.push(:array(link))
  @counted.variable_reads += word_count
  @counted.variable_writes += word_count
}

inline fn Processor.fetch_element(edit self, link: Link, place: u32) -> Word fails Trap {
  proved require @accepts(:element(link, place)) and @counts_fit()

  array = @find_array(link)
  @counted.variable_reads += 1
  @arrays.get(array, place)
}

inline fn Processor.assign_element(edit self, link: Link, place: u32) fails Trap {
  proved require @accepts(:element(link, place)) and @counts_fit()

  array = @find_array(link)
  value = @pop()
  if value.is_indirect() { fail :wrong_kind }
  @arrays.set(array, place, value)
  @counted.variable_writes += 1
}

// Returns the position of a link's array among all the arrays.
inline fn Processor.find_array(edit self, link: Link) -> Int fails Trap {
  proved require @counts_fit()

  position = @follow(link)
  Int(@stack.frames[position].call.first_array) + link.target
}

// Returns the integers in the order that they were pushed.
inline fn Processor.pop_integers(edit self, count: Size) -> List<Int> fails Trap {
  numbers = @top_integers(count)
  @words.truncate(@words.size - count)
  numbers
}

// Traps as popping them one at a time would.
inline fn Processor.top_integers(self, count: Size) -> List<Int> fails Trap {
  claim succeeds == @has_integers(count)
  claim if succeeds { result == @integers(count) } else { fails :missing_operand | :wrong_kind }

  start = @words.size - count
  var numbers = List.filled(count, 0)
  for at in reverse 0..count {
    invariant numbers.size == count and @operand_count() >= count - at

    // This proves the guard in `pop_integers`, which `stet add` would warn of.
    invariant start + at >= 0

    if @operand_count() < count - at { fail :missing_operand }
    :integer(number) = @words[start + at] else fail :wrong_kind
    numbers[at] = number
  }

  numbers
}

// A link to the array that the running frame is about to make.
inline fn Processor.next_array(self) -> Link {
  frame = @stack.visible(@stack.level)
  first = @stack.frames[frame.position].call.first_array
  Link { frame, target: u32(@arrays.descriptors.size - first) }
}

// The arrays of the frame at `position` end where the next frame's start.
pub fn Processor.arrays_end(self, position: Size) -> u32 {
  @stack.frames.get(position + 1)?.call.first_array else u32(@arrays.descriptors.size)
}
