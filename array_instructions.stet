// Carries out the instructions on arrays.
part of processor

fn Processor.make_array(edit self, dimensions: u8) fails Trap {
  numbers = @pop_integers(2 * Int(dimensions))
  bounds =
    List.filled_by(dimensions, at => Bounds { lower: numbers[2 * at], upper: numbers[2 * at + 1] })
  size = element_count(bounds) else fail :out_of_words
  if @free_words() < numbers.size + size + 1 { fail :out_of_words }

  link = @next_array()
  @arrays.add(bounds, size)
  @words.push(:array(link))
  @counted.variable_writes += numbers.size + size
}

// Returns the integers in the order that they were pushed.
fn Processor.pop_integers(edit self, count: Size) -> List<Int> fails Trap {
  var numbers = List.filled(count, 0)
  for at in reverse 0..count { numbers[at] = @pop_integer() }
  numbers
}

// A link to the array that the running frame is about to make.
fn Processor.next_array(self) -> Link {
  frame = @stack.visible(@stack.level)
  first = @stack.frames[frame.position].call.first_array
  Link { frame, target: u32(@arrays.descriptors.size - first) }
}

// The arrays of the frame at `position` end where the next frame's start.
pub fn Processor.arrays_end(self, position: Int) -> u32 {
  @stack.frames.get(position + 1)?.call.first_array else u32(@arrays.descriptors.size)
}
