// The arrays of the frames that are in progress.
//
// They're kept apart from the variables and operands, so that one can be made at any point, and no
// offset in a frame leads to it. Only the running frame makes arrays, so the newest end first.

import ./processor { Word }

// The least and the greatest subscript of one dimension.
pub data Bounds { lower: Int, upper: Int }

// Where an array's bounds and elements are in the stack's lists.
pub data Descriptor { first_bounds: u32, dimensions: u8, start: u32, size: u32 }

pub fn Descriptor.word_count(self) -> Int { 2 * Int(@dimensions) + @size }

// An array is named here by its position in `descriptors`.
pub type ArrayStack {
  pub readonly descriptors: List<Descriptor> = [],
  pub readonly bounds: List<Bounds> = [],
  pub readonly elements: List<Word> = [],
  // How many of the machine's words the bounds and elements take. Every push reads this.
  pub readonly word_count: u32 = 0,
}

pub fn ArrayStack.new() -> ArrayStack { ArrayStack {} }

pub fn ArrayStack.bounds_of(self, array: Int) -> [Bounds] {
  descriptor = @descriptors[array]
  @bounds[descriptor.first_bounds..Int(descriptor.first_bounds) + descriptor.dimensions]
}

pub fn ArrayStack.elements_of(self, array: Int) -> [Word] {
  descriptor = @descriptors[array]
  @elements[descriptor.start..Int(descriptor.start) + descriptor.size]
}

pub fn ArrayStack.get(self, array: Int, place: u32) -> Word {
  @elements[Int(@descriptors[array].start) + place]
}

pub fn ArrayStack.set(edit self, array: Int, place: u32, value: Word) {
  @elements[Int(@descriptors[array].start) + place] = value
}

// Adds an array of unset elements. `size` is the `element_count` of its bounds.
pub fn ArrayStack.add(edit self, bounds: [Bounds], size: u32) {
  descriptor = Descriptor {
    first_bounds: u32(@bounds.size),
    dimensions: u8(bounds.size),
    start: u32(@elements.size),
    size,
  }

  @descriptors.push(descriptor)
  @bounds.extend(bounds)
  @elements.grow_by(size, :unset)
  @word_count += u32(descriptor.word_count())
}

pub fn ArrayStack.add_copy(edit self, array: Int) {
  original = @descriptors[array]
  start = @elements.size
  @add(copy @bounds_of(array), original.size)
  @elements.copy_items(original.start, start, original.size)
}

// Keeps the oldest `count` arrays. It takes no longer for ending more.
pub fn ArrayStack.truncate(edit self, count: u32) {
  first_ended = @descriptors.get(count) else return
  @bounds.truncate(first_ended.first_bounds)
  @elements.truncate(first_ended.start)
  @descriptors.truncate(count)
  @word_count = u32(2 * @bounds.size + @elements.size)
}

// Returns none if there are more elements than any machine has words.
pub fn element_count(bounds: [Bounds]) -> u32? {
  // This comes first, since an empty array's other dimensions can be of any size.
  if bounds.any(pair => pair.upper < pair.lower) { return 0 }

  var count: u32 = 1
  for pair in bounds {
    count = try u32.of(count * (i128(pair.upper) - pair.lower + 1))
  }

  count
}

// Returns an element's place in its array, where the last subscript varies fastest, or none if a
// subscript is outside its own dimension.
pub fn element_place(bounds: [Bounds], subscripts: [Int]) -> u32? {
  // All are checked before any is used, since the sums could overflow in an empty array.
  for at, pair in bounds {
    if not pair.lower <= subscripts[at] <= pair.upper { return none }
  }

  var place = 0
  for at, pair in bounds {
    place = place * (pair.upper - pair.lower + 1) + (subscripts[at] - pair.lower)
  }

  u32(place)
}
