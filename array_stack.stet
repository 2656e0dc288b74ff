// The arrays of the frames that are in progress.
//
// They're kept apart from the variables and operands, so that one can be made at any point, and no
// offset in a frame leads to it. Only the running frame makes arrays, so the newest end first.

import ./word { Word }

// The least and the greatest subscript of one dimension.
pub data Bounds { lower: Int, upper: Int }

// Where an array's bounds and elements are in the stack's lists.
pub data Descriptor { first_bounds: u32, dimensions: u8, start: u32, size: u32 }

pub fn Descriptor.word_count(self) -> Int { 2 * Int(@dimensions) + @size }

// An array is named here by its position in `descriptors`.
pub type ArrayStack {
  pub readonly descriptors: List<Descriptor> = [],
  pub readonly bounds: List<Bounds> = [],
  pub readonly elements: List<Word> = [],
  // How many of the machine's words the bounds and elements take. Every push reads this.
  pub readonly word_count: u32 = 0,
}
  claim @word_count == 2 * @bounds.size + @elements.size and @descriptors.size <= @bounds.size
  claim every array, descriptor in @descriptors {
    array <= descriptor.first_bounds
      and descriptor.dimensions > 0
      and descriptor.first_bounds + descriptor.dimensions <= @bounds.size
      and descriptor.start + descriptor.size <= @elements.size
  }

  claim is_packed(@descriptors, @bounds.size, @elements.size)
  claim sizes_match(@descriptors, @bounds)

pub fn ArrayStack.new() -> ArrayStack { ArrayStack {} }

pub fn ArrayStack.bounds_of(self, array: Int) -> [Bounds] {
  proved require 0 <= array < @descriptors.size
  claim result == @shape(array) and volume(result) == @descriptors[array].size

  descriptor = @descriptors[array]
  @bounds[descriptor.first_bounds..Int(descriptor.first_bounds) + descriptor.dimensions]
}

pub fn ArrayStack.elements_of(self, array: Int) -> [Word] {
  proved require 0 <= array < @descriptors.size
  claim result == @contents(array)

  descriptor = @descriptors[array]
  @elements[descriptor.start..Int(descriptor.start) + descriptor.size]
}

pub fn ArrayStack.get(self, array: Int, place: u32) -> Word {
  proved require @has_element(array, place)
  claim result == @contents(array)[place]

  @elements[Int(@descriptors[array].start) + place]
}

pub fn ArrayStack.set(edit self, array: Int, place: u32, value: Word) {
  proved require @has_element(array, place)
  claim @contents(array) == (old self).contents(array).with_item_at(place, value)
  claim every other in 0..@descriptors.size {
    other == array or @contents(other) == (old self).contents(other)
  }

  @elements[Int(@descriptors[array].start) + place] = value
}

// Adds an array of unset elements. `size` is the `element_count` of its bounds.
pub fn ArrayStack.add(edit self, bounds: [Bounds], size: u32) {
  proved require 1 <= bounds.size <= 255 and size == volume(bounds)
  proved require @word_count + 2 * bounds.size + size < 1 << 32
  claim @has_added(bounds, old self)
  claim every word in @contents(@descriptors.size - 1) { word is :unset }

  descriptor = Descriptor {
    first_bounds: u32(@bounds.size),
    dimensions: u8(bounds.size),
    start: u32(@elements.size),
    size,
  }

  @descriptors.push(descriptor)
  @bounds.extend(bounds)
  @elements.grow_by(size, :unset)
  @word_count += u32(descriptor.word_count())
}

pub fn ArrayStack.add_copy(edit self, array: Int) {
  proved require 0 <= array < @descriptors.size
  proved require @word_count + words_for(@shape(array)) < 1 << 32
  claim @has_added((old self).shape(array), old self)
  claim @contents(@descriptors.size - 1) == (old self).contents(array)

  original = @descriptors[array]
  start = @elements.size
  @add(copy @bounds_of(array), original.size)
  @elements.copy_items(original.start, start, original.size)
}

// How many words the oldest `count` arrays take.
pub fn ArrayStack.words_in_oldest(self, count: u32) -> Int {
  proved require count <= @descriptors.size
  claim result == total_words(@descriptors[..count])

  proof packed_words(@descriptors, @bounds.size, @elements.size, count)
  next = @descriptors.get(count) else return @word_count
  2 * Int(next.first_bounds) + next.start
}

// Keeps the oldest `count` arrays. It takes no longer for ending more.
pub fn ArrayStack.truncate(edit self, count: u32) {
  claim @descriptors.size == min(count, old @descriptors.size) and @is_start_of(old self)

  first_ended = @descriptors.get(count) else return
  @bounds.truncate(first_ended.first_bounds)
  @elements.truncate(first_ended.start)
  @descriptors.truncate(count)
  @word_count = u32(2 * @bounds.size + @elements.size)
}

// Returns none if there are more elements than any machine has words.
pub fn element_count(bounds: [Bounds]) -> u32? {
  claim if result is some(count) { count == volume(bounds) } else { volume(bounds) >= 1 << 32 }

  // This comes first, since an empty array's other dimensions can be of any size.
  if bounds.any(pair => pair.upper < pair.lower) { return 0 }

  var count: u32 = 1
  for at, pair in bounds {
    invariant count == volume(bounds[..at])

    proof volume_grows(bounds, at + 1)
    count = try u32.of(count * (i128(pair.upper) - pair.lower + 1))
  }

  count
}

// Returns an element's place in its array, where the last subscript varies fastest, or none if a
// subscript is outside its own dimension.
pub fn element_place(bounds: [Bounds], subscripts: [Int]) -> u32? {
  proved require subscripts.size == bounds.size and volume(bounds) < 1 << 32
  claim (result is not none) == is_within(subscripts, bounds)
  claim if result is some(found) { found == row_major(subscripts, bounds) < volume(bounds) }

  // All are checked before any is used, since the sums could overflow in an empty array.
  for at, pair in bounds {
    invariant every done in 0..at { bounds[done].lower <= subscripts[done] <= bounds[done].upper }

    if not pair.lower <= subscripts[at] <= pair.upper { return none }
  }

  var place = 0
  for at, pair in bounds {
    invariant place == row_major(subscripts[..at], bounds[..at])

    proof volume_grows(bounds, at + 1)
    prove is_within(subscripts[..at], bounds[..at])
    prove is_within(subscripts[..at + 1], bounds[..at + 1])
    prove volume(bounds[..at + 1]) == volume(bounds[..at]) * pair.extent()
    prove row_major(subscripts[..at + 1], bounds[..at + 1])
      == place * pair.extent() + subscripts[at] - pair.lower
    place = place * (pair.upper - pair.lower + 1) + (subscripts[at] - pair.lower)
  }

  u32(place)
}

// The rest is for claims, and none of it runs.

spec fn Bounds.extent(self) -> Int { max(@upper - @lower + 1, 0) }

// How many elements an array with these bounds has, however many bits that takes.
pub spec fn volume(bounds: [Bounds]) -> Int {
  claim result >= 0
  claim (result > 0) == every pair in bounds { pair.lower <= pair.upper }

  last = bounds.last() else return 1
  volume(bounds[..bounds.size - 1]) * last.extent()
}

pub spec fn words_for(bounds: [Bounds]) -> Int { 2 * bounds.size + volume(bounds) }

pub spec fn total_words(arrays: [Descriptor]) -> Int {
  arrays.sum(array => 2 * array.dimensions + array.size)
}

pub spec fn is_within(subscripts: [Int], bounds: [Bounds]) -> Bool {
  subscripts.size == bounds.size
    and every at, pair in bounds { pair.lower <= subscripts[at] <= pair.upper }
}

// The place of an element, where the last subscript varies fastest.
pub spec fn row_major(subscripts: [Int], bounds: [Bounds]) -> Int {
  claim if is_within(subscripts, bounds) { 0 <= result < volume(bounds) }

  subscript = subscripts.last() else return 0
  pair = bounds.last() else return 0
  row = row_major(subscripts[..subscripts.size - 1], bounds[..bounds.size - 1])
  row * pair.extent() + subscript - pair.lower
}

// No two lists of subscripts lead to the same element.
pub proof fn places_differ(first: [Int], second: [Int], bounds: [Bounds]) {
  require is_within(first, bounds), is_within(second, bounds)
  claim if row_major(first, bounds) == row_major(second, bounds) { first == second }

  if bounds.size > 0 {
    rest = bounds.size - 1
    places_differ(first[..rest], second[..rest], bounds[..rest])
  }
}

proof fn volume_grows(bounds: [Bounds], count: Int) {
  require 0 <= count <= bounds.size, volume(bounds) > 0
  claim 0 < volume(bounds[..count]) <= volume(bounds)

  if count < bounds.size { volume_grows(bounds[..bounds.size - 1], count) }
}

// Claims say these two in place of `bounds_of` and `elements_of`.
pub spec fn ArrayStack.shape(self, array: Int) -> [Bounds] {
  descriptor = @descriptors.get(array) else return []
  @bounds[descriptor.first_bounds..descriptor.first_bounds + descriptor.dimensions]
}

pub spec fn ArrayStack.contents(self, array: Int) -> [Word] {
  descriptor = @descriptors.get(array) else return []
  @elements[descriptor.start..descriptor.start + descriptor.size]
}

pub spec fn ArrayStack.has_element(self, array: Int, place: Int) -> Bool {
  0 <= array < @descriptors.size and 0 <= place < @descriptors[array].size
}

// The other stack has all of this one's arrays, just as they are here.
pub spec fn ArrayStack.is_start_of(self, other: ArrayStack) -> Bool {
  @descriptors.is_prefix_of(other.descriptors)
    and @bounds.is_prefix_of(other.bounds)
    and @elements.is_prefix_of(other.elements)
}

pub spec fn ArrayStack.has_added(self, bounds: [Bounds], before: ArrayStack) -> Bool {
  before.is_start_of(self)
    and @descriptors.size == before.descriptors.size + 1
    and @shape(before.descriptors.size) == bounds
    and @contents(before.descriptors.size).size == volume(bounds)
    and @word_count == before.word_count + words_for(bounds)
}

// No two arrays share an element, and every bound and element belongs to an array.
spec fn is_packed(all: [Descriptor], bounds_end: Int, elements_end: Int) -> Bool {
  opaque

  (every later in 0..all.size {
    starts_at(all, later, all[later].first_bounds, all[later].start)
      and every earlier in 0..later { all[earlier].start + all[earlier].size <= all[later].start }
  }) and starts_at(all, all.size, bounds_end, elements_end)
}

// The oldest arrays take all the words up to where the next one starts.
proof fn packed_words(all: [Descriptor], bounds_end: Int, elements_end: Int, count: Int) {
  require is_packed(all, bounds_end, elements_end), 0 <= count <= all.size
  claim total_words(all[..count])
    == if all.get(count) is some(next) {
      2 * next.first_bounds + next.start
    } else {
      2 * bounds_end + elements_end
    }

  if count > 0 { packed_words(all, bounds_end, elements_end, count - 1) }
}

// An array starts where the one before it ends.
spec fn starts_at(all: [Descriptor], array: Int, first_bounds: Int, start: Int) -> Bool {
  previous = all.get(array - 1) else return first_bounds == 0 and start == 0
  first_bounds == previous.first_bounds + previous.dimensions
    and start == previous.start + previous.size
}

// Each array has as many elements as its bounds call for.
spec fn sizes_match(all: [Descriptor], bounds: [Bounds]) -> Bool {
  opaque

  every descriptor in all {
    end = descriptor.first_bounds + descriptor.dimensions
    end <= bounds.size and descriptor.size == volume(bounds[descriptor.first_bounds..end])
  }
}
