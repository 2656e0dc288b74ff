// Pushes and pops the running frame's operands, and does arithmetic on them.
part of processor

inline fn Processor.push(edit self, word: Word) fails Trap {
  proved require @accepts(word)

  if @free_words() < 1 { fail :out_of_words }
  @words.push(word)
}

inline fn Processor.free_words(self) -> Int {
  Int(@limits.words) - @arrays.word_count - @words.size
}

inline fn Processor.operand_count(self) -> Int { @words.size - @stack.registers[@stack.level].end }

inline fn Processor.pop(edit self) -> Word fails Trap {
  if @operand_count() < 1 { fail :missing_operand }
  @words.pop() else panic("an operand is on the stack")
}

inline fn Processor.pop_integer(edit self) -> Int fails Trap {
  :integer(number) = @pop() else fail :wrong_kind
  number
}

inline fn Processor.ends_in_integer(self) -> Bool { @words.last() is some(:integer(_)) }

inline fn Processor.duplicate(edit self) fails Trap {
  if @ends_in_integer() {
    number = @pop_integer()
    @push(:integer(number))
    @push(:integer(number))
  } else {
    word = @pop()
    @push(word)
    @push(word)
  }
}

inline fn Processor.combine(edit self, operation: fn(Int, Int) -> Int fails Trap) fails Trap {
  right = @pop_integer()
  left = @pop_integer()
  @words.push(:integer(operation(left, right)))
}

fn quotient(dividend: Int, divisor: Int) -> Int fails Trap {
  if divisor == 0 { fail :division_by_zero }
  dividend.checked_div(divisor) else fail :overflow
}

fn remainder(dividend: Int, divisor: Int) -> Int fails Trap {
  if divisor == 0 { fail :division_by_zero }

  // The smallest integer has a remainder by -1, though its quotient overflows.
  if divisor == -1 { 0 } else { dividend % divisor }
}
