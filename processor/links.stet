// Ties words to their frames, and finds those frames again.
part of processor

inline fn Processor.link(self, level: Level, target: Int) -> Link fails Trap {
  if level > @stack.level { fail :no_such_level }
  Link { frame: @stack.visible(level), target: u32(target) }
}

// Ties a procedure to the frame that would enclose it if it were called here.
inline fn Processor.close_over(self, procedure: Int) -> Link fails Trap {
  spec level = @instructions[procedure].level - 1

  proved require is_procedure(procedure, @instructions)
  claim succeeds == (level <= @stack.level)
  claim if succeeds {
    result.target == procedure
      and @stack.has(result.frame)
      and result.frame.serial == @stack.seen_at(level).serial
  }

  @link(@instructions[procedure].level - 1, procedure)
}

// Returns the position of a link's frame.
inline fn Processor.follow(edit self, link: Link) -> u32 fails Trap {
  proved require @counts_fit()

  @counted.mark_reads += 1
  if not @stack.is_live(link.frame) { fail :frame_ended }
  link.frame.position
}

inline fn Processor.place_of(edit self, reference: Link) -> Int fails Trap {
  proved require @counts_fit()

  position = @follow(reference)
  Int(@stack.frames[position].call.start) + reference.target
}
