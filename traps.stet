// The ways that a program can stop.

pub type Status = ready | halted | trapped(Trap)

pub table Trap         | message: Str {
  overflow             | "the result doesn't fit in 64 bits"
  division_by_zero     | "division by zero"
  wrong_kind           | "this kind of word can't be used here"
  missing_operand      | "the frame has too few operands"
  no_such_level        | "that level isn't visible from here"
  no_such_variable     | "the frame has no variable at that offset"
  unset_variable       | "nothing has been stored in the variable"
  not_a_variable       | "only a variable can be assigned to"
  frame_ended          | "the frame that this needs has ended, or a tail call would end it"
  wrong_argument_count | "the procedure has a different number of parameters"
  no_caller            | "the main program has no caller to return to"
  ran_past_end         | "the procedure ran past its last instruction"
  out_of_words         | "the stack has reached Limits.words"
  out_of_frames        | "the stack has reached Limits.frames"
  out_of_cycles        | "the machine can't count any more cycles"
  wrong_dimensions     | "the array has a different number of dimensions"
  out_of_bounds        | "a subscript is outside its dimension's bounds"
}
