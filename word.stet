// The tagged words that variables, operands and elements hold.

import ./frames { FrameId }

// Ties an instruction's position, a variable's offset, or an array's place among its frame's
// arrays, to the frame that it belongs with. A word can outlive that frame, so a link is only used
// by way of `Processor.follow`.
pub data Link { frame: FrameId, target: u32 }

pub type Word =
  | unset
  | integer(Int)
  | procedure(Link)
  | label(Link)
  | reference(Link)
  | routine(Link)
  | array(Link)
  | element(Link, u32)  // A reference to the element at this place in the link's array.

// An indirect word stands for something else. It can be an argument but can't be stored, and no
// reference leads to one, so the processor never has a chain of them to follow.
pub fn Word.is_indirect(self) -> Bool { self is :reference(_) | :routine(_) | :element(_, _) }

// Claims say this in place of `is_indirect`, so that they don't share a mistake with the code.
pub spec fn Word.is_reference_or_routine(self) -> Bool {
  match self {
    :reference(_) | :element(_, _) | :routine(_) => true
    :unset | :integer(_) | :procedure(_) | :label(_) | :array(_) => false
  }
}
