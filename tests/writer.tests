// Makes the random choices for the three generators, each of which adds its own methods.
import random { Rng }

pub data Writer { seed: Int, rng: Rng }

pub fn Writer.new(seed: Int) -> Writer { Writer { seed, rng: random.new(seed) } }

pub fn Writer.one_of<T: Copy>(edit self, choices: [T]) -> T { choices[@rng.below(choices.size)] }

// One of the levels that code at `level` can see.
pub fn Writer.visible_level(edit self, level: Int) -> Int { @rng.between(0, level) }

pub fn Writer.push_number(edit self) -> Text { "push {@rng.below(100)}" }
