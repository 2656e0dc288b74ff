// A processor that addresses variables by nesting level and offset.

pub module
