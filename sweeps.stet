// March tests as the textbooks write them, in terms of zeros and ones.

// A read that expects a value, or a write of one.
pub table Op | is_write: Bool | is_one: Bool {
  r0         | false          | false
  r1         | false          | true
  w0         | true           | false
  w1         | true           | true
}

// Applies all of its operations to one word before it moves to the next, in the order that it
// names. A march test is a list of these.
pub type Sweep = up(List<Op>) | down(List<Op>) | either(List<Op>)

pub fn Sweep.ops(self) -> [Op] {
  match self {
    :up(ops) | :down(ops) | :either(ops) => ops
  }
}
