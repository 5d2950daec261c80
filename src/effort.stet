// A limit on the work of writing out an overlap, which can grow with the product of its
// categories, territories and teams. It counts steps and not time, so that every machine gives the
// same answer.

pub data TooDetailed {}

// A step is about one comparison of two paths, or 2 ns. `max_bulk` limits the memory of any one
// list of scopes, as `scope.bulk` counts it.
pub type Effort { pub readonly spent: Int = 0, max_steps: Int, max_bulk: Int }

pub fn Effort.new(max_steps: Int, max_bulk: Int) -> Effort { Effort { max_steps, max_bulk } }

pub fn Effort.unlimited() -> Effort {
  Effort { max_steps: Int.max_value(), max_bulk: Int.max_value() }
}

// Call this before doing the work.
pub fn Effort.spend(edit self, steps: Int) {
  if steps > @max_steps - @spent { fail TooDetailed {} }
  @spent += steps
}

pub fn Effort.check_bulk(self, bulk: Int) {
  if bulk > @max_bulk { fail TooDetailed {} }
}
