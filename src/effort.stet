// A limit on the work of writing out an overlap, which can grow with the product of its
// categories, territories and teams. It counts steps and not time, so that every machine gives the
// same answer.

// The arithmetic on scopes reports its work to one of these. It can fail only if its meter can.
pub trait Meter {
  type Failure

  // If this is false, there's no need to work out what anything costs.
  const is_limited: Bool

  // Call this before doing the work. A step is about one comparison of two paths.
  spend(edit self, steps: Int) fails Self.Failure

  // `bulk` is the memory of one list of scopes, as `scope.bulk` counts it.
  check_bulk(self, bulk: Int) fails Self.Failure
}

pub data Unlimited {}

pub Unlimited is Meter {
  is_limited = false
  fn spend(edit self, _steps: Int) {}
  fn check_bulk(self, _bulk: Int) {}
}

pub data TooDetailed {}

pub type Effort { pub readonly spent: Int = 0, max_steps: Int, max_bulk: Int }

pub fn Effort.new(max_steps: Int, max_bulk: Int) -> Effort { Effort { max_steps, max_bulk } }

pub Effort is Meter {
  is_limited = true

  fn spend(edit self, steps: Int) fails TooDetailed {
    if steps > @max_steps - @spent { fail TooDetailed {} }
    @spent += steps
  }

  fn check_bulk(self, bulk: Int) fails TooDetailed {
    if bulk > @max_bulk { fail TooDetailed {} }
  }
}
