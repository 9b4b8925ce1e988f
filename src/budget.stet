// Limits the work that's spent on a repeat. It's counted in steps, so the clock has no say.

// The work ran out, and so nothing is known of the designs that weren't tried.
pub data GaveUp {}

// Only `spend` gives up. The budget remembers that, since a caller may carry on with what it has.
pub type Budget { pub readonly left: Int, pub readonly has_run_out: Bool = false }

pub fn Budget.new(steps: Size) -> Budget { Budget { left: steps } }

// Starts another job with this many steps. It still remembers if an earlier one ran out.
pub fn Budget.refill(edit self, steps: Size) {
  claim @has_run_out == old @has_run_out

  @left = steps
}

// The last piece of work may overdraw it, so the largest panel still gets one try.
pub fn Budget.spend(edit self, steps: Size) {
  if @left <= 0 {
    @has_run_out = true
    fail GaveUp {}
  }

  @left -= steps
}

// Sets some of the steps aside.
pub fn Budget.split_off(edit self, steps: Size) -> Budget {
  @left -= steps
  Budget(steps)
}

// Takes back what's left of the steps that were set aside.
pub fn Budget.take_back(edit self, part: Budget) {
  @left += part.left
  @has_run_out |= part.has_run_out
}
