// Limits the work that's spent on a repeat. It's counted in steps, so the clock has no say.

// The work ran out, and so nothing is known of the designs that weren't tried.
pub data GaveUp {}

pub type Budget { pub readonly left: Int }

pub fn Budget.new(steps: Size) -> Budget { Budget { left: steps } }

// The last piece of work may overdraw it, so the largest panel still gets one try.
pub fn Budget.spend(edit self, steps: Size) {
  if @left <= 0 { fail GaveUp {} }
  @left -= steps
}

// Sets some of the steps aside.
pub fn Budget.split_off(edit self, steps: Size) -> Budget {
  @left -= steps
  Budget(steps)
}

// Takes back what's left of the steps that were set aside.
pub fn Budget.take_back(edit self, part: Budget) { @left += part.left }
