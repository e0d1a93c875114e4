// Limits the terms that one line's expansion may make and hold, and so its time and memory.
import ./refusal { Refusal }

// README.md gives these two limits, and says how terms are counted.
pub const most_made = 100_000_000
pub const most_held = 3_000_000

// What's left of each limit.
pub data Budget { to_make: Int = most_made, to_hold: Int = most_held }

// Call this before making the terms. Like ones count separately.
pub inline fn Budget.make(edit self, terms: Int) {
  if terms > @to_make { fail Refusal.too_many_terms }
  @to_make -= terms
}

pub inline fn Budget.check_room(self, terms: Int) {
  if terms > @to_hold { fail Refusal.too_many_terms }
}

// An operation's result is held until the operation that uses it begins.
pub inline fn Budget.hold(edit self, terms: Int) {
  @check_room(terms)
  @to_hold -= terms
}

pub inline fn Budget.release(edit self, terms: Int) { @to_hold += terms }
