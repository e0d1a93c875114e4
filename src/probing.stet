// What the open-addressed tables, and their proofs, share.
import ./monomial { Monomial }

// Whether a search that starts at `home` passes over `slot` before it gets to `at`. It goes on from
// the last slot to the first.
pub inline fn passes(home: Int, slot: Int, at: Int) -> Bool {
  if home <= at { home <= slot < at } else { home <= slot or slot < at }
}

pub spec fn home_of(key: Monomial, size: Int) -> Int {
  opaque

  claim if size > 0 { 0 <= result < size }

  Int(monomial.hash(key)) * size / (1 << 64)
}

// Returns the slot where the search for a monomial starts.
pub inline fn home(key: Monomial, size: Size) -> Int {
  claim result == home_of(key, size)

  Int(monomial.hash(key).mul_high(u64(size)))
}
