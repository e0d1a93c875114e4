// What the proofs of the three open-addressed tables share.

// Whether a search that starts at `home` passes over `slot` before it gets to `at`. It goes on from
// the last slot to the first.
pub spec fn passes(home: Int, slot: Int, at: Int) -> Bool {
  if home <= at { home <= slot < at } else { home <= slot or slot < at }
}
