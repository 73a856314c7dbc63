// Laws about several calls. This file is only here for its proofs, and can't be imported.
//
// Between them, the first two turn any one way of cutting time into stretches into any other.

import ./buffer { Buffer }
import ./rises { Delta }

// Two short stretches leave the buffer exactly as one long one does.
pub fn stretches_join(start: Buffer, first: Size, second: Size) -> ProofOnly<Bool> {
  require first + second <= start.room()
  claim succeeds and result

  var apart = copy start, together = copy start
  apart.advance(first)
  apart.advance(second)
  together.advance(first + second)
  proof_only(identical(apart, together))
}

// It makes no difference whether an edge is added before a stretch ends or after.
pub fn edge_crosses_stretch(
  start: Buffer,
  stretch: Size,
  clocks: Size,
  delta: Delta,
) -> ProofOnly<Bool> {
  require stretch + clocks <= start.room()
  claim succeeds and result

  var before = copy start, after = copy start
  before.add_edge(stretch + clocks, delta)
  before.advance(stretch)
  after.advance(stretch)
  after.add_edge(clocks, delta)
  proof_only(identical(before, after))
}
