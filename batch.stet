// The edges that are waiting to be added to the rises.
//
// Adding them together keeps a caller's loop short, and lets their responses be added in the
// fastest order.

import ./edge { Edge, is_end_of_one }
import ./overflow { too_loud }
import ./rises { Rises, has_gained }
import ./timeline { Capacity }

// The most edges that are added in one batch. It's enough for a busy frame, and stays in the cache.
pub const max_batch = 2048

// The slots are all made at the start, so that adding an edge never allocates.
pub type Batch { slots: List<Edge>, pub readonly size: Size }
  where size <= slots.size and 1 <= slots.size <= max_batch

// An empty batch for a buffer of this capacity.
pub fn Batch.new(capacity: Capacity) -> Batch {
  claim result.size == 0 and result.slot_count() == min(2 * capacity, max_batch)

  Batch { slots: List.filled(min(2 * capacity, max_batch), Edge.new(0, 0)), size: 0 }
}

// The waiting edges, in the order that they came.
pub inline fn Batch.edges(self) -> [Edge] { @slots[..@size] }

data BatchIsFull {}

// This fails, and doesn't return a Bool, because the compiler takes a failure to be rare. It then
// keeps the buffer's fields in registers in a loop that adds edges.
pub inline fn Batch.check_room(self) fails BatchIsFull {
  if @size >= @slots.size { fail BatchIsFull {} }
}

pub inline fn Batch.push(edit self, edge: Edge) {
  require @size < @slots.size
  claim identical(@edges(), (old self).edges() + [edge])
  claim @slot_count() == (old self).slot_count()

  @slots[@size] = edge
  @size += 1
}

// Forgets the newest edges, which is only right if together they make no sound.
pub inline fn Batch.drop_last(edit self, count: Size) {
  require count <= @size
  claim identical(@edges(), (old self).edges()[..old @size - count])
  claim @slot_count() == (old self).slot_count()

  @size -= count
}

// Adds the waiting edges to the rises.
pub inline fn Batch.empty_into(edit self, edit rises: Rises) {
  spec edges = (old self).edges()
  proved require rises.ring.has_room_for(@edges())
  claim @size == 0 and @slot_count() == (old self).slot_count()
  claim has_gained(rises.ring, old rises.ring, edges)
  claim rises.reach == old rises.reach or is_end_of_one(edges, rises.reach)
  claim never panics except [too_loud]

  rises.add(@edges())
  @size = 0
}

pub spec fn Batch.slot_count(self) -> Int { @slots.size }
