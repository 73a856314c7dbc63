// Why the count of far moves stays right, though only a few samples are counted again.

part of rises

// Edges only change the count between their start and their end.
proof fn far_moves_change(
  after: Ring,
  before: Ring,
  edges: [Edge],
  start: Int,
  end: Int,
  reach: Int,
) {
  require after.size() == before.size(), 0 <= end <= before.size(), before.is_over_by(reach)
  require start >= horizon,
    start == horizon or every edge in edges { start <= edge.place() / phases }
  require are_over_by(edges, end)
  require every samples: Size {
    after.height_after(samples) == before.height_after(samples) + steps(edges, samples)
  }

  claim far_moves_in(after) - after.moves(start, end)
    == far_moves_in(before) - before.moves(start, min(end, reach))
  claim before.moves(start, min(end, reach)) <= far_moves_in(before)

  last = max(end, horizon)
  first = min(start, last)
  size = max(before.size(), horizon)
  if first > horizon {
    prove every samples in horizon..first + 1 { steps(edges, samples) == 0 } by {
      steps_wait(edges, samples)
    }
  }

  // Before the edges the sound is as it was.
  same_moves(after, before, horizon, first, 0, 0)

  // After them it's only raised.
  same_moves(after, before, last, size, 0, edges.sum(edge => edge.delta()) * unit)
  moves_join(after, horizon, first, last)
  moves_join(after, horizon, last, size)
  moves_join(before, horizon, first, last)
  moves_join(before, horizon, last, size)
  moves_end(before, reach, start, end)
}

// Reading brings some far samples near. With no samples read, this is about a change of capacity.
proof fn far_moves_follow(after: Ring, before: Ring, count: Int, reach: Int) {
  require before.is_over_by(reach), 0 <= count <= before.size()
  require reach <= before.size(), reach <= count + after.size()
  require every samples: Size {
    after.height_after(samples) == before.height_after(count + samples)
  }

  claim far_moves_in(after)
    == far_moves_in(before) - before.moves(horizon, min(horizon + count, reach))

  same_moves(after, before, horizon, after.size(), count, 0)

  // The two rings end at different samples, but nothing moves there.
  moves_end(before, reach, horizon + count, count + after.size())
}

proof fn stays_still(ring: Ring, reach: Int) {
  require ring.is_over_by(reach), 0 <= reach <= ring.size()
  claim (far_moves_in(ring) == 0 and ring.moves(0, min(reach, horizon)) == 0)
    == every samples: Size { ring.height_after(samples) == ring.height }

  // The far moves all come before the reach.
  moves_end(ring, reach, horizon, ring.size())
  stillness(ring, 0, reach)
}
