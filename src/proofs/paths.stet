// Why the breadth-first search finds the shortest walks.
part of paths

// Each counted spot but the start is one step on from a spot whose count is one less.
spec fn Paths.has_real_walks(self, garden: Garden, from: Spot) -> Bool {
  @steps_to(from) == 0 and every spot: Spot {
    if spot != from and @steps_to(spot) is some(count) {
      count > 0 and any last: Spot {
        is_one_step(garden, last, spot) and @steps_to(last) == count - 1
      }
    }
  }
}

// No step from this spot is a shortcut.
spec fn Paths.is_explored(self, garden: Garden, spot: Spot) -> Bool {
  every next: Spot {
    if @steps_to(spot) is some(count) and is_one_step(garden, spot, next) {
      @is_within(next, count + 1)
    }
  }
}

spec fn Paths.has_none_over(self, limit: Int) -> Bool {
  every spot: Spot {
    if @steps_to(spot) is some(count) { count <= limit }
  }
}

spec fn Paths.uncounted(self) -> Int {
  claim 0 <= result <= grid.width * grid.height

  @steps.sum(row => row.count(count => count is none))
}

// No count is more than the number of spots that have one, so none can overflow.
spec fn Paths.has_small_counts(self) -> Bool {
  @has_none_over(grid.width * grid.height - @uncounted())
}

// The queue holds spots with their counts, nearest first.
spec fn Paths.is_in_order(self, queue: [(Spot, Int)]) -> Bool {
  (every entry in queue { @steps_to(entry.0) == entry.1 }) and every at in 0..queue.size {
    every later in at..queue.size { queue[at].1 <= queue[later].1 }
  }
}

spec fn Paths.is_queued(self, queue: [(Spot, Int)], spot: Spot) -> Bool {
  @steps_to(spot) is some(count) and queue.has((spot, count))
}

// What holds before a spot is taken from the queue.
spec fn Paths.is_between_spots(self, garden: Garden, queue: [(Spot, Int)]) -> Bool {
  @is_in_order(queue)
    and (queue.size == 0 or @has_none_over(queue[0].1 + 1))
    and every other: Spot { @is_explored(garden, other) or @is_queued(queue, other) }
}

// What holds while the four steps from `spot` are tried.
spec fn Paths.is_exploring(
  self,
  garden: Garden,
  spot: Spot,
  count: Int,
  queue: [(Spot, Int)],
) -> Bool {
  @steps_to(spot) == count
    and @is_in_order(queue)
    and @has_none_over(count + 1)
    and (every entry in queue { entry.1 >= count })
    and every other: Spot {
      other == spot or @is_explored(garden, other) or @is_queued(queue, other)
    }
}

proof fn next_in_queue(paths: Paths, garden: Garden, spot: Spot, count: Int, rest: [(Spot, Int)]) {
  spec queue = [(spot, count)] + rest

  require paths.is_between_spots(garden, queue)

  claim paths.is_exploring(garden, spot, count, rest)
}

proof fn is_shortest(paths: Paths, garden: Garden, from: Spot, to: Spot, limit: Int) {
  require paths.has_real_walks(garden, from)
  require every spot: Spot { paths.is_explored(garden, spot) }
  claim paths.is_within(to, limit) == can_walk(garden, from, to, limit)
  decreases max(limit + 1, 0)

  if limit >= 0 {
    prove every last: Spot {
      paths.is_within(last, limit - 1) == can_walk(garden, from, last, limit - 1)
    } by {
      is_shortest(paths, garden, from, last, limit - 1)
    }
  }
}
