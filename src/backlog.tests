import tasks

type Amount = Int where 0 <= it <= 3 * block_size
type Step = append(Amount) | drop(Amount) | look(skip: Amount, size: Amount)

test "a backlog agrees with a plain list, and frees what it drops" (steps: List<Step>) {
  var backlog = Backlog(), all = List<u8>(), start = 0
  for step in steps {
    match step {
      :append(size) => {
        bytes = List.filled_by(size, i => u8((all.size + i) % 251))
        backlog.append(bytes)
        all.extend(bytes)
      }
      :drop(size) => {
        start = min(start + size, all.size)
        backlog.drop_before(start)
      }
      :look(skip, size) => {
        from = min(start + skip, all.size)
        to = min(from + size, all.size)
        expect backlog.slice(from, to) == all[from..to]
      }
    }

    expect backlog.start == start and backlog.end == all.size
    expect backlog.blocks.size * block_size < all.size - start + 2 * block_size
  }

  expect backlog.slice(start, all.size) == all[start..]
}

test "a backlog that's down to its last byte has given back the room for a burst" {
  (count, burst) = (40, 8 << 20)
  tasks.isolated(limits: tasks.Limits { memory: burst + (1 << 20) }, () => {
    bytes = List.filled(64 << 10, u8(7))
    var backlogs = List.filled(count, Backlog())
    for edit backlog in backlogs {
      while backlog.end < burst { backlog.append(bytes) }
      backlog.drop_before(burst - 1)
      expect backlog.slice(burst - 1, burst) == [7]
    }
  })
}
