fn alone(sizes: [Size]) -> List<GroupSet> { sizes.map(size => GroupSet { size, links: [] }) }

test "large groups go first, and small ones fill the gaps" {
  expect fill(alone([1, 1, 3, 3]), [4, 4]) == [[2, 0], [3, 1]]
  expect fill(alone([5, 1]), [2, 5]) == [[1], [0]]
  expect fill(alone([5]), [4, 0]) == [[], []]
  expect fill(alone([1]), []).is_empty()
}

test "groups that talk to each other share a wave, even if all of them call one name" {
  sets = [1, 2, 3, 3, 1, 2].map(link => GroupSet { size: 1, links: [0, Size(link)] })
  expect fill(sets, [2, 2, 2]) == [[0, 4], [1, 5], [2, 3]]
}

test "a booked set stays, and draws the sets that it talks to" {
  sets = [
    GroupSet { size: 1, links: [0] },
    GroupSet { size: 1, links: [0, 1] },
    GroupSet { size: 1, links: [0, 1], booked: 0 },
    GroupSet { size: 1, links: [0], booked: 2 },
  ]

  expect fill(sets, [2, 2, 2]) == [[2, 1], [0], [3]]
}

type Small = Int where 0 <= it <= 6

test "no wave is overfilled, and no group is placed twice or left out needlessly" (
  drawn: List<(Small, List<Small>)>,
  rooms: List<Small>,
) {
  sets = drawn.map(((size, links)) => GroupSet { size: size + 1, links: links.map(it => Size(it)) })
  waves = fill(sets, rooms.map(it => Size(it)))
  placed = waves.flat_map(wave => wave)
  expect waves.size == rooms.size and Set.of(placed).size == placed.size
  for at, wave in waves {
    left = rooms[at] - wave.sum(set => sets[set].size)
    expect left >= 0
    for position, set in sets { expect placed.has(position) or set.size > left }
  }
}
