// `waves` has a character for each: "y" for a choice, "-" for none, and "B" for where it's booked.
fn set_of(size: Size, waves: Str, links: List<Size> = []) -> GroupSet {
  GroupSet { size, links, is_choice: waves.bytes.map(it => it != '-'), booked: waves.find('B') }
}

fn fill_alone(sizes: [Size], rooms: [Size]) -> List<List<Size>> {
  fill(sizes.map(size => set_of(size, "y".repeat(rooms.size))), rooms)
}

test "large groups go first, and small ones fill the gaps" {
  expect fill_alone([1, 1, 3, 3], [4, 4]) == [[2, 0], [3, 1]]
  expect fill_alone([5, 1], [2, 5]) == [[1], [0]]
  expect fill_alone([5], [4, 0]) == [[], []]
  expect fill_alone([1], []).is_empty()
}

test "groups that talk to each other share a wave, even if all of them call one name" {
  sets = [1, 2, 3, 3, 1, 2].map(link => set_of(1, "yyy", [0, Size(link)]))
  expect fill(sets, [2, 2, 2]) == [[0, 4], [1, 5], [2, 3]]
}

test "a booked set stays, and draws the sets that it talks to" {
  sets = [
    set_of(1, "yyy", [0]),
    set_of(1, "yyy", [0, 1]),
    set_of(1, "Byy", [0, 1]),
    set_of(1, "yyB", [0]),
  ]

  expect fill(sets, [2, 2, 2]) == [[2, 1], [0], [3]]
  expect fill([set_of(1, "yy-"), set_of(1, "yy-", [0]), set_of(1, "Byy", [0])], [2, 2, 2])
    == [[1, 2], [0], []]
}

test "a set with fewer choices comes first, but takes free room before another's" {
  expect fill([set_of(2, "yy"), set_of(1, "y-")], [2, 2]) == [[1], [0]]
  expect fill([set_of(1, "Byy"), set_of(1, "yy-")], [1, 1, 1]) == [[0], [1], []]
  expect fill([set_of(1, "B-"), set_of(1, "y-")], [1, 1]) == [[0], []]

  // The large set still holds its room after the small one beside it has had its turn.
  expect fill([set_of(2, "Byy"), set_of(1, "By-"), set_of(1, "yy-")], [3, 1, 3])
    == [[1, 0], [2], []]
}

test "a displaced set is placed again, and may displace another" {
  sets = [set_of(1, "By-"), set_of(1, "yBy"), set_of(1, "y--")]
  expect fill(sets, [1, 1, 1]) == [[2], [0], [1]]
  expect fill(sets, [1, 1, 0]) == [[2], [0], []]
}

test "no more is displaced than has to be" {
  expect fill([set_of(1, "By"), set_of(3, "By"), set_of(1, "y-")], [4, 4]) == [[2, 1], [0]]
  expect fill([set_of(1, "By"), set_of(3, "By"), set_of(2, "y-")], [4, 4]) == [[2, 0], [1]]

  // The second newcomer displaces a large set, which leaves room for the small one after all.
  sets = [set_of(1, "Byy"), set_of(4, "Byy"), set_of(1, "y--"), set_of(2, "yy-")]
  expect fill(sets, [5, 0, 5]) == [[2, 3, 0], [], [1]]

  // One machine moves, though an earlier wave could have been cleared of two.
  expect fill([set_of(2, "Byy"), set_of(1, "yBy"), set_of(1, "yy-")], [2, 1, 2]) == [[0], [2], [1]]
}

type Small = Int where 0 <= it <= 6

test "no wave is overfilled, and no group is placed twice or left out needlessly" (
  drawn: List<(Small, List<Small>)>,
  rooms: List<Small>,
) {
  sets = drawn.map(((size, links)) => {
    set_of(size + 1, "y".repeat(rooms.size), links.map(it => Size(it)))
  })

  waves = fill(sets, rooms.map(it => Size(it)))
  placed = waves.flat_map(wave => wave)
  expect waves.size == rooms.size and Set.of(placed).size == placed.size
  for at, wave in waves {
    left = rooms[at] - wave.sum(set => sets[set].size)
    expect left >= 0
    for position, set in sets { expect placed.has(position) or set.size > left }
  }
}
