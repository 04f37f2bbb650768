// Shares sets of groups out among waves. Those with the fewest choices are placed first, and may
// take the room of those with more. Otherwise a set that's booked stays where it is.
//
// An empty wave begins with the largest set that fits, since large ones are the hardest to place,
// and then takes sets that are connected to those it has, so that fewer bridges are needed.

// Sets and waves are known by their positions.
pub data GroupSet {
  size: Size,
  links: List<Size>,      // These number the names that it claims or calls.
  is_choice: List<Bool>,  // by wave
  booked: Size? = none,   // the choice that has all of it now
}

pub fn GroupSet.choice_count(self) -> Int { @is_choice.count(it => it) }

// Returns the sets for each wave. `rooms` is how many machines each wave can take.
pub fn fill(sets: [GroupSet], rooms: [Size]) -> List<List<Size>> {
  require sets.all(set => set.is_choice.size == rooms.size)

  claim result.size == rooms.size
  claim every at, wave in result { load(sets, wave) <= rooms[at] }
  claim are_in_choices(sets, result)
  claim are_in_one_wave(result)

  // A set is left out only if none of its choices would hold it even without the sets that have
  // more.
  claim every at in 0..sets.size {
    result.any(wave => wave.has(at)) or is_crowded_out(sets, rooms, result, at)
  }

  counts = sets.map(set => set.choice_count())
  order = List.filled_by(sets.size, at => Size(at)).sorted_by(at => (counts[at], -sets[at].size))
  var layout = Layout.new(sets, rooms, order)
  for count in 1..rooms.size + 1 {
    invariant identical(layout.sets, sets) and layout.rooms == rooms
    invariant every at in 0..sets.size {
      if choices(sets, at) < count { layout.is_settled(at) } else { not layout.is_placed[at] }
    }

    layout.take_turns(order.filter(at => counts[at] == count), count)
  }

  layout.placed
}

spec fn load(sets: [GroupSet], wave: [Size]) -> Int { wave.sum(at => sets.get(at)?.size else 0) }

spec fn may_go(sets: [GroupSet], at: Int, wave: Int) -> Bool {
  sets.get(at) is some(set) and set.is_choice.get(wave) == true
}

spec fn are_in_choices(sets: [GroupSet], waves: [List<Size>]) -> Bool {
  every wave, placed in waves {
    every at in placed { may_go(sets, at, wave) }
  }
}

spec fn are_in_one_wave(waves: [List<Size>]) -> Bool {
  every one in 0..waves.size, other in 0..waves.size {
    every at in waves[one] { one == other or not waves[other].has(at) }
  }
}

spec fn choices(sets: [GroupSet], at: Int) -> Int { sets.get(at)?.is_choice.count(it => it) else 0 }

// A wave's load without the sets that have more than this many choices.
spec fn load_up_to(sets: [GroupSet], wave: [Size], count: Int) -> Int {
  wave.sum(at => if choices(sets, at) <= count { sets.get(at)?.size else 0 } else { 0 })
}

spec fn is_crowded_out(sets: [GroupSet], rooms: [Size], waves: [List<Size>], at: Int) -> Bool {
  every wave, placed in waves {
    if may_go(sets, at, wave) {
      load_up_to(sets, placed, choices(sets, at)) + sets[at].size > (rooms.get(wave) else 0)
    }
  }
}

// The plan so far. A set that's placed is never moved. One that's booked only holds its room until
// its turn comes, and is then placed there if it still fits. So none is displaced unless it has
// to be.
type Layout {
  sets: List<GroupSet>,
  rooms: List<Size>,
  placed: List<List<Size>>,    // by wave
  left: List<Size>,            // the room that those leave
  holders: List<Deque<Size>>,  // the sets that are booked there, in the order of their turns
  is_placed: List<Bool>,
  party_counts: Map<Size, Int>,  // how many sets share each link
}
  claim @placed.size == @rooms.size and @left.size == @rooms.size and @is_placed.size == @sets.size
  claim every wave, placed in @placed { load(@sets, placed) + @left[wave] == @rooms[wave] }
  claim every at in 0..@sets.size {
    @is_placed[at] == any placed in @placed { placed.has(at) }
  }
  claim are_in_choices(@sets, @placed)
  claim are_in_one_wave(@placed)

fn Layout.new(sets: [GroupSet], rooms: [Size], order: [Size]) -> Layout {
  var holders = List.filled_by(rooms.size, _ => Deque<Size>()), party_counts = Map<Size, Int>()
  for at in order {
    if sets[at].booked is some(wave) { holders[wave].push_back(at) }
    for link in sets[at].links { party_counts.increment(link) }
  }

  Layout {
    sets: copy sets,
    rooms: copy rooms,
    placed: List.filled(rooms.size, List<Size>()),
    left: copy rooms,
    holders,
    is_placed: List.filled(sets.size, false),
    party_counts,
  }
}

fn Layout.fits(self, at: Size, wave: Size, room: Int) -> Bool {
  not @is_placed[at] and @sets[at].size <= room and @sets[at].is_choice[wave]
}

fn Layout.place(edit self, at: Size, wave: Size) {
  require @fits(at, wave, @left[wave])

  claim @follows(old self, [at]) and @is_placed[at]

  @placed[wave].push(at)
  @left[wave] -= @sets[at].size
  @is_placed[at] = true
}

// The holders that would stay if the wave had this much room for them, and how many machines they
// have.
fn Layout.stayers(self, wave: Size, room: Int) -> (List<Size>, Int) {
  var staying = List<Size>(), total = 0
  for at in @holders[wave] {
    if total + @sets[at].size > room { continue }
    staying.push(at)
    total += @sets[at].size
  }

  (staying, total)
}

// The set is placed, or may rightly be left out.
spec fn Layout.is_settled(self, at: Int) -> Bool {
  @is_placed.get(at) == true or is_crowded_out(@sets, @rooms, @placed, at)
}

// Only sets from `peers` have been placed since, and whatever was settled still is.
spec fn Layout.follows(self, before: Layout, peers: [Size]) -> Bool {
  identical(@sets, before.sets)
    and @rooms == before.rooms
    and (every at in 0..@sets.size {
      @is_placed.get(at) == before.is_placed.get(at) or peers.has(at)
    })
    and every at in 0..@sets.size {
      if before.is_settled(at) { @is_settled(at) }
    }
}

// `peers` are the sets that have `count` choices, with the largest first.
fn Layout.take_turns(edit self, peers: [Size], count: Int) {
  proved require every at in peers { at < @sets.size and choices(@sets, at) == count }
  proved require every at in 0..@sets.size {
    if @is_placed[at] { choices(@sets, at) <= count }
  }

  claim @follows(old self, peers)
  claim every at in peers { @is_settled(at) }

  if peers.is_empty() { return }
  @keep_booked(peers)
  @fill_gaps(peers)
  for at in peers {
    invariant @follows(old self, peers)

    @squeeze_in(at)
  }
}

fn Layout.keep_booked(edit self, peers: [Size]) {
  claim @follows(old self, peers)

  for at in peers {
    wave = @sets[at].booked else continue
    _ = @holders[wave].pop_front()
    if @fits(at, wave, @left[wave]) { @place(at, wave) }
  }
}

// A set that found no gap goes where it displaces the fewest machines, if any wave can take it.
fn Layout.squeeze_in(edit self, at: Size) {
  proved require every it in 0..@sets.size {
    if @is_placed[it] { choices(@sets, it) <= choices(@sets, at) }
  }

  claim @follows(old self, [at]) and @is_settled(at)

  if @is_placed[at] { return }
  var possible = List<Size>()
  for wave, room in @left {
    if @fits(at, wave, room) { possible.push(wave) }
  }

  best = possible.min_by(wave => {
    @stayers(wave, @left[wave]).1 - @stayers(wave, @left[wave] - @sets[at].size).1
  })

  if best is some(wave) { @place(at, wave) }
}

// Places sets in the room that nobody holds.
fn Layout.fill_gaps(edit self, peers: [Size]) {
  claim @follows(old self, peers)

  waiting = peers.filter(at => not @is_placed[at])
  var parties = Map<Size, List<Size>>()
  for at in waiting.sorted() {
    for link in @sets[at].links { parties.get_or_insert(link, []).push(at) }
  }

  for wave in 0..@left.size { @fill_wave(waiting, parties, wave) }
}

// `parties` has the waiting sets that share each link.
fn Layout.fill_wave(edit self, waiting: [Size], parties: Map<Size, List<Size>>, wave: Size) {
  proved require every _, sharers in parties {
    every at in sharers { waiting.has(at) }
  }

  claim @follows(old self, waiting)

  (staying, held) = @stayers(wave, @left[wave])
  var room = @left[wave] - held, leads = Leads {}
  if not waiting.any(at => @fits(at, wave, room)) { return }
  for at in @placed[wave] + staying { leads.add(@sets[at].links, parties, @party_counts) }
  for largest in waiting {
    invariant @follows(old self, waiting)

    while @fits(largest, wave, room) {
      next = leads.closest(parties, at => @fits(at, wave, room)) else largest
      @place(next, wave)
      room -= @sets[next].size
      leads.add(@sets[next].links, parties, @party_counts)
    }
  }
}

// A link that leads out of the wave so far, and how many of its parties have been tried.
data Lead { party_count: Int, link: Size, tried: Size }

// A name that nearly everyone calls, such as a name server's, says little about who belongs
// together, so the links with the fewest parties are followed first.
fn is_closer(first: Lead, second: Lead) -> Bool {
  (first.party_count, first.link) < (second.party_count, second.link)
}

type Leads { heap: Heap<Lead> = Heap(), seen: Set<Size> = Set() }

fn Leads.add(edit self, links: [Size], parties: Map<Size, List<Size>>, counts: Map<Size, Int>) {
  for link in links {
    if parties.has(link) and @seen.add(link) {
      @heap.push(Lead { party_count: counts[link], link, tried: 0 }, is_closer)
    }
  }
}

// The closest set that fits. One that's passed over never fits this wave later.
fn Leads.closest(edit self, parties: Map<Size, List<Size>>, fits: fn(Size) -> Bool) -> Size? {
  claim if result is some(at) {
    any _, sharers in parties { sharers.has(at) }
  }

  while @heap.pop(is_closer) is some(lead) {
    sharers = parties[lead.link]
    for tried in lead.tried..sharers.size {
      if fits(sharers[tried]) {
        @heap.push(Lead { ..lead, tried }, is_closer)
        return sharers[tried]
      }
    }
  }

  none
}
