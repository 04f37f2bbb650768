// Shares sets of groups out among waves. Those with the fewest choices are placed first, and may
// take the room of those with more. Otherwise a set that's booked stays where it is.
//
// An empty wave begins with the largest set that fits, since large ones are the hardest to place,
// and then takes sets that are connected to those it has, so that fewer bridges are needed.

// Sets and waves are known by their positions.
pub data GroupSet {
  size: Size,
  links: List<Size>,      // These number the names that it claims or calls.
  is_choice: List<Bool>,  // by wave
  booked: Size? = none,   // the choice that has all of it now
}

pub fn GroupSet.choice_count(self) -> Int { @is_choice.count(it => it) }

// Returns the sets for each wave. `rooms` is how many machines each wave can take. A set is left
// out only if none of its choices would hold it even without the sets that have more.
pub fn fill(sets: [GroupSet], rooms: [Size]) -> List<List<Size>> {
  claim result.size == rooms.size
  claim every at, wave in result { load(sets, wave) <= rooms[at] }

  counts = sets.map(set => set.choice_count())
  order = List.filled_by(sets.size, at => Size(at)).sorted_by(at => (counts[at], -sets[at].size))
  var layout = Layout.new(sets, rooms, order)
  for count in 1..=rooms.size {
    peers = order.filter(at => counts[at] == count)
    if peers.is_empty() { continue }
    layout.keep_booked(sets, peers)
    layout.fill_gaps(sets, peers)
    for at in peers { layout.squeeze_in(sets, at) }
  }

  layout.placed
}

spec fn load(sets: [GroupSet], wave: [Size]) -> Int { wave.sum(at => sets.get(at)?.size else 0) }

// The plan so far. A set that's placed is never moved. One that's booked only holds its room until
// its turn comes, and is then placed there if it still fits. So none is displaced unless it has
// to be.
type Layout {
  placed: List<List<Size>>,    // by wave
  left: List<Size>,            // the room that those leave
  holders: List<Deque<Size>>,  // the sets that are booked there, in the order of their turns
  is_placed: List<Bool>,
  party_counts: Map<Size, Int>,  // how many sets share each link
}

fn Layout.new(sets: [GroupSet], rooms: [Size], order: [Size]) -> Layout {
  var holders = List.filled_by(rooms.size, _ => Deque<Size>()), party_counts = Map<Size, Int>()
  for at in order {
    if sets[at].booked is some(wave) { holders[wave].push_back(at) }
    for link in sets[at].links { party_counts.increment(link) }
  }

  Layout {
    placed: List.filled(rooms.size, List<Size>()),
    left: copy rooms,
    holders,
    is_placed: List.filled(sets.size, false),
    party_counts,
  }
}

fn Layout.fits(self, sets: [GroupSet], at: Size, wave: Size, room: Int) -> Bool {
  not @is_placed[at] and sets[at].size <= room and sets[at].is_choice[wave]
}

fn Layout.place(edit self, sets: [GroupSet], at: Size, wave: Size) {
  require @fits(sets, at, wave, @left[wave])

  @placed[wave].push(at)
  @left[wave] -= sets[at].size
  @is_placed[at] = true
}

// The holders that would stay if the wave had this much room for them, and how many machines they
// have.
fn Layout.stayers(self, sets: [GroupSet], wave: Size, room: Int) -> (List<Size>, Int) {
  var staying = List<Size>(), total = 0
  for at in @holders[wave] {
    if total + sets[at].size > room { continue }
    staying.push(at)
    total += sets[at].size
  }

  (staying, total)
}

// `peers` are the sets whose turn it is. They have equally many choices, and the largest is first.
fn Layout.keep_booked(edit self, sets: [GroupSet], peers: [Size]) {
  for at in peers {
    wave = sets[at].booked else continue
    _ = @holders[wave].pop_front()
    if @fits(sets, at, wave, @left[wave]) { @place(sets, at, wave) }
  }
}

// A set that found no gap goes where it displaces the fewest machines, if any wave can take it.
fn Layout.squeeze_in(edit self, sets: [GroupSet], at: Size) {
  if @is_placed[at] { return }
  var possible = List<Size>()
  for wave, room in @left {
    if @fits(sets, at, wave, room) { possible.push(wave) }
  }

  best = possible.min_by(wave => {
    @stayers(sets, wave, @left[wave]).1 - @stayers(sets, wave, @left[wave] - sets[at].size).1
  })

  if best is some(wave) { @place(sets, at, wave) }
}

// Places sets in the room that nobody holds.
fn Layout.fill_gaps(edit self, sets: [GroupSet], peers: [Size]) {
  waiting = peers.filter(at => not @is_placed[at])
  var parties = Map<Size, List<Size>>()
  for at in waiting.sorted() {
    for link in sets[at].links { parties.get_or_insert(link, []).push(at) }
  }

  for wave in 0..@left.size { @fill_wave(sets, waiting, parties, wave) }
}

// `parties` has the waiting sets that share each link.
fn Layout.fill_wave(
  edit self,
  sets: [GroupSet],
  waiting: [Size],
  parties: Map<Size, List<Size>>,
  wave: Size,
) {
  (staying, held) = @stayers(sets, wave, @left[wave])
  var room = @left[wave] - held, leads = Leads {}
  if not waiting.any(at => @fits(sets, at, wave, room)) { return }
  for at in @placed[wave] + staying { leads.add(sets[at].links, parties, @party_counts) }
  for largest in waiting {
    while @fits(sets, largest, wave, room) {
      next = leads.closest(parties, at => @fits(sets, at, wave, room)) else largest
      @place(sets, next, wave)
      room -= sets[next].size
      leads.add(sets[next].links, parties, @party_counts)
    }
  }
}

// A link that leads out of the wave so far, and how many of its parties have been tried.
data Lead { party_count: Int, link: Size, tried: Size }

// A name that nearly everyone calls, such as a name server's, says little about who belongs
// together, so the links with the fewest parties are followed first.
fn is_closer(first: Lead, second: Lead) -> Bool {
  (first.party_count, first.link) < (second.party_count, second.link)
}

type Leads { heap: Heap<Lead> = Heap(), seen: Set<Size> = Set() }

fn Leads.add(edit self, links: [Size], parties: Map<Size, List<Size>>, counts: Map<Size, Int>) {
  for link in links {
    if parties.has(link) and @seen.add(link) {
      @heap.push(Lead { party_count: counts[link], link, tried: 0 }, is_closer)
    }
  }
}

// The closest set that fits. One that's passed over never fits this wave later.
fn Leads.closest(edit self, parties: Map<Size, List<Size>>, fits: fn(Size) -> Bool) -> Size? {
  while @heap.pop(is_closer) is some(lead) {
    sharers = parties[lead.link]
    for tried in lead.tried..sharers.size {
      if fits(sharers[tried]) {
        @heap.push(Lead { ..lead, tried }, is_closer)
        return sharers[tried]
      }
    }
  }

  none
}
