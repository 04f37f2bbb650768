// Shares sets of groups out among waves. A set that's booked stays where it is. An empty wave
// begins with the largest set that fits, since large ones are the hardest to place, and then takes
// sets that are connected to those it has, so that fewer bridges are needed.

// Sets and waves are known by their positions.
pub data GroupSet {
  size: Size,
  links: List<Size>,     // These number the names that it claims or calls.
  booked: Size? = none,  // the wave that has all of it now
}

// Returns the sets for each wave. `rooms` is how many machines each wave can take. A set is left
// out only if no wave has room left for it.
pub fn fill(sets: [GroupSet], rooms: [Size]) -> List<List<Size>> {
  claim result.size == rooms.size
  claim every at, wave in result { load(sets, wave) <= rooms[at] }

  largest_first = List.filled_by(sets.size, at => Size(at)).sorted_by(at => -sets[at].size)
  var layout = Layout.new(sets, rooms)
  layout.keep_booked(sets, largest_first)
  layout.fill_gaps(sets, largest_first)
  layout.placed
}

spec fn load(sets: [GroupSet], wave: [Size]) -> Int { wave.sum(at => sets.get(at)?.size else 0) }

// The plan so far. A set that's placed is never moved.
type Layout {
  placed: List<List<Size>>,  // by wave
  left: List<Size>,          // the room that those leave
  is_placed: List<Bool>,
  party_counts: Map<Size, Int>,  // how many sets share each link
}

fn Layout.new(sets: [GroupSet], rooms: [Size]) -> Layout {
  var party_counts = Map<Size, Int>()
  for set in sets {
    for link in set.links { party_counts.increment(link) }
  }

  Layout {
    placed: List.filled(rooms.size, List<Size>()),
    left: copy rooms,
    is_placed: List.filled(sets.size, false),
    party_counts,
  }
}

fn Layout.place(edit self, sets: [GroupSet], at: Size, wave: Size) {
  require not @is_placed[at] and sets[at].size <= @left[wave]

  @placed[wave].push(at)
  @left[wave] -= sets[at].size
  @is_placed[at] = true
}

fn Layout.keep_booked(edit self, sets: [GroupSet], largest_first: [Size]) {
  for at in largest_first {
    if sets[at].booked is some(wave) and sets[at].size <= @left[wave] { @place(sets, at, wave) }
  }
}

fn Layout.fill_gaps(edit self, sets: [GroupSet], largest_first: [Size]) {
  waiting = largest_first.filter(at => not @is_placed[at])
  var parties = Map<Size, List<Size>>()
  for at in waiting.sorted() {
    for link in sets[at].links { parties.get_or_insert(link, []).push(at) }
  }

  for wave in 0..@left.size { @fill_wave(sets, waiting, parties, wave) }
}

// `parties` has the waiting sets that share each link.
fn Layout.fill_wave(
  edit self,
  sets: [GroupSet],
  waiting: [Size],
  parties: Map<Size, List<Size>>,
  wave: Size,
) {
  var room = @left[wave], leads = Leads {}
  if not waiting.any(at => @fits(sets, at, room)) { return }
  for at in @placed[wave] { leads.add(sets[at].links, parties, @party_counts) }
  for largest in waiting {
    while @fits(sets, largest, room) {
      next = leads.closest(parties, at => @fits(sets, at, room)) else largest
      @place(sets, next, wave)
      room -= sets[next].size
      leads.add(sets[next].links, parties, @party_counts)
    }
  }
}

fn Layout.fits(self, sets: [GroupSet], at: Size, room: Size) -> Bool {
  not @is_placed[at] and sets[at].size <= room
}

// A link that leads out of the wave so far, and how many of its parties have been tried.
data Lead { party_count: Int, link: Size, tried: Size }

// A name that nearly everyone calls, such as a name server's, says little about who belongs
// together, so the links with the fewest parties are followed first.
fn is_closer(first: Lead, second: Lead) -> Bool {
  (first.party_count, first.link) < (second.party_count, second.link)
}

type Leads { heap: Heap<Lead> = Heap(), seen: Set<Size> = Set() }

fn Leads.add(edit self, links: [Size], parties: Map<Size, List<Size>>, counts: Map<Size, Int>) {
  for link in links {
    if parties.has(link) and @seen.add(link) {
      @heap.push(Lead { party_count: counts[link], link, tried: 0 }, is_closer)
    }
  }
}

// The closest set that fits. One that's passed over never fits this wave later.
fn Leads.closest(edit self, parties: Map<Size, List<Size>>, fits: fn(Size) -> Bool) -> Size? {
  while @heap.pop(is_closer) is some(lead) {
    sharers = parties[lead.link]
    for tried in lead.tried..sharers.size {
      if fits(sharers[tried]) {
        @heap.push(Lead { ..lead, tried }, is_closer)
        return sharers[tried]
      }
    }
  }

  none
}
