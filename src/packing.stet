// Shares sets of groups out among waves. Each wave begins with the largest set that fits, since
// large ones are the hardest to place, and then takes sets that are connected to those it has, so
// that fewer bridges are needed.

// `links` number the names that the set claims or calls.
pub data GroupSet { size: Size, links: List<Size> }

// Returns the sets for each wave, as positions in `sets`. `rooms` is how many machines each
// wave can take. A set is left out only if no wave has room left for it.
pub fn fill(sets: [GroupSet], rooms: [Size]) -> List<List<Size>> {
  claim result.size == rooms.size
  claim every at, wave in result { load(sets, wave) <= rooms[at] }

  var packer = Packer.new(sets), waves = List<List<Size>>()
  for room in rooms { waves.push(packer.fill_wave(sets, room)) }
  waves
}

spec fn load(sets: [GroupSet], wave: [Size]) -> Int { wave.sum(at => sets.get(at)?.size else 0) }

type Packer {
  largest_first: List<Size>,
  parties: Map<Size, List<Size>>,  // the sets that share each link
  is_placed: List<Bool>,
}

fn Packer.new(sets: [GroupSet]) -> Packer {
  var parties = Map<Size, List<Size>>()
  for at, set in sets {
    for link in set.links { parties.get_or_insert(link, []).push(at) }
  }

  Packer {
    largest_first: List.filled_by(sets.size, at => Size(at)).sorted_by(at => -sets[at].size),
    parties,
    is_placed: List.filled(sets.size, false),
  }
}

// A link that leads out of the wave so far, and how many of its parties have been tried.
data Lead { party_count: Size, link: Size, tried: Size }

// A name that nearly everyone calls, such as a name server's, says little about who belongs
// together, so the links with the fewest parties are followed first.
fn is_closer(first: Lead, second: Lead) -> Bool {
  (first.party_count, first.link) < (second.party_count, second.link)
}

fn Packer.fill_wave(edit self, sets: [GroupSet], room: Size) -> List<Size> {
  claim load(sets, result) <= room

  var chosen = List<Size>(), left = room, leads = Heap<Lead>(), seen = Set<Size>()
  for largest in copy @largest_first {
    while @fits(sets, largest, left) {
      next = @neighbor(sets, edit leads, left) else largest
      chosen.push(next)
      @is_placed[next] = true
      left -= sets[next].size
      for link in sets[next].links {
        if seen.add(link) {
          leads.push(Lead { party_count: @parties[link].size, link, tried: 0 }, is_closer)
        }
      }
    }
  }

  chosen
}

fn Packer.fits(self, sets: [GroupSet], at: Size, room: Size) -> Bool {
  not @is_placed[at] and sets[at].size <= room
}

// The closest set that fits. One that's passed over never fits this wave later.
fn Packer.neighbor(self, sets: [GroupSet], edit leads: Heap<Lead>, room: Size) -> Size? {
  while leads.pop(is_closer) is some(lead) {
    parties = @parties[lead.link]
    for tried in lead.tried..parties.size {
      if @fits(sets, parties[tried], room) {
        leads.push(Lead { ..lead, tried }, is_closer)
        return parties[tried]
      }
    }
  }

  none
}
