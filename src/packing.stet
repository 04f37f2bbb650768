// Shares groups out among waves. Each wave begins with the largest group that fits, since large
// ones are the hardest to place, and then takes groups that are connected to those it has, so that
// fewer bridges are needed.

// `links` number the names that the group claims or calls.
pub data Group { size: Size, links: List<Size> }

// Returns the groups for each wave, as positions in `groups`. `rooms` is how many machines each
// wave can take. A group is left out only if no wave has room left for it.
pub fn fill(groups: [Group], rooms: [Size]) -> List<List<Size>> {
  claim result.size == rooms.size
  claim every at, wave in result { load(groups, wave) <= rooms[at] }

  var packer = Packer.new(groups), waves = List<List<Size>>()
  for room in rooms { waves.push(packer.fill_wave(groups, room)) }
  waves
}

spec fn load(groups: [Group], wave: [Size]) -> Int { wave.sum(at => groups.get(at)?.size else 0) }

type Packer {
  largest_first: List<Size>,
  parties: Map<Size, List<Size>>,  // the groups that share each link
  is_placed: List<Bool>,
}

fn Packer.new(groups: [Group]) -> Packer {
  var parties = Map<Size, List<Size>>()
  for at, group in groups {
    for link in group.links { parties.get_or_insert(link, []).push(at) }
  }

  Packer {
    largest_first: List.filled_by(groups.size, at => Size(at)).sorted_by(at => -groups[at].size),
    parties,
    is_placed: List.filled(groups.size, false),
  }
}

// A link that leads out of the wave so far, and how many of its parties have been tried.
data Lead { party_count: Size, link: Size, tried: Size }

// A name that nearly everyone calls, such as a name server's, says little about who belongs
// together, so the links with the fewest parties are followed first.
fn is_closer(first: Lead, second: Lead) -> Bool {
  (first.party_count, first.link) < (second.party_count, second.link)
}

fn Packer.fill_wave(edit self, groups: [Group], room: Size) -> List<Size> {
  claim load(groups, result) <= room

  var chosen = List<Size>(), left = room, leads = Heap<Lead>(), seen = Set<Size>()
  for largest in copy @largest_first {
    while @fits(groups, largest, left) {
      next = @neighbor(groups, edit leads, left) else largest
      chosen.push(next)
      @is_placed[next] = true
      left -= groups[next].size
      for link in groups[next].links {
        if seen.add(link) {
          leads.push(Lead { party_count: @parties[link].size, link, tried: 0 }, is_closer)
        }
      }
    }
  }

  chosen
}

fn Packer.fits(self, groups: [Group], at: Size, room: Size) -> Bool {
  not @is_placed[at] and groups[at].size <= room
}

// The closest group that fits. One that's passed over never fits this wave later.
fn Packer.neighbor(self, groups: [Group], edit leads: Heap<Lead>, room: Size) -> Size? {
  while leads.pop(is_closer) is some(lead) {
    parties = @parties[lead.link]
    for tried in lead.tried..parties.size {
      if @fits(groups, parties[tried], room) {
        leads.push(Lead { ..lead, tried }, is_closer)
        return parties[tried]
      }
    }
  }

  none
}
