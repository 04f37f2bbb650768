import server/scenarios
import ./names { Company, Name }
import ./scene { add_machine, ann, enroll, with_server }
import ./state { Connection }

test "only a connection that can't be bridged makes a group" with scenarios {
  with_server(() => {
    _ = add_machine("a.web", "app")
    _ = add_machine("a.app", "DB! tape")
    _ = add_machine("a.db1", "b/san!", names: "db")
    _ = add_machine("a.db2", names: "db")
    _ = add_machine("b.db")
    _ = add_machine("b.san")
    _ = enroll("b.silent")

    listed = ann().get("/groups")
    expect listed.int_at("groups.size") == 3
    expect listed.json_at("groups.0.machines") == `["a.app","a.db1","a.db2","b.san"]`
    expect listed.json_at("groups.0.unknown_hosts") == `[{"company":"a","name":"tape"}]`
    expect listed.json_at("groups.1.machines") == `["a.web"]`
    expect listed.json_at("groups.2.machines") == `["b.db"]`
  })
}

type Word = p | q | r | s | t | u
type Few<T> = List<T> where it.size <= 2
data Drawn { company: Company, names: Few<Word>, calls: Few<(Company, Word, Bool)> }
type Estate = List<Drawn> where it.size <= 10

fn host_of(company: Company, word: Word) -> Host {
  Host { company, name: Name.read(word.name) else panic("a letter is a name") }
}

fn Drawn.as_report(self) -> Report {
  Report {
    company: @company,
    hosts: @names.map(word => host_of(@company, word)),
    connections: @calls.map(((company, word, bridgeable)) => {
      Connection { to: host_of(company, word), port: 1, bridgeable }
    }),
  }
}

fn Drawn.is_tied_to(self, other: Drawn) -> Bool {
  other.names.any(word => @calls.has((other.company, word, false)))
}

test "two machines share a group just when a chain of ties joins them" (estate: Estate) {
  groups = find(estate.map(drawn => drawn.as_report()))
  expect groups.flat_map(group => group).sorted() == List.filled_by(estate.size, at => at)
  for group in groups {
    var reached: List<Size> = [group[0]]
    for _ in estate {
      for at, drawn in estate {
        if reached.any(i => drawn.is_tied_to(estate[i]) or estate[i].is_tied_to(drawn)) {
          reached.push_unique(at)
        }
      }
    }

    expect reached.sorted() == group
  }
}
