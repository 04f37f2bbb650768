// The stored data, and the rules that every change to it has to follow.
import error
import server/saved_state { Tx }
import server/store
import ./access
import ./names { Company }

pub data Machine {
  company: Company,
  key_hash: Text,  // of its agent's key
}

pub data MachineIndexes { key: store.Index<Text>, company: store.Index<Text> }

MachineIndexes is store.Indexes<Text, Machine> {
  fn add_keys(edit self, _id: Text, machine: Machine) {
    @key.add_unique(machine.key_hash)
    @company.add(machine.company.name)
  }
}

pub type State {
  pub machines: store.Table<Text, Machine, store.InMemory, MachineIndexes> = store.Table(),
}

pub State is store.Tables

pub const database = saved_state.Database<State>.new()

pub State is saved_state.Stored {
  fn rules(before: State, after: State, edit tx: Tx) {
    State { machines } = after
    by = access.company_of_admin(tx.user_id)

    only_own_machines = machines.all_changes(before.machines, (_, was, now) => {
      was?.key_hash == now?.key_hash and was?.company == now?.company
        or (was?.company else by) == by and (now?.company else by) == by
    })

    tx.guard_rule("only its company enrolls, rekeys or retires a machine", only_own_machines)
  }

  // An agent's key may be replaced while one of its requests is waiting to save.
  fn check_caller(self, user: saved_state.AppUser, _now: Moment) {
    hash = user.key_hash else return
    if @machines.find(it => it.key, hash) is none { fail error.new(401, code: "key_revoked") }
  }
}
