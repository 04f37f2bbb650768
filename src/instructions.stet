// What each agent is told to do.
import codec
import format
import json { Json }
import sha256
import time { Date }
import ./clashes { Rename }
import ./state { confirmed_phase, Report, State }

pub type Action = wait | prepare | switch | verify | go_back | done

pub data Instruction is Json {
  action: Action,
  id: Text? = none,  // what the agent's result has to quote
  wave: Date? = none,
  setup: format.Flat<Setup>,
}

// What a machine has to be set up with on the combined network: its own names there, and each
// rename of a name that it claims or calls.
pub data Setup is Json { names: List<Text>, renames: List<Rename> }

pub fn setup_of(state: State, report: Report) -> Setup {
  renames = Set.of(report.named_hosts()).keys().filter_map(host => {
    Rename {
      company: host.company.name,
      name: host.name.spelling,
      to: try state.renames.get(host.key()),
    }
  })

  Setup { names: report.hosts.map(host => clashes.combined_name(state, host.key())), renames }
}

// An agent is ready for one setup. If that changes, its fingerprint does, and so the agent is told
// to prepare again.
pub fn Setup.fingerprint(self) -> Text { codec.hex(sha256.sha256(json.encode(self))[..16]) }

pub fn for_machine(state: State, machine_id: Str, now: Moment) -> Instruction {
  machine = state.machine(machine_id)
  report = state.reports.get(machine_id)
  setup = report.map(it => setup_of(state, it)) else Setup { names: [], renames: [] }
  var instruction = Instruction { action: :wait, setup: format.Flat(setup) }
  move_id = machine.move else return instruction
  move = state.move(move_id)
  instruction.wave = move.wave

  wave = state.wave_of(move)
  match move.phase {
    :booked => if wave.is_approved() and not wave.weekend.is_closed(now) {
      fingerprint = setup.fingerprint()
      instruction.id = "{move_id}.prepare.{fingerprint}"
      if machine.progress != :ready(fingerprint) { instruction.action = :prepare }
    }
    :switching | :verifying => if now < wave.weekend.ends {
      action: Action = if move.phase is :switching { :switch } else { :verify }
      instruction.id = "{move_id}.{action.name}"
      if confirmed_phase(machine.progress) != move.phase { instruction.action = action }
    }
    :moved => instruction.action = :done
    :going_back => {
      instruction.id = "{move_id}.go_back"
      if machine.progress != :went_back { instruction.action = :go_back }
    }
  }

  instruction
}
