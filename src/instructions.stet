// What each agent is told to do.
import codec
import format
import json { Json }
import sha256
import time { Date }
import ./clashes { Rename }
import ./names { Host }
import ./state { confirmed_phase, Report, State }
import ./terms

pub type Action = wait | prepare | switch | verify | go_back | done

pub data Instruction is Json {
  action: Action,
  id: Text? = none,  // what the agent's result has to quote
  wave: Date? = none,
  setup: format.Flat<Setup>,
}

// What a machine has to be set up with on the combined network: its own names there, and each
// rename of a name that it claims or calls.
pub data Setup is Json { names: List<Text>, renames: List<Rename> }

spec fn Setup.tells_of(self, state: State, host: Host) -> Bool {
  if state.renames.row(host.key()) is some(to) {
    any it in @renames { (it.company, it.name) == host.key() and it.to == to }
  } else {
    true
  }
}

pub fn setup_of(state: State, report: Report) -> Setup {
  // The machine is given the names that were checked for clashes.
  claim result.names.size == report.hosts.size
  claim every at, host in report.hosts { result.names[at] == terms.final_name(state, host.key()) }

  // It hears of every rename of a name that it claims or calls, and of none that wasn't made.
  claim every host in report.hosts { result.tells_of(state, host) }
  claim every it in report.connections { result.tells_of(state, it.to) }
  claim every it in result.renames { state.renames.row((it.company, it.name)) == it.to }

  renames = Set.of(report.named_hosts()).keys().filter_map(host => {
    Rename {
      company: host.company.name,
      name: host.name.spelling,
      to: try state.renames.get(host.key()),
    }
  })

  Setup { names: report.hosts.map(host => clashes.combined_name(state, host.key())), renames }
}

// An agent is ready for one setup. If that changes, its fingerprint does, and so the agent is told
// to prepare again.
pub fn Setup.fingerprint(self) -> Text { codec.hex(sha256.sha256(json.encode(self))[..16]) }

pub fn for_machine(state: State, machine_id: Str, now: Moment) -> Instruction {
  spec booking = state.machines.row(machine_id)?.move
  spec progress = state.machines.row(machine_id)?.progress
  spec phase = terms.phase_of(state, machine_id)

  // An agent is told to prepare only in a wave that both companies have approved. While that wave
  // is open, it's told to until it's ready.
  spec is_invited = booking is some(id)
    and phase == :booked
    and terms.is_approved(state, id)
    and terms.weekend_of(state, id) is some(weekend)
    and now + 2h < weekend.ends
  claim (result.action is :prepare)
    == (is_invited and progress != :ready(result.setup.value.fingerprint()))

  // It's told to take a later step just when its group has reached that step, and it hasn't taken
  // it. `State.rules` says how a group gets there. Nobody switches once the weekend is over.
  spec is_in_time =
    booking is some(id) and terms.weekend_of(state, id) is some(weekend) and now < weekend.ends
  claim (result.action is :switch) == (phase == :switching and is_in_time and progress != :switched)
  claim (result.action is :verify) == (phase == :verifying and is_in_time and progress != :verified)
  claim (result.action is :go_back) == (phase == :going_back and progress != :went_back)
  claim (result.action is :done) == (phase == :moved)

  // For as long as its word could start its group, it has an instruction by which to take it back.
  spec is_ready = phase == :booked and progress == :ready(result.setup.value.fingerprint())
  claim if is_ready { result.id is not none }

  // It can answer for just those steps, and its setup is the one that the gate asks about.
  claim (result.id is not none)
    == (is_invited
      or is_ready
      or phase == :going_back
      or (is_in_time and (phase == :switching or phase == :verifying)))
  claim if state.reports.row(machine_id) is some(report) {
    result.setup.value == setup_of(state, report)
  }

  machine = state.machine(machine_id)
  report = state.reports.get(machine_id)
  setup = report.map(it => setup_of(state, it)) else Setup { names: [], renames: [] }
  var instruction = Instruction { action: :wait, setup: format.Flat(setup) }
  move_id = machine.move else return instruction
  move = state.move(move_id)
  instruction.wave = move.wave

  wave = state.wave_of(move)
  match move.phase {
    :booked => {
      fingerprint = setup.fingerprint()
      if machine.progress != :ready(fingerprint) {
        if not wave.is_approved() or wave.weekend.is_closed(now) { return instruction }
        instruction.action = :prepare
      }

      instruction.id = "{move_id}.prepare.{fingerprint}"
    }
    :switching | :verifying => if now < wave.weekend.ends {
      action: Action = if move.phase is :switching { :switch } else { :verify }
      instruction.id = "{move_id}.{action.name}"
      if confirmed_phase(machine.progress) != move.phase { instruction.action = action }
    }
    :moved => instruction.action = :done
    :going_back => {
      instruction.id = "{move_id}.go_back"
      if machine.progress != :went_back { instruction.action = :go_back }
    }
  }

  instruction
}
