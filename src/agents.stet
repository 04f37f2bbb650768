// The routes by which an agent gets its instruction, and says how that went.
import error
import json { Json }
import server/http { Request, Response }
import server/saved_state { Tx }
import server/verbs { Verbs }
import ./access { Agent }
import ./instructions { Instruction }
import ./moves
import ./state { database, max_problem_size, State }
import ./terms

pub fn add_routes(edit router: http.Router<Text>) {
  router.read("GET /agent/instruction", instruct)
  router.write("POST /agent/result", receive_result)
}

fn instruct(agent: Agent, request: Request) -> Instruction {
  now = Clock.now()
  database.read(request, state => {
    if not state.machines.has(agent.machine_id()) { fail error.new(401, code: "key_revoked") }
    instructions.for_machine(state, agent.machine_id(), now)
  })
}

data Outcome is Json { instruction: Text, ok: Bool, problem: Text? }

fn receive_result(agent: Agent, request: Request, outcome: Outcome) -> Response {
  agent.write(request, (state, tx) => {
    record(edit state, edit tx, outcome)
    http.empty(204)
  })
}

fn record(edit state: State, edit tx: Tx, outcome: Outcome) {
  spec agent = (old tx).user_id

  // An answer counts just when it quotes the agent's present instruction.
  claim succeeds
    == (instructions.for_machine(old state, agent, (old tx).now).id == outcome.instruction)

  // A machine is ready only if its agent said so, and then for the setup that it was given.
  claim if succeeds and terms.phase_of(old state, agent) == :booked {
    if outcome.ok {
      state.machines.row(agent)?.progress == :ready(
        instructions.for_machine(old state, agent, (old tx).now).setup.value.fingerprint()
      )
    } else {
      state.machines.row(agent)?.progress == :idle
    }
  }

  // A member that fails to switch or verify takes its group back.
  claim if succeeds
      and not outcome.ok
      and terms.phase_of(old state, agent) is some(:switching | :verifying) {
    terms.phase_of(state, agent) == :going_back
  }

  id = tx.user_id
  current = instructions.for_machine(state, id, tx.now)
  if current.id != outcome.instruction { fail error.conflict(code: "stale_instruction") }

  var machine = state.machine(id)
  move_id = machine.move else panic("only a member of a move has an instruction to answer")
  phase = state.move(move_id).phase
  if outcome.ok {
    machine.progress = match phase {
      :booked => :ready(current.setup.value.fingerprint())
      :switching => :switched
      :verifying | :moved => :verified
      :going_back => :went_back
    }

    if phase is :booked { machine.problem = none }
  } else {
    machine.progress = :idle
    machine.problem = (outcome.problem else "failed").first_bytes(max_problem_size)
  }

  state.machines.put(id, machine)
  if outcome.ok {
    moves.advance(edit state, edit tx, move_id)
  } else if phase is :switching | :verifying {
    moves.send_back(edit state, edit tx, move_id)
  }
}
