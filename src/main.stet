// Moves two merging companies' servers onto one network. NOTES.md lists the rules that must always
// hold, and README.md says how each is checked.

import cores
import settings
import system
import server/config
import server/http
import server/saved_state
import ./access
import ./agents
import ./applications
import ./bridges
import ./calendar
import ./clashes
import ./groups
import ./machines
import ./marks
import ./moves
import ./plan
import ./reports
import ./state { database }
import ./waves
import ./windows

fn add_routes(edit router: http.Router<Text>) {
  machines.add_routes(edit router)
  reports.add_routes(edit router)
  windows.add_routes(edit router)
  applications.add_routes(edit router)

  // These may go through every report. Even an agent's result can, if its group is large.
  router.with(http.Options { cpu: 30s, memory: 2 << 30 }, heavy => {
    groups.add_routes(edit heavy)
    clashes.add_routes(edit heavy)
    waves.add_routes(edit heavy)
    plan.add_routes(edit heavy)
    agents.add_routes(edit heavy)
    moves.add_routes(edit heavy)
    bridges.add_routes(edit heavy)
    marks.add_routes(edit heavy)  // There may be a mark for every name in every report.
  })

  router.health("/healthz", () => true)
}

fn main() {
  system.private_file_modes()
  host = settings.host("HOST") else "127.0.0.1"
  port = settings.port("PORT") else 8080
  admins = access.admin_tokens()
  weekends = calendar.from_settings()
  http_config = http.Config { max_body: 65_536, logged_params: ["id", "name", "date"] }

  // Check the settings first, since opening the data may upgrade it, and that can't be undone.
  http_config.validate(host)
  with settings.Given = settings.give(weekends), saved_state.Store = database.open() {
    cores.each(config.core_count(port), _ => {
      http.serve(
        host,
        port,
        http_config,
        request => access.sign_in(admins, request),
        http.coded_errors,
        add_routes,
        store: database.upkeep(),
      )
    })
  }
}
