// Works out whether failed jobs point to a sick node or a faulty pipeline, and tells suspect nodes
// to drain and test themselves. NOTES.md lists the rules that must always hold.

import cores
import settings
import system
import server/auth
import server/config
import server/http
import server/members
import server/saved_state
import ./accounts
import ./check_in_route
import ./check_ins
import ./failures
import ./maintenance
import ./nodes
import ./policy_routes
import ./power_cuts
import ./reports
import ./state { database }
import ./sweep

// Only these routes are open to anyone but an administrator, and only the first two to strangers.
claim before http.Router.adds(_, route, _) {
  route.entry is :staff
    or route.text == "POST /login"
    or route.text == "GET /healthz"
    or (route.entry is :credential
      and route.text is "POST /logout" | "POST /password" | "GET /failures" | "POST /check-ins")
}

// No other code can speak for a node.
claim never uses check_ins.check_in except [check_in_route.receive]

fn add_routes(edit router: http.Router<Text>) {
  accounts.add_routes(edit router)
  check_in_route.add_routes(edit router)
  failures.add_routes(edit router)
  maintenance.add_routes(edit router)
  nodes.add_routes(edit router)
  policy_routes.add_routes(edit router)
  power_cuts.add_routes(edit router)
  reports.add_routes(edit router)
  sweep.add_to(edit router)
  router.health("/healthz", () => true)
}

fn sign_in(request: http.SignInRequest) -> auth.SignIn<Text> {
  members.identify_caller(request, database.members())
}

fn main() {
  system.private_file_modes()  // so that this machine's other users can't read what it saves
  host = settings.host("HOST") else "127.0.0.1"
  port = settings.port("PORT") else 8080
  http_config = http.Config {
    max_body: 65_536,
    max_kept_response: 2 << 20,  // A check-in's list of rejections can be longer than its body.
    staff_role: accounts.admin_role,
  }

  // Check the settings first, since opening the data may upgrade it, and that can't be undone.
  http_config.validate(host)
  with saved_state.Store = database.open() {
    members.add_admin_from_env("ADMIN_NAME", "ADMIN_PASSWORD", database, accounts.admin_role)
    cores.each(config.core_count(port), _ => {
      http.serve(
        host,
        port,
        http_config,
        sign_in,
        http.coded_errors,
        add_routes,
        store: database.upkeep(),
      )
    })
  }
}
