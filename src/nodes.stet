// The routes by which administrators manage nodes.
import error
import json { Json }
import server/account
import server/api_keys
import server/http { Created, Reply, Request, Response, Staff }
import server/members
import server/verbs { Verbs }
import ./names { Name }
import ./state { database, Node }

// A key outlasts the session that made it, so an older session has to send its password too.
const password_grace = 10m

pub fn add_routes(edit router: http.Router<Text>) {
  router.with(members.slow, group => group.write("POST /nodes", register))
}

data NewNode is Json { name: Name, password: account.Password? }
data Named is Json { name: Text }

// Each node is a "team" to server/api_keys, so its key outlives the administrator who made it.
fn register(admin: Staff<Text>, request: Request, new: NewNode) -> Response {
  api_keys.create(
    request,
    http.caller_of_staff(admin),
    new.password,
    new.name,
    database,
    password_grace,
    rights: :team(new.name),
    respond: (state, tx, _) => {
      if state.nodes.has(new.name) { fail error.conflict("that node exists", code: "taken") }
      state.nodes.insert(new.name, Node { registered_at: tx.now })
      Created(Named { name: new.name }).respond()
    },
  )
}
