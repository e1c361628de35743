// The routes by which administrators manage nodes.
import error
import json { Json }
import server/account
import server/api_keys
import server/auth
import server/http { Created, Reply, Request, Response, Staff }
import server/members
import server/verbs { Verbs }
import ./names { Name }
import ./route_limits
import ./spells
import ./state { database, Node }

// A key outlasts the session that made it, so an older session has to send its password too.
const password_grace = 10m

pub fn add_routes(edit router: http.Router<Text>) {
  router.with(http.Options { cpu: route_limits.cpu_for_votes }, group => {
    group.write("POST /nodes/:name/quarantine", quarantine)
  })

  router.write("DELETE /nodes/:name/key", revoke_key)
  router.with(members.slow, group => {
    group.write("POST /nodes", register)
    group.write("POST /nodes/:name/key", replace_key)
  })
}

data NewNode is Json { name: Name, password: account.Password? }
data Named is Json { name: Text }

// Each node is a "team" to server/api_keys, so its key outlives the administrator who made it.
fn register(admin: Staff<Text>, request: Request, new: NewNode) -> Response {
  api_keys.create(
    request,
    http.caller_of_staff(admin),
    new.password,
    new.name,
    database,
    password_grace,
    rights: :team(new.name),
    respond: (state, tx, _) => {
      if state.nodes.has(new.name) { fail error.conflict("that node exists", code: "taken") }
      state.nodes.insert(new.name, Node { registered_at: tx.now })
      Created(Named { name: new.name }).respond()
    },
  )
}

data Confirmation is Json { password: account.Password? }

fn replace_key(admin: Staff<Text>, request: Request, name: Name, sent: Confirmation) -> Response {
  old_key = api_keys.list(database.members(), :team(name)).first()
  api_keys.create(
    request,
    http.caller_of_staff(admin),
    sent.password,
    name,
    database,
    password_grace,
    rights: :team(name),
    max_keys: 1,  // Of two requests at once, one fails.
    replaces: old_key.map(key => auth.Replaces { id: key.id }),
    respond: (state, _, _) => {
      if not state.nodes.has(name) { fail error.not_found() }
      Created(Named { name }).respond()
    },
  )
}

fn revoke_key(admin: Staff<Text>, request: Request, name: Name) -> Response {
  database.write(request, admin, (state, tx) => {
    if not state.nodes.has(name) { fail error.not_found() }
    api_keys.revoke_team_keys(edit tx, name)
    http.empty(204)
  })
}

// This takes none of automatic quarantine's places, and frees one if the node held it. The node
// starts from draining, and returns as any other does.
fn quarantine(admin: Staff<Text>, request: Request, name: Name) -> Response {
  database.write(request, admin, (state, tx) => {
    var node = error.found(state.nodes.get(name))
    spells.update(edit state, name, node, :administrator, tx.now)
    node.standing = :draining(:administrator)
    node.slowed_since = none
    state.nodes.put(name, node)
    http.empty(204)
  })
}
