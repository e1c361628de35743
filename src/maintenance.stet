// The routes by which administrators take a node out for maintenance, and put it back.
import error
import server/http { Request, Response, Staff }
import server/verbs { Verbs }
import ./names { Name }
import ./state { database, State }

pub fn add_routes(edit router: http.Router<Text>) {
  router.write("POST /nodes/:name/maintenance", take_out)
  router.write("DELETE /nodes/:name/maintenance", put_back)
}

fn take_out(admin: Staff<Text>, request: Request, name: Name) -> Response {
  database.write(request, admin, (state, tx) => {
    begin(edit state, name, tx.now)
    http.empty(204)
  })
}

fn put_back(admin: Staff<Text>, request: Request, name: Name) -> Response {
  database.write(request, admin, (state, _) => {
    end(edit state, name)
    http.empty(204)
  })
}

pub fn begin(edit state: State, name: Str, now: Moment) {
  var node = error.found(state.nodes.get(name))
  if node.is_in_maintenance() { return }

  // A quarantine outlasts the maintenance, and earlier tests say nothing of the mended machine.
  if node.standing.quarantine_reason() is some(reason) { node.standing = :draining(reason) }
  node.maintenance_since = now
  node.slowed_since = none
  state.nodes.put(name, node)
}

pub fn end(edit state: State, name: Str) {
  var node = error.found(state.nodes.get(name))
  if not node.is_in_maintenance() { return }

  // If its place has gone, it can neither take one too many nor go back to work untested.
  if node.standing.is_held_automatically() and not state.has_room() {
    node.standing = :draining(:administrator)
  }

  node.maintenance_since = none
  state.nodes.put(name, node)
}
