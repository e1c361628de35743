// The routes by which administrators take a node out for maintenance, and put it back.
import error
import server/http { Request, Response, Staff }
import server/verbs { Verbs }
import ./names { Name }
import ./state { database, Node, State }

pub fn add_routes(edit router: http.Router<Text>) {
  router.write("POST /nodes/:name/maintenance", take_out)
  router.write("DELETE /nodes/:name/maintenance", put_back)
}

fn take_out(admin: Staff<Text>, request: Request, name: Name) -> Response {
  database.write(request, admin, (state, tx) => {
    begin(edit state, name, tx.now)
    http.empty(204)
  })
}

fn put_back(admin: Staff<Text>, request: Request, name: Name) -> Response {
  database.write(request, admin, (state, _) => {
    end(edit state, name)
    http.empty(204)
  })
}

pub fn begin(edit state: State, name: Str, now: Moment) {
  claim succeeds == ((old state).nodes.row(name) is not none)
  claim changes_only(old state, state, name)

  // The node keeps its standing, apart from its tests. Beginning it again changes nothing.
  claim if (old state).nodes.row(name) is some(was) {
    state.nodes.row(name) is some(saved)
      and if was.maintenance_since is none {
        saved.maintenance_since == some(now)
          and saved.slowed_since is none
          and saved.returned_at == was.returned_at
          and saved.standing.quarantine_reason() == was.standing.quarantine_reason()
          and if was.standing.is_quarantined() {
            saved.standing is :draining(_)
          } else {
            saved.standing == was.standing
          }
      } else {
        identical(saved, was)
      }
  }

  var node = error.found(state.nodes.get(name))
  if node.is_in_maintenance() { return }

  // A quarantine outlasts the maintenance, and earlier tests say nothing of the mended machine.
  if node.standing.quarantine_reason() is some(reason) { node.standing = :draining(reason) }
  node.maintenance_since = now
  node.slowed_since = none
  state.nodes.put(name, node)
}

pub fn end(edit state: State, name: Str) {
  claim succeeds == ((old state).nodes.row(name) is not none)
  claim changes_only(old state, state, name)

  // The node goes back to the standing that it kept, unless that needs a place and there's none.
  claim if (old state).nodes.row(name) is some(was) {
    state.nodes.row(name) is some(saved)
      and identical(saved, Node { ..was, standing: saved.standing, maintenance_since: none })
      and if was.maintenance_since is not none
          and was.standing.is_held_automatically()
          and (old state).held_automatically() >= state.policy.max_quarantined {
            saved.standing is :draining(:administrator)
          } else {
            saved.standing == was.standing
          }
  }

  var node = error.found(state.nodes.get(name))
  if not node.is_in_maintenance() { return }
  if node.slowed_since is not none { panic("`State.rules` lets no node in maintenance be slowed") }

  // If its place has gone, it can neither take one too many nor go back to work untested.
  if node.standing.is_held_automatically() and not state.has_room() {
    node.standing = :draining(:administrator)
  }

  node.maintenance_since = none
  state.nodes.put(name, node)
}

// Whether all but this node's own row is as it was, so that it's no more or less sick.
spec fn changes_only(before: State, after: State, name: Str) -> Bool {
  identical(after, State { ..before, nodes: after.nodes })
    and after.nodes.differs_only_at(before.nodes, name)
}
