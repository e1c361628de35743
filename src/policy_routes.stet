// The routes by which administrators read and change the policy.
import error
import server/http { Request, Response, Staff }
import server/verbs { Verbs }
import ./policy { Policy }
import ./state { database }

pub fn add_routes(edit router: http.Router<Text>) {
  router.read("GET /policy", show)
  router.write("PATCH /policy", change)
}

fn show(_: Staff<Text>) -> Policy { database.state().policy }

fn change(admin: Staff<Text>, request: Request, patch: http.Patch<Policy>) -> Response {
  database.write(request, admin, (state, _) => {
    // allow(mass-assignment): an administrator may set every field.
    state.policy = patch.applied_to(state.policy)

    // The nodes over the limit could neither stay in quarantine nor leave it untested.
    if not state.is_within_limit() {
      fail error.conflict(
        "more nodes than that are in automatic quarantine, so quarantine some of them by hand first",
        code: "too_many_quarantined",
      )
    }

    http.json_of(200, state.policy)
  })
}
