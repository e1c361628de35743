// The routes by which administrators declare power cuts, ahead of time or afterward.
import error
import json { Json }
import server/http { Created, Reply, Request, Response, Staff }
import server/verbs { Verbs }
import ./paging { Wanted }
import ./state { database, PowerCut, State }

pub fn add_routes(edit router: http.Router<Text>) {
  router.read("GET /power-cuts", list)
  router.write("POST /power-cuts", declare)
  router.write("PUT /power-cuts/:id", correct)
  router.write("DELETE /power-cuts/:id", withdraw)
}

type Note = Text where it.size <= 1_000, "must be at most 1,000 bytes"

data Declaration is Json { from: Moment, until: Moment, note: Note = "" }
data CutView is Json { id: Text, from: Moment, until: Moment, note: Text }
data CutList is Json { power_cuts: List<CutView>, next: Text? }

fn view(id: Str, cut: PowerCut) -> CutView {
  CutView { id, from: cut.from, until: cut.until, note: cut.note }
}

fn list(_: Staff<Text>, request: Request, wanted: Wanted) -> CutList {
  database.read(request, state => {
    latest_first = state.power_cuts.all_by(it => it.by_end).reversed()
    page = latest_first.page(wanted.from, wanted.limit, (id, cut) => view(id, cut))
    CutList { power_cuts: page.items, next: page.next }
  })
}

fn save(edit state: State, id: Str, sent: Declaration) -> CutView {
  if sent.from >= sent.until { fail error.bad_request("`from` has to be before `until`") }
  cut = PowerCut { from: sent.from, until: sent.until, note: sent.note }
  if state.overlaps_another_cut(id, cut) {
    fail error.conflict("that overlaps another power cut, so correct that one", code: "overlaps")
  }

  state.power_cuts.put(id, cut)
  view(id, cut)
}

fn declare(admin: Staff<Text>, request: Request, sent: Declaration) -> Response {
  database.write(
    request,
    admin,
    (state, tx) => Created(save(edit state, tx.new_id(), sent)).respond(),
  )
}

fn correct(admin: Staff<Text>, request: Request, id: Str, sent: Declaration) -> Response {
  database.write(request, admin, (state, _) => {
    if not state.power_cuts.has(id) { fail error.not_found() }
    http.json_of(200, save(edit state, id, sent))
  })
}

fn withdraw(admin: Staff<Text>, request: Request, id: Str) -> Response {
  database.write(request, admin, (state, _) => {
    if not state.power_cuts.has(id) { fail error.not_found() }
    state.power_cuts.remove(id)
    http.empty(204)
  })
}
