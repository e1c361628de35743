// The one route that nodes call.
import error
import json
import server/api_keys
import server/http { Request, Response, SignedIn }
import server/members
import server/saved_state
import server/verbs { Verbs }
import ./check_ins { check_in, CheckIn }
import ./receipts { Receipt }
import ./repeats
import ./route_limits
import ./state { database, State }

pub fn add_routes(edit router: http.Router<Text>) {
  for_nodes = http.Options {
    caller_kinds: ["team_key"],
    max_body: 1 << 20,
    cpu: route_limits.cpu_for_votes,
  }

  router.with(for_nodes, group => group.write("POST /check-ins", receive))
}

// A repeat is found in two ways, and neither finds them all. The store knows every idempotency key,
// but only for a day. Receipts don't expire, but only a node's latest 1,000 check-ins have one.
fn receive(
  caller: SignedIn<Text>,
  request: Request,
  body: http.Body,
  sent: http.Later<CheckIn>,
) -> Response {
  claim before check_in(_, name, _, _, _) {
    any api_keys.team_of(_, asker) returned team {
      asker.id == caller.id and team is some(own) and own == name
    }
  }

  // It's answered only once its report has been saved.
  claim if succeeds { saved_state.Database<State>.write returned _ }

  report = read_report(body, sent)
  digest = request.header("idempotency-key").map(key => repeats.digest_of(key, body.bytes))
  response = database.write(request, caller, (state, tx) => {
    name = name_of(tx.members, caller)
    if digest is some(it) and state.receipts.get((name, it)) is some(first) {
      return repeats.answer_again(state, name, first.answer)
    }

    answer = json.encode(check_in(edit state, name, report, tx.now, tx.new_id()))
    if digest is some(it) {
      repeats.keep(edit state, name, it, Receipt { at: tx.now, answer })
    }

    http.json(200, answer)
  })

  // For a key that it knows, the store skips the change above and returns the first answer, whose
  // instruction may be out of date.
  if not response.is_repeat { return response }
  first = response.bytes() else panic("a stored answer has a body")
  repeats.answer_again(database.state(), name_of(database.members(), caller), first)
}

// The API key says which node this is, so no node can speak for another.
fn name_of(all: members.Members, caller: SignedIn<Text>) -> Text {
  api_keys.team_of(all, caller) else fail error.new(401, code: "key_revoked")
}

// The library's last check refuses a body that repeats a name or is nested too deeply, even inside
// an entry. That's no reason to refuse more than the entry.
fn read_report(body: http.Body, sent: http.Later<CheckIn>) -> CheckIn {
  sent.read() catch refusal {
    if not is_from_last_check(refusal, body) { fail refusal }

    // This still refuses such a flaw outside the entries.
    json.decode<CheckIn>(body.bytes) catch _ { fail refusal }
  }
}

// Only its message says which check a refusal came from. If that's the message for this flaw, the
// body passed all of the earlier checks, such as the one for unknown fields.
fn is_from_last_check(refusal: error.Error, body: http.Body) -> Bool {
  flaw = json.find_error(body.bytes, from_request: true) else return false
  flaw.cause is :duplicate_name | :too_deep and flaw.public_message() == refusal.public_message()
}
