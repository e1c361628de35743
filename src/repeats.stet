// Answers a check-in that repeats its idempotency key. The store forgets a key after a day, but a
// node that was switched off may repeat one much later, so its latest check-ins have receipts.
import json
import sha256
import server/http { Response }
import ./answers { Answer, answer_for }
import ./receipts { Digest, Receipt }
import ./state { State }

// These are kept however old they are, so there has to be an end to them.
const kept_per_node = 1_000

pub fn digest_of(key: Str, body: [u8]) -> Digest { sha256.hmac_bytes(key, body) }

pub fn keep(edit state: State, name: Str, digest: Digest, take receipt: Receipt) {
  claim identical(state, State { ..old state, receipts: state.receipts })

  if state.receipts.count_under(name) >= kept_per_node {
    for oldest in state.receipts.all_by(it => it.by_time).under(name).limit(1).keys() {
      state.receipts.remove(oldest)
    }
  }

  state.receipts.insert((name, digest), receipt)
}

// Of the `first` answer, only what became of its jobs is still true.
pub fn answer_again(state: State, name: Str, first: [u8]) -> Response {
  Answer { new_jobs, rejected_jobs, .. } = json.decode<Answer>(first) catch _ {
    panic("a stored answer can be read")
  }

  node = state.nodes.get(name) else panic("a node that has a key is registered")
  http.json_of(200, answer_for(node, state.policy, new_jobs, rejected_jobs)).as_repeat()
}
