// Remembers the answers to each node's latest check-ins that had an idempotency key. The store
// forgets a key after a day, but a node that was switched off may repeat one much later.
import sha256
import server/store
import ./state { State }

// These are kept however old they are, so there has to be an end to them.
const kept_per_node = 1_000

// Stands for a check-in's key and body.
pub type Digest = [u8; 32]

pub fn digest_of(key: Str, body: [u8]) -> Digest { sha256.hmac_bytes(key, body) }

// Its key is the node and the digest.
pub data Receipt { at: Moment, answer: Text }
pub data ReceiptIndexes { by_time: store.Index<(Text, Moment)> }

pub ReceiptIndexes is store.Indexes<(Text, Digest), Receipt> {
  fn add_keys(edit self, key: (Text, Digest), receipt: Receipt) {
    @by_time.add((key.0, receipt.at))
  }
}

pub fn keep(edit state: State, name: Str, digest: Digest, take receipt: Receipt) {
  claim identical(state, State { ..old state, receipts: state.receipts })

  if state.receipts.count_under(name) >= kept_per_node {
    for oldest in state.receipts.all_by(it => it.by_time).under(name).limit(1).keys() {
      state.receipts.remove(oldest)
    }
  }

  state.receipts.insert((name, digest), receipt)
}
