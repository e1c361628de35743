// The saved answers by which ./repeats knows a check-in that it has seen before.
import server/store

// Stands for a check-in's key and body.
pub type Digest = [u8; 32]

// Its key is the node and the digest.
pub data Receipt { at: Moment, answer: Text }
pub data ReceiptIndexes { by_time: store.Index<(Text, Moment)> }

pub ReceiptIndexes is store.Indexes<(Text, Digest), Receipt> {
  fn add_keys(edit self, key: (Text, Digest), receipt: Receipt) {
    @by_time.add((key.0, receipt.at))
  }
}
