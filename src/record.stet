// What the stored rows show, in the words of the claims about rules 1 and 4. These speak of every
// row, and share nothing with the searches that they describe.
import ./state { RunKey, State }

// Whether every job of the pipeline failed, on any node, that began from the one time to the other.
pub spec fn is_one_stretch(state: State, pipeline: Str, one: Moment, other: Moment) -> Bool {
  every key: RunKey {
    if state.good_start_at(key, pipeline) is some(began) {
      began < min(one, other) or began > max(one, other)
    }
  }
}
