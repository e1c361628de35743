// Keeps the times when each node was sick, which tell researchers what to run again. A spell lasts
// while the node is quarantined, or would be if there were room.
import ./job { Job }
import ./onset { Onset }
import ./standing { Reason }
import ./state { Node, Spell, State }

fn last_spell(state: State, name: Str) -> ((Text, Moment), Spell)? {
  state.spells.all().under(name).reversed().limit(1).to_list().first()
}

// Why the node's spell began, if it's in one.
pub fn current_reason(state: State, name: Str) -> Reason? {
  (_, spell) = try last_spell(state, name)
  if spell.until is none { spell.reason } else { none }
}

// Starts, continues or ends the node's spell. `reason` is why it's now held to be sick, if it is.
// A spell goes back at least to the node's previous check-in, but never into the spell before.
pub fn update(edit state: State, name: Str, node: Node, reason: Reason?, now: Moment) {
  claim state.onsets.differs_only_at((old state).onsets, name)
  claim every key: (Text, Moment) {
    key.0 == name or state.spells.row(key) == (old state).spells.row(key)
  }

  last = last_spell(state, name)
  if last is some((key, spell)) and spell.until is none {
    if reason is none {
      state.spells.put(key, Spell { ..spell, until: max(now, key.1) })
      state.onsets.remove(name)
    }

    return
  }

  why = reason else return
  var onset = Onset(state, name, now)
  from =
    onset.catch_up(state, name, node, latest: node.checked_in_at else now, earliest: last?.1.until)
  state.spells.put((name, from), Spell { reason: why })
  state.onsets.put(name, onset)
}

// The same for a check-in that `added` these jobs, some of which may be late. A node in maintenance
// isn't judged, so it keeps any spell that it's in, and its late jobs wait until it's back.
pub fn after_check_in(
  edit state: State,
  name: Str,
  node: Node,
  added: [Job],
  reason: Reason?,
  now: Moment,
) {
  claim identical(state, State { ..old state, spells: state.spells, onsets: state.onsets })
  claim if node.maintenance_since is not none { identical(state.spells, (old state).spells) }
  claim state.onsets.differs_only_at((old state).onsets, name)
  claim every key: (Text, Moment) {
    key.0 == name or state.spells.row(key) == (old state).spells.row(key)
  }

  note_jobs(edit state, name, added)
  if node.is_in_maintenance() { return }

  redate(edit state, name, node)  // first, since this check-in may end the spell
  update(edit state, name, node, reason, now)
}

// Notes which of the node's new jobs ended before it was found sick, for `redate`.
fn note_jobs(edit state: State, name: Str, added: [Job]) {
  claim identical(state, State { ..old state, onsets: state.onsets })
  claim state.onsets.differs_only_at((old state).onsets, name)

  var onset = state.onsets.get(name) else return
  if onset.note(state, added) { state.onsets.put(name, onset) }
}

// Takes the node's spell back to when it would have begun, had its late jobs been known in time.
fn redate(edit state: State, name: Str, node: Node) {
  claim identical(state, State { ..old state, spells: state.spells, onsets: state.onsets })
  claim state.onsets.differs_only_at((old state).onsets, name)
  claim every key: (Text, Moment) {
    key.0 == name or state.spells.row(key) == (old state).spells.row(key)
  }

  var onset = state.onsets.get(name) else return
  if not onset.has_late_failures { return }
  ((_, from), spell) = last_spell(state, name) else panic("a node that has an onset is in a spell")
  earlier = state.spells.all().under(name).before((name, from)).reversed().limit(1).values()
  began = onset.catch_up(state, name, node, latest: from, earliest: earlier.first()?.until)
  state.spells.remove((name, from))
  state.spells.put((name, began), spell)
  state.onsets.put(name, onset)
}

// If the node was sick at `time`, when that spell began.
pub fn sick_since(state: State, name: Str, time: Moment) -> Moment? {
  latest = state.spells.all().under(name).through((name, time)).reversed().limit(1).to_list()
  ((_, from), spell) = try latest.first()
  if time <= (spell.until else time) { from } else { none }
}

pub fn was_sick(state: State, name: Str, time: Moment) -> Bool {
  sick_since(state, name, time) is not none
}
