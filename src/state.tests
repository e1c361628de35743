// These tests break each rule in `State.rules` on purpose. The routes never do, so nothing else
// would notice if a rule were weakened or removed.
import ./standing { Testing }

fn is_allowed(before: State, make_edit: fn(edit State), role: Int = admin_role) -> Bool {
  var after = copy before, tx = saved_state.fake_tx("someone", Moment.epoch(), role)
  make_edit(edit after)
  saved_state.run_rules(before, after, edit tx)
  tx.broken_rule is none
}

fn State.set(edit self, name: Str, to: Standing) {
  @nodes.put(name, Node { registered_at: Moment.epoch(), standing: to })
}

fn with_nodes(standings: [Standing]) -> State {
  var state = State {}
  for at, each_standing in standings { state.set("n{at}", each_standing) }
  state
}

fn tested(clean_tests: Size) -> Standing {
  :testing(Testing { reason: :failed_jobs, test_id: "t", clean_tests })
}

fn may_move(from: Standing, to: Standing) -> Bool {
  is_allowed(with_nodes([from]), state => state.set("n0", to))
}

test "automatic quarantine holds no more than the permitted number of nodes" {
  full = with_nodes([:draining(:bad_readings), tested(1), :in_service])
  expect not is_allowed(full, state => state.set("n2", :draining(:failed_jobs)))
  expect not is_allowed(full, state => state.set("n2", :draining(:wrong_clock)))
  expect not is_allowed(full, state => state.policy.max_quarantined = 1)
  expect is_allowed(full, state => state.set("n2", :draining(:administrator)))
}

test "a node gives up its place for a maintenance, and can't take one too many afterward" {
  out = Node {
    registered_at: Moment.epoch(),
    standing: tested(0),
    maintenance_since: Moment.epoch(),
  }

  var before = with_nodes([tested(0), tested(0), :in_service])
  before.nodes.put("n0", out)
  expect is_allowed(before, state => state.set("n2", :draining(:failed_jobs)))
  expect is_allowed(before, state => state.set("n0", tested(0)))

  before.set("n2", :draining(:failed_jobs))
  expect not is_allowed(before, state => state.set("n0", tested(0)))
}

test "a quarantine ends only in probation, after the required clean tests" {
  expect may_move(tested(2), :on_probation(0)) and may_move(tested(1), tested(2))
  expect not may_move(tested(2), :in_service)
  expect not may_move(tested(1), :on_probation(0))
  expect not may_move(tested(0), tested(2))
  expect not may_move(:draining(:administrator), :on_probation(0))
  expect not may_move(:draining(:administrator), tested(1))
  expect not is_allowed(with_nodes([tested(0)]), state => state.nodes.remove("n0"))
}

test "a quarantined node is never slowed" {
  current = each(Standing.in_service, :on_probation(0), :draining(:administrator), tested(0))
  slowed = Node { registered_at: Moment.epoch(), standing: current, slowed_since: Moment.epoch() }
  expect is_allowed(with_nodes([current]), state => state.nodes.put("n0", slowed))
    == (current is :in_service | :on_probation(_))
}

test "a node in maintenance is never slowed" {
  since: Moment? = each(none, some(Moment.epoch()))
  node = Node {
    registered_at: Moment.epoch(),
    maintenance_since: Moment.epoch(),
    slowed_since: since,
  }

  expect is_allowed(with_nodes([:in_service]), state => state.nodes.put("n0", node))
    == (since is none)
}

test "a reported job never changes, and is removed only once it's old" {
  var before = State {}
  key: RunKey = ("n0", Moment.epoch(), "1")
  run = Run { pipeline: "p", researcher: "ann", outcome: :failed, started_at: Moment.epoch() }
  before.runs.put(key, run)
  expect not is_allowed(before, state => state.runs.put(key, Run { ..run, outcome: :succeeded }))
  expect not is_allowed(before, state => state.runs.remove(key))

  old_key: RunKey = ("n0", Moment.epoch() - 24h * 15 - 1s, "0")
  before.runs.put(old_key, run)
  expect is_allowed(before, state => state.runs.remove(old_key))
}

test "a failure in a slowed node's burst is remembered until it's old" {
  (age, is_old) = each((24h * 15, false), (24h * 15 + 1s, true))
  key: RunKey = ("n0", Moment.epoch() - age, "1")
  var before = State {}
  before.slowed_failures.put(key, ())
  expect is_allowed(before, state => state.slowed_failures.remove(key)) == is_old
}

test "power cuts don't overlap" {
  (noon, one) = (Moment.epoch() + 12h, Moment.epoch() + 13h)
  var before = State {}
  before.power_cuts.put("a", PowerCut { from: noon, until: one, note: "" })
  (from, until) = each((noon - 1h, noon + 1s), (one - 1s, one + 1h), (noon - 1h, one + 1h))
  cut = PowerCut { from, until, note: "" }
  expect not is_allowed(before, state => state.power_cuts.put("b", cut))
  expect is_allowed(before, state => state.power_cuts.put("a", cut))
}

test "only an administrator changes the policy or a power cut" {
  cut = PowerCut { from: Moment.epoch(), until: Moment.epoch() + 1h, note: "" }
  var before = State {}
  before.power_cuts.put("a", cut)
  later = PowerCut { ..cut, from: cut.until, until: cut.until + 1h }
  for role in [0, admin_role] {
    is_admin = role == admin_role
    expect is_allowed(before, state => state.policy.min_peers = 9, role) == is_admin
    expect is_allowed(before, state => state.power_cuts.put(each("a", "b"), later), role)
      == is_admin
    expect is_allowed(before, state => state.power_cuts.remove("a"), role) == is_admin
    expect is_allowed(before, state => state.set("n0", :in_service), role)
  }
}

test "only an administrator begins or ends a maintenance" {
  times: List<Moment?> = [none, Moment.epoch(), Moment.epoch() + 1s]
  (was, now, role) = (each(times), each(times), each(0, admin_role))
  var before = State {}
  before.nodes.put("n0", Node { registered_at: Moment.epoch(), maintenance_since: was })
  changed = Node { registered_at: Moment.epoch() + 1s, maintenance_since: now }
  expect is_allowed(before, state => state.nodes.put("n0", changed), role)
    == (was == now or role == admin_role)
}

test "there are at most 1,000 nodes" {
  nearly_full = with_nodes(List.filled(999, Standing.in_service))
  expect is_allowed(nearly_full, state => state.set("a", :in_service))
  expect not is_allowed(
    nearly_full,
    state => for name in ["a", "b"] { state.set(name, :in_service) },
  )
}
