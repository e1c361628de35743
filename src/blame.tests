const passes = Peer { before: :succeeded, after: :succeeded }
const passed_earlier = Peer { before: :succeeded }
const just_broke = Peer { before: :succeeded, after: :failed }
const was_mended = Peer { before: :failed, after: :succeeded }

test "a pipeline works elsewhere if enough other nodes pass it, one of them since" {
  expect works_elsewhere([passes, passed_earlier], min_peers: 2)
  expect not works_elsewhere([passes, Peer {}], min_peers: 2)
  expect works_elsewhere([passes], min_peers: 1)
  expect not works_elsewhere([passed_earlier, passed_earlier], min_peers: 2)
  expect not works_elsewhere([], min_peers: 1)
}

test "more than two thirds of the other nodes have to pass" {
  failing = each(just_broke, was_mended)
  expect not works_elsewhere([passes, passes, failing], min_peers: 2)
  expect works_elsewhere([passes, passes, passes, failing], min_peers: 2)
}

test "a pipeline fails elsewhere if half of the other nodes that ran it failed too" {
  expect fails_elsewhere([just_broke, Peer {}, Peer {}]) and fails_elsewhere([was_mended, passes])
  expect not fails_elsewhere([just_broke, passes, passed_earlier])
  expect not fails_elsewhere([Peer {}])
}

test "a node is a suspect once its latest failures outnumber its successes by the margin" {
  expect is_suspect([:against, :against, :success, :success, :success], margin: 2)
  expect is_suspect([:success, :against, :against, :excused, :against], margin: 2)
  expect not is_suspect([:success, :against, :against, :success, :against], margin: 2)
  expect not is_suspect([:excused, :against, :excused], margin: 2)
}

test "excused failures make no difference to a node" (marks: List<Mark>) {
  margin = each(1, 2, 5)
  expect is_suspect(marks, margin) == is_suspect(marks.filter(mark => mark != :excused), margin)
}
