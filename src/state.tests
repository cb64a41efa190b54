import ./fleet { Fleet, app }

// Returns whether the rules let this caller save a report that h1's process has stopped.
fn may_confirm(caller: Str) -> Bool {
  var fleet = Fleet([10]), before = State {}
  fleet.declare("web", app(1, 10))
  fleet.declare("web", app(0, 10))
  before.hosts.put("h1", fleet.cluster.hosts["h1"])
  fleet.obey("h1")
  var after = copy before, tx = saved_state.fake_tx(caller, Moment.epoch())
  after.hosts.put("h1", fleet.cluster.hosts["h1"])
  saved_state.run_rules(before, after, edit tx)
  tx.broken_rule is none
}

test "only a process's own host frees its resources" {
  expect may_confirm("h1")
  expect not may_confirm("h2") and not may_confirm("ops") and not may_confirm("")
}
