import ./app as declarations { App }
import ./fleet { Fleet, app, beside }
import ./host { Offer, Report }

// One line for each host.
fn Fleet.why(self, name: Str) -> List<Text> {
  found = waiting(@cluster, name) else return []
  found.hosts.map(verdict => json.encode(verdict.reasons))
}

test "an application whose copies are all assigned has nothing to explain" {
  var fleet = Fleet([10])
  fleet.declare("web", app(each(0, 2), 5))
  expect waiting(fleet.cluster, "web") is none
}

test "a copy waits even if there are no hosts" {
  var fleet = Fleet([])
  fleet.declare("web", app(2, 5))
  expect waiting(fleet.cluster, "web") == Waiting { copies: 2, hosts: [] }
}

test "a host that can't be used says why" {
  var fleet = Fleet([10, 10])
  fleet.lose("h1")
  fleet.run_only("h2", [], stray: "stray")
  fleet.cluster.hosts["h3"] = Host(Offer { memory: 10, cpu: 10 })
  fleet.declare("web", app(1, 5))
  expect fleet.why("web") == [
    `[{"reason":"host_lost"}]`,
    `[{"reason":"unknown_processes"}]`,
    `[{"reason":"host_awaited"}]`,
  ]
}

test "a shortfall counts what could be displaced as obtainable" {
  var fleet = Fleet([10])
  fleet.declare("db", app(1, 4, priority: 5))
  fleet.declare("batch", app(1, 5))
  fleet.declare("web", App { ..app(1, 7, priority: 5), cpu: 100 })
  expect fleet.why("web") == [
    `[{"reason":"not_enough_memory","needed":7,"obtainable":6},`
      + `{"reason":"not_enough_cpu","needed":100,"obtainable":99}]`,
  ]
}

test "a host that has its fill of processes says so" {
  var fleet = Fleet([])
  fleet.add_host("h1", 1_000, cpu: 1_000)
  fleet.declare("web", app(251, 1))
  expect fleet.why("web") == [`[{"reason":"too_many_processes","needed":1,"obtainable":0}]`]
}

test "missing and avoided neighbors are named" {
  var fleet = Fleet([10, 20])
  fleet.declare("cache", app(1, 1))
  fleet.declare("noisy", App { ..app(2, 1), avoid: ["web"] })
  fleet.declare("web", beside("cache", app(1, 1)))
  expect fleet.why("web") == [
    `[{"reason":"avoided","apps":["noisy"]}]`,
    `[{"reason":"missing_companions","apps":["cache"]}]`,
  ]
}

test "a copy with a reservation names the stops that it's waiting for" {
  var fleet = Fleet([10, 10])
  fleet.declare("batch", app(2, 10))
  fleet.declare("db", app(1, 10, priority: 9))
  awaiting = `{"reason":"awaiting_stops","processes":["p-00001"]}`
  expect fleet.why("db") == ["[{awaiting}]", `[{"reason":"would_displace"}]`]
  fleet.declare("db", app(3, 10, priority: 9))
  full = `{"reason":"not_enough_memory","needed":10,"obtainable":0}`
  expect fleet.why("db")[0] == "[{awaiting},{full}]"
}

test "a reserved companion says why it doesn't move to a free host" {
  var fleet = Fleet([10])
  fleet.declare("batch", app(1, 10))
  fleet.declare("cache", app(1, 5, priority: 9))
  fleet.declare("web", beside("cache", app(1, 5)))
  fleet.add_host("h2", 5)
  expect fleet.why("cache")[1] == `[{"reason":"needed_where_reserved"}]`
}

test "a copy that nothing needs isn't said to be needed where it's reserved" {
  var fleet = Fleet([2, 10])
  fleet.declare("cache", app(2, 1))
  fleet.declare("web", beside("cache", app(1, 1, priority: 9)))
  expect fleet.layout() == "cache -cache +web | cache"
  expect fleet.why("web")[1] == `[{"reason":"reserved_elsewhere"}]`
}

fn Fleet.why_stalled(self, name: Str) -> List<Text> {
  found = update_waiting(@cluster, name) else return []
  found.hosts.map(verdict => json.encode(verdict.reasons))
}

test "an update can have the room of just one old copy, and isn't stalled while it's under way" {
  var fleet = Fleet([10])
  fleet.declare("web", app(2, 4))
  fleet.obey("h1")
  fleet.declare("web", app(2, 7))
  expect fleet.why_stalled("web") == [`[{"reason":"not_enough_memory","needed":7,"obtainable":6}]`]
  fleet.declare("web", app(2, 6))
  for _ in 0..2 {
    expect fleet.why_stalled("web").is_empty()
    fleet.obey("h1")
  }

  expect fleet.why_stalled("web") == [`[{"reason":"not_enough_memory","needed":6,"obtainable":4}]`]
}

test "a companion's update says why it doesn't use a free host" {
  var fleet = Fleet([10])
  fleet.declare("cache", app(1, 5))
  fleet.declare("web", beside("cache", app(1, 5)))
  fleet.add_host("h2", 10)
  fleet.declare("cache", app(1, 6))
  expect fleet.why_stalled("cache") == [
    `[{"reason":"not_enough_memory","needed":6,"obtainable":5}]`,
    `[{"reason":"updated_on_own_host"}]`,
  ]
}

test "an update says when it's held back for a more important copy" {
  var fleet = Fleet([1, 8])
  fleet.declare("web", app(1, 1, priority: 2))
  fleet.declare("batch", app(1, 7, priority: 1))
  fleet.add_host("h3", 7)
  fleet.declare("cache", app(1, 2))
  fleet.declare("api", beside("cache", app(1, 6, priority: 3)))
  fleet.declare("web", app(1, 8, priority: 2))
  expect fleet.layout() == "web | batch | cache"
  expect fleet.why_stalled("web")[1] == `[{"reason":"held_back"}]`
}
