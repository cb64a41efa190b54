import ./app as declarations { Amount, App, Copies, Name }
import ./fleet { Fleet, app, beside }
import ./host { Offer, Report }

// For each process that's being displaced, the application that it's displaced by.
fn Fleet.displacers(self) -> List<Text> {
  @cluster.hosts.values().flat_map(host => host.processes.filter_map(process => {
    if process.stage is :stopping(:displaced(by)) { copy by } else { none }
  }))
}

// h1 runs api and its lesser companion, and h2 has this offer and runs batch.
fn with_pair_and_batch(offer: Amount, batch: App) -> Fleet {
  var fleet = Fleet([10])
  fleet.declare("proxy", app(1, 2))
  fleet.declare("api", beside("proxy", app(1, 8, priority: 100)))
  fleet.add_host("h2", offer)
  fleet.declare("batch", batch)
  fleet.all_obey()
  fleet
}

test "an important copy that loses its host displaces for its lesser companion too" {
  var fleet = with_pair_and_batch(10, app(2, 5, priority: 1))
  fleet.lose("h1")
  expect fleet.layout() == "proxy api | -batch -batch +proxy +api"
  expect fleet.displacers() == ["api", "api"]
  fleet.obey("h2")
  expect fleet.cluster.hosts["h2"].to_start().map(it => it.template.app[..]) == ["proxy", "api"]
  expect fleet.layout() == "proxy api | proxy api"
}

test "nothing is displaced for a group that wouldn't fit whole" {
  var fleet = with_pair_and_batch(9, app(1, 8, priority: 1))
  fleet.lose("h1")
  expect fleet.layout() == "proxy api | batch"
}

test "a group displaces only what its follower may" {
  var fleet = Fleet([10])
  fleet.declare("batch", app(2, 5, priority: 1))
  fleet.declare("proxy", app(1, 2))
  fleet.declare("api", beside("proxy", app(1, 8, priority: 1)))
  expect fleet.layout() == "batch batch"
  fleet.declare("api", beside("proxy", app(1, 8, priority: 2)))
  expect fleet.layout() == "-batch -batch +proxy +api" and fleet.displacers() == ["api", "api"]
}

test "a copy brings its companion's companion, and displaces no more than the three need" {
  var fleet = Fleet([10])
  fleet.declare("batch", app(2, 5, priority: 1))
  fleet.declare("log", app(1, 1))
  fleet.declare("proxy", beside("log", app(1, 1)))
  fleet.declare("api", beside("proxy", app(1, 3, priority: 9)))
  expect fleet.displacers() == ["api"]
  fleet.obey("h1")
  expect fleet.layout() == "batch log proxy api"
}

test "a running companion isn't moved or multiplied for its follower" {
  var fleet = Fleet([2])
  fleet.declare("proxy", app(1, 2))
  fleet.add_host("h2", 10)
  fleet.declare("batch", app(2, 5, priority: 1))
  fleet.all_obey()
  fleet.declare("api", beside("proxy", app(1, 8, priority: 100)))
  expect fleet.layout() == "proxy | batch batch"
  fleet.declare("proxy", app(2, 2))
  expect fleet.layout() == "proxy | -batch -batch +proxy +api"
  expect fleet.displacers() == ["api", "api"]
}

test "when full hosts are lost, every important application comes back with its sidecar" {
  set_time_limit(120s)
  var fleet = Fleet(List.filled(24, 20))
  for number in 0..24 {
    fleet.declare("side{number}", app(1, 1))
    fleet.declare("app{number}", beside(Name("side{number}"), app(1, 9, priority: 100)))
  }

  fleet.declare("batch", app(48, 5, priority: 1))
  fleet.all_obey()
  for name in ["h1", "h2", "h3"] { fleet.lose(name) }
  fleet.all_obey()
  placed = fleet.cluster.placed_copies()
  for number in 0..24 { expect placed.get("app{number}") == 1 }
}

test "a group goes to a host with room, rather than displace beside a running companion" {
  var fleet = Fleet([10])
  fleet.declare("proxy", app(2, 6))
  fleet.declare("batch", app(1, 4, priority: 1))
  fleet.cluster.hosts["h2"] = Host(Offer { memory: 10, cpu: 100 })
  fleet.cluster.apps["api"] = beside("proxy", app(1, 4, priority: 9))
  fleet.obey("h2")
  expect fleet.layout() == "proxy batch | proxy api"
}

test "a group takes the host that it leaves fullest, unless more copies need its companion" {
  (copies, expected): (Copies, Str) = each((1, "proxy api | "), (3, " | proxy api api api"))
  var fleet = Fleet([4, 20])
  fleet.declare("api", beside("proxy", app(copies, 2, priority: 9)))
  fleet.declare("proxy", app(1, 2))
  expect fleet.layout() == expected
}

test "a group keeps clear of what its companion avoids, and doesn't go by that one's priority" {
  var fleet = Fleet([10, 10])
  fleet.declare("noisy", app(1, 1, priority: 9))
  fleet.declare("web", app(1, 10, priority: 5))
  fleet.declare("proxy", App { ..app(1, 2), avoid: ["noisy"] })
  fleet.declare("api", beside("proxy", app(1, 2, priority: 5)))
  expect fleet.layout() == "noisy | web"
  fleet.declare("api", App { ..beside("proxy", app(1, 2, priority: 6)), avoid: ["proxy"] })
  expect fleet.layout() == "noisy | web"
  fleet.declare("api", beside("proxy", app(1, 2, priority: 6)))
  expect fleet.layout() == "noisy | -web +proxy +api"
}

test "a companion's other copies have only its own priority" {
  var fleet = Fleet([10, 10])
  fleet.declare("batch", app(2, 10, priority: 1))
  fleet.declare("proxy", app(2, 2))
  fleet.declare("api", beside("proxy", app(1, 8, priority: 9)))
  expect fleet.layout() == "-batch +proxy +api | batch"
}

test "a copy takes along a new companion and what that has brought, and spares their victim" {
  var fleet = Fleet([2, 10])
  fleet.declare("tiny", app(1, 2, priority: 1))
  fleet.declare("batch", app(1, 10, priority: 2))
  fleet.declare("proxy", beside("log", app(1, 1, priority: 5)))
  fleet.declare("api", beside("proxy", app(1, 8, priority: 5)))
  fleet.declare("log", app(1, 1))
  expect fleet.layout() == "tiny | -batch +log +proxy +api"
}

test "a reserved copy brings a companion to a host that can start both at once" {
  var fleet = Fleet([10])
  fleet.declare("batch", app(2, 10, priority: 1))
  fleet.declare("proxy", app(2, 2))
  fleet.declare("api", beside("proxy", app(1, 8, priority: 9)))
  fleet.report("h1", Report { running: [] })
  fleet.add_host("h2", 10)
  expect fleet.layout() == "-batch +batch | proxy api"
}

test "a pair whose stops turn out to be needless stays where it's running" {
  var fleet = with_pair_and_batch(1, app(0, 1))
  fleet.declare("db", app(1, 10, priority: 200))
  expect fleet.layout() == "-proxy -api +db | "
  fleet.declare("db", app(0, 10, priority: 200))
  expect fleet.layout() == "proxy api | "
}

test "a follower isn't restarted beside the companion that it brings" {
  var fleet = Fleet([20])
  fleet.declare("api", app(1, 8, priority: 9))
  fleet.obey("h1")
  fleet.declare("api", beside("proxy", app(1, 8, priority: 9)))
  fleet.declare("proxy", app(1, 2))
  expect fleet.layout() == "api proxy"
}

test "a companion isn't restarted if its follower's victims leave room for it" {
  var fleet = Fleet([10])
  fleet.declare("proxy", app(1, 3))
  fleet.declare("batch", app(1, 8, priority: 1))
  expect fleet.layout() == "-proxy +batch"
  fleet.declare("api", beside("proxy", app(1, 3, priority: 9)))
  expect fleet.layout() == "proxy api"
}

// NOTES.md allows this. Once the update has begun, api would fit on h1 if it could bring log.
test "a lesser follower keeps a companion, if a greater has room only after a lesser update" {
  var fleet = Fleet([8, 4])
  fleet.declare("cache", app(1, 5))
  fleet.declare("api", App { ..app(1, 5, priority: 9), share_host_with: ["cache", "log"] })
  fleet.declare("job", beside("log", app(1, 3, priority: 5)))
  fleet.cluster.apps["log"] = app(1, 1)
  fleet.declare("cache", app(1, 1))
  expect fleet.layout() == "-cache cache | log job"
}
