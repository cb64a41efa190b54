import ./app as declarations { Amount, App, Name }
import ./fleet { Fleet, app }

fn beside(companion: Name, take declared: App) -> App {
  App { ..declared, share_host_with: [companion] }
}

// For each process that's being displaced, the application that it's displaced by.
fn Fleet.displacers(self) -> List<Text> {
  @cluster.hosts.values().flat_map(host => host.processes.filter_map(process => {
    if process.stage is :stopping(:displaced(by)) { copy by } else { none }
  }))
}

// h1 runs api and its lesser companion, and h2 has this offer and runs batch.
fn with_pair_and_batch(offer: Amount, batch: App) -> Fleet {
  var fleet = Fleet([10])
  fleet.declare("proxy", app(1, 2))
  fleet.declare("api", beside("proxy", app(1, 8, priority: 100)))
  fleet.add_host("h2", offer)
  fleet.declare("batch", batch)
  fleet.all_obey()
  fleet
}

test "an important copy that loses its host displaces for its lesser companion too" {
  var fleet = with_pair_and_batch(10, app(2, 5, priority: 1))
  fleet.lose("h1")
  expect fleet.layout() == "proxy api | -batch -batch +proxy +api"
  expect fleet.displacers() == ["api", "api"]
  fleet.obey("h2")
  expect fleet.cluster.hosts["h2"].to_start().map(it => it.template.app[..]) == ["proxy", "api"]
  expect fleet.layout() == "proxy api | proxy api"
}

test "nothing is displaced for a group that wouldn't fit whole" {
  var fleet = with_pair_and_batch(9, app(1, 8, priority: 1))
  fleet.lose("h1")
  expect fleet.layout() == "proxy api | batch"
}

test "a group displaces only what its follower may" {
  var fleet = Fleet([10])
  fleet.declare("batch", app(2, 5, priority: 1))
  fleet.declare("proxy", app(1, 2))
  fleet.declare("api", beside("proxy", app(1, 8, priority: 1)))
  expect fleet.layout() == "batch batch"
  fleet.declare("api", beside("proxy", app(1, 8, priority: 2)))
  expect fleet.layout() == "-batch -batch +proxy +api" and fleet.displacers() == ["api", "api"]
}

test "a copy brings its companion's companion, and displaces no more than the three need" {
  var fleet = Fleet([10])
  fleet.declare("batch", app(2, 5, priority: 1))
  fleet.declare("log", app(1, 1))
  fleet.declare("proxy", beside("log", app(1, 1)))
  fleet.declare("api", beside("proxy", app(1, 3, priority: 9)))
  expect fleet.displacers() == ["api"]
  fleet.obey("h1")
  expect fleet.layout() == "batch log proxy api"
}

test "a running companion isn't moved or multiplied for its follower" {
  var fleet = Fleet([2])
  fleet.declare("proxy", app(1, 2))
  fleet.add_host("h2", 10)
  fleet.declare("batch", app(2, 5, priority: 1))
  fleet.all_obey()
  fleet.declare("api", beside("proxy", app(1, 8, priority: 100)))
  expect fleet.layout() == "proxy | batch batch"
  fleet.declare("proxy", app(2, 2))
  expect fleet.layout() == "proxy | -batch -batch +proxy +api"
  expect fleet.displacers() == ["api", "api"]
}

test "when full hosts are lost, every important application comes back with its sidecar" {
  set_time_limit(120s)
  var fleet = Fleet(List.filled(24, 20))
  for number in 0..24 {
    fleet.declare("side{number}", app(1, 1))
    fleet.declare("app{number}", beside(Name("side{number}"), app(1, 9, priority: 100)))
  }

  fleet.declare("batch", app(48, 5, priority: 1))
  fleet.all_obey()
  for name in ["h1", "h2", "h3"] { fleet.lose(name) }
  fleet.all_obey()
  placed = fleet.cluster.placed_copies()
  for number in 0..24 { expect placed.get("app{number}") == 1 }
}
