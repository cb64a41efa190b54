import ./fleet { Fleet, app, beside }

fn Fleet.commands(self) -> Text {
  staying = @cluster.hosts.values().flat_map(host => host.processes.filter(it => it.is_staying()))
  staying.map(process => process.template.command[..]).join(" ")
}

// Leaves api waiting, as its companion runs on a new host that's too small for both. Once batch has
// displaced that, api brings it to the host with 8, and displaces whatever it may there.
fn Fleet.declare_waiting_pair(edit self) {
  @add_host("spare", 7)
  @declare("cache", app(1, 2))
  @declare("api", beside("cache", app(1, 6, priority: 3)))
}

test "copies fill the tightest host first, which leaves room for a large one" {
  var fleet = Fleet([10, 6])
  fleet.declare("web", app(2, 3))
  fleet.declare("db", app(1, 10))
  expect fleet.layout() == "db | web web"
}

test "processor units limit a host as memory does" {
  var fleet = Fleet([100, 100])
  fleet.declare("web", App { ..app(5, 1), cpu: 50 })
  expect fleet.layout() == "web web | web web"
}

test "a host takes only so many processes, however small" {
  var fleet = Fleet([])
  fleet.add_host("h1", 1_000, cpu: 1_000)
  fleet.declare("web", app(251, 1))
  expect fleet.cluster.placed_copies()["web"] == 250
}

test "new room goes to the most important copy that fits it" {
  var fleet = Fleet([])
  fleet.declare("batch", app(1, 6, priority: 1))
  fleet.declare("huge", app(1, 11, priority: 9))
  fleet.declare("tiny", app(1, 4, priority: 0))
  fleet.declare("web", app(1, 6, priority: 5))
  fleet.add_host("h1", 10)
  expect fleet.layout() == "web tiny"
}

test "scaling down stops a copy that isn't running, and then the newest" {
  var fleet = Fleet([5, 5, 5])
  fleet.declare("web", app(3, 5))
  fleet.obey("h2")
  fleet.obey("h3")
  fleet.declare("web", app(2, 5))
  expect fleet.layout() == "-web | web | web"
  fleet.declare("web", app(1, 5))
  expect fleet.layout() == "-web | web | -web"
}

test "a lost host's copies are replaced, and the extra ones are stopped when it's back" {
  var fleet = Fleet([10, 5])
  fleet.declare("db", app(1, 6))
  fleet.declare("web", app(1, 4))
  fleet.lose("h1")
  expect fleet.layout() == "db web | web"
  fleet.obey("h2")
  fleet.obey("h1")
  expect fleet.layout() == "db web | -web"
}

test "a copy reserves room that's being freed, unless another host has room now" {
  var fleet = Fleet([10, 20])
  fleet.declare("old", app(1, 10))
  fleet.declare("old", app(0, 10))
  fleet.declare("web", app(2, 10))
  expect fleet.layout() == "-old | web web"
  fleet.declare("web", app(4, 10))
  expect fleet.layout() == "-old +web | web web"
  fleet.obey("h1")
  expect fleet.layout() == "web | web web"
}

test "an important copy that loses its host displaces a lesser one, and starts after the stop" {
  var fleet = Fleet([10, 10])
  fleet.declare("db", app(1, 10, priority: 9))
  fleet.declare("batch", app(2, 5, priority: 1))
  fleet.all_obey()
  fleet.lose("h1")
  expect fleet.layout() == "db | -batch -batch +db"
  fleet.obey("h2")
  expect fleet.layout() == "db | db"
}

test "a copy of equal or higher priority is never displaced" {
  var fleet = Fleet([10])
  fleet.declare("web", app(1, 10, priority: 5))
  fleet.declare("db", app(1, 10, priority: each(4, 5)))
  expect fleet.layout() == "web"
}

test "nothing is displaced if that wouldn't make enough room" {
  var fleet = Fleet([10])
  fleet.declare("web", App { ..app(1, 5, priority: 5), cpu: 50 })
  fleet.declare("batch", app(1, 5))
  fleet.declare("large", app(1, 6, priority: 5))
  fleet.declare("busy", App { ..app(1, 5, priority: 5), cpu: 51 })
  expect fleet.layout() == "web batch"
}

test "nothing is displaced while a host has room, or soon will" {
  var fleet = Fleet([10, 20])
  fleet.declare("batch", app(1, 10))
  fleet.declare("old", app(1, 10))
  fleet.declare("old", app(0, 10))
  fleet.declare("db", app(2, 10, priority: 9))
  expect fleet.layout() == "batch | -old db +db"
}

test "only as many are displaced as it takes, and the least important" {
  var fleet = Fleet([10])
  for priority in [2, 1, 3] { fleet.declare("p{priority}", app(1, 3, priority)) }
  fleet.declare("tiny", app(1, 1))
  fleet.declare("db", app(1, 3, priority: 9))
  expect fleet.layout() == "p2 -p1 p3 tiny +db"
}

test "the host is chosen by its victims' priority, and then by their number" {
  var fleet = Fleet([10, 10, 10])
  fleet.declare("web", app(1, 10, priority: 2))
  fleet.declare("small", app(2, 5, priority: 1))
  fleet.declare("large", app(1, 10, priority: 1))
  fleet.declare("db", app(1, 10, priority: 9))
  expect fleet.layout() == "web | small small | -large +db"
  fleet.declare("db", app(2, 10, priority: 9))
  expect fleet.layout() == "web | -small -small +db | -large +db"
}

test "room that was made for a copy goes only to one that's more important still" {
  var fleet = Fleet([10])
  fleet.declare("batch", app(1, 10))
  fleet.declare("web", app(1, 10, priority: 5))
  fleet.declare("api", app(1, 10, priority: 5))
  expect fleet.layout() == "-batch +web"
  fleet.declare("db", app(1, 10, priority: 6))
  expect fleet.layout() == "-batch +db"
}

test "among equals, a lost host's largest copy is placed first" {
  var fleet = Fleet([20])
  for name in ["a", "b"] { fleet.declare(name, app(1, 3)) }
  fleet.declare("large", app(1, 6))
  for (name, memory) in [("h2", 6), ("h3", 3), ("h4", 2)] { fleet.add_host(name, memory) }
  fleet.lose("h1")
  expect fleet.layout() == "a b large | large | a | "
}

test "among equals, a follower is placed before others can take the room beside its companion" {
  var fleet = Fleet([20])
  fleet.declare("cache", app(1, 5))
  fleet.declare("api", beside("cache", app(1, 5)))
  fleet.declare("web", app(1, 5))
  for name in ["h2", "h3"] { fleet.add_host(name, 10) }
  fleet.lose("h1")
  expect fleet.layout() == "cache api web | cache api | web"
}

test "a copy that takes a reservation in the plan that made it answers for its victims" {
  var fleet = Fleet([8])
  fleet.declare("batch", app(1, 7, priority: 1))
  fleet.declare_waiting_pair()
  fleet.declare("web", app(1, 8, priority: 2))
  expect fleet.layout() == "-batch +cache +api | -cache +batch"
  expect fleet.cluster.hosts["h1"].processes[0].stage == :stopping(:displaced(by: "api"))
}

test "scaling down stops a blocked copy before one that can start" {
  var fleet = Fleet([5, 5])
  fleet.declare("web", app(2, 5))
  fleet.run_only("h1", [], stray: "stray")
  fleet.declare("web", app(1, 5))
  expect fleet.layout() == "-web | web"
  expect fleet.cluster.hosts["h1"].processes[0].stage is :stopping(:not_needed)
}
