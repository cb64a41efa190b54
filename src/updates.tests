import ./fleet { Fleet, app, beside }

test "a new command replaces one copy at a time, each after the last is running" {
  var fleet = Fleet([10])
  fleet.declare("web", app(2, 5))
  fleet.obey("h1")
  fleet.declare("web", App { ..app(2, 5), command: "v2" })
  expect fleet.layout() == "-web web +web"
  fleet.obey("h1")  // It stops the first.
  expect fleet.commands() == "run v2"
  fleet.obey("h1")  // It starts the replacement.
  expect fleet.commands() == "v2 v2"
}

test "a command that never runs takes down one copy, which the next command replaces first" {
  var fleet = Fleet([100])
  fleet.declare("web", app(3, 5))
  fleet.obey("h1")
  fleet.declare("web", App { ..app(3, 5), command: "broken" })
  fleet.plan()
  expect fleet.commands() == "run run broken"
  fleet.declare("web", App { ..app(3, 5), command: "mended" })
  expect fleet.commands() == "run run mended"
}

test "a copy keeps running, at its old size, until its larger replacement has a place" {
  var fleet = Fleet([10])
  fleet.declare("web", app(1, 5))
  fleet.obey("h1")
  fleet.declare("web", app(1, 11))
  expect fleet.layout() == "web" and fleet.cluster.hosts["h1"].assigned().memory == 5
  fleet.add_host("h2", 11)
  expect fleet.layout() == "-web | web"
}

test "a companion is replaced beside its follower, which keeps running" {
  var fleet = Fleet([10])
  fleet.declare("cache", app(1, 5))
  fleet.declare("web", beside("cache", app(1, 5)))
  fleet.add_host("h2", 10)
  fleet.all_obey()
  fleet.declare("cache", app(1, 6))
  expect fleet.layout() == "cache web | "
  fleet.declare("cache", app(1, 4))
  expect fleet.layout() == "-cache web +cache | "
  fleet.all_obey()
  expect fleet.layout() == "web cache | "
}

test "an update doesn't go on because copies that aren't running yet are displaced for a moment" {
  var fleet = Fleet([6])
  fleet.declare("web", app(1, 4))
  fleet.declare("web", app(3, 1))
  fleet.declare("db", app(1, 2, priority: 9))
  expect fleet.layout() == "web -web -web +db"
}

test "a stop that's called off doesn't let an update stop a second copy" {
  var fleet = Fleet([2])
  fleet.declare("web", app(2, 1))
  fleet.obey("h1")
  fleet.add_host("h2", 1, cpu: 1)
  fleet.declare("db", App { ..app(1, 1, priority: 9), cpu: 2 })
  fleet.declare("db", app(0, 1))
  expect fleet.layout() == "web -web | web"
  fleet.declare("web", App { ..app(2, 1), command: "v2" })
  expect fleet.layout() == "web -web | -web +web"
}

test "an old copy keeps running if its replacement would lose its place on another host" {
  var fleet = Fleet([1, 8])
  fleet.declare("web", app(1, 1, priority: 2))
  fleet.declare("batch", app(1, 7, priority: 1))
  fleet.declare_waiting_pair()
  fleet.declare("web", app(1, 8, priority: 2))
  expect fleet.layout() == "web | batch | cache"
}

test "an old copy whose own room goes to a more important one is displaced" {
  var fleet = Fleet([8])
  fleet.declare("web", app(1, 1, priority: 2))
  fleet.declare("batch", app(1, 7, priority: 1))
  fleet.declare_waiting_pair()
  fleet.declare("web", app(1, 8, priority: 2))
  expect fleet.layout() == "-web -batch +cache +api | -cache +batch"
  expect fleet.cluster.hosts["h1"].processes[0].stage == :stopping(:displaced(by: "api"))
}

test "an old copy's room doesn't go to an equal while its replacement's goes to a greater" {
  var fleet = Fleet([7])
  fleet.declare("web", App { ..app(1, 1), cpu: 30 })
  fleet.declare("db", app(1, 6, priority: 1))
  fleet.declare("rival", app(2, 1))
  fleet.declare("web", App { ..app(1, 2), cpu: 30 })
  fleet.declare("db", app(2, 3, priority: 1))
  expect fleet.layout() == "web -db +db +db"
}

test "a host that comes back with an old version doesn't stop the new one" {
  var fleet = Fleet([10, 20])
  fleet.declare("web", app(1, 5))
  fleet.all_obey()
  fleet.lose("h1")
  fleet.declare("web", App { ..app(1, 5), command: "v2" })
  for _ in 0..2 { fleet.all_obey() }
  expect fleet.layout() == "web | web"
  fleet.obey("h1")
  expect fleet.layout() == "-web | web" and fleet.commands() == "v2"
}

test "an outdated reservation isn't given up for room that a greater copy then takes" {
  var fleet = Fleet([6, 2])
  for (name, memory) in [("b", 2), ("a", 1)] { fleet.declare(name, app(1, memory)) }
  for name in ["a", "b"] { fleet.declare(name, app(0, 1)) }
  fleet.declare("api", app(1, 6, priority: 2))
  fleet.declare("db", app(1, 5, priority: 2))
  fleet.declare("web", app(1, 2, priority: 1))
  fleet.declare("web", app(1, 3, priority: 1))
  expect fleet.layout() == "-a +api | -b +web"
  fleet.declare("api", app(1, 1, priority: 2))
  expect fleet.layout() == "-a api +db | -b +web"
}
