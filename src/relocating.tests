import ./fleet { Fleet, app, beside }

test "a stop that's never confirmed doesn't keep a copy from room elsewhere" {
  var fleet = Fleet([10])
  fleet.declare("old", app(1, 10))
  fleet.declare("old", app(0, 10))
  fleet.declare("web", app(1, 10))
  expect fleet.layout() == "-old +web"
  fleet.add_host("h2", 10)
  expect fleet.layout() == "-old | web"
}

test "a blocked copy moves when another host can start it, and a running one is left alone" {
  var fleet = Fleet([10])
  for name in ["api", "db"] { fleet.declare(name, app(1, 5)) }
  fleet.run_only("h1", ["db"], stray: "stray")
  expect fleet.layout() == "api db"
  fleet.add_host("h2", 10)
  expect fleet.layout() == "-api db | api"
}

test "a blocked copy displaces nothing, and doesn't move to wait for a stop" {
  var fleet = Fleet([10, 10])
  fleet.declare("api", app(1, 10, priority: 9))
  fleet.declare("batch", app(1, 10))
  fleet.run_only("h1", [], stray: "stray")
  expect fleet.layout() == "api | batch"
  fleet.declare("batch", app(0, 10))
  expect fleet.layout() == "api | -batch"
  fleet.obey("h2")
  expect fleet.layout() == "-api | api"
}

test "new room goes to a blocked copy before a lesser one that has no place" {
  var fleet = Fleet([10])
  fleet.declare("api", app(1, 10, priority: 9))
  fleet.declare("batch", app(1, 10))
  fleet.run_only("h1", [], stray: "stray")
  fleet.add_host("h2", 10)
  expect fleet.layout() == "-api | api"
}

test "a blocked companion stays while it's needed, and leaves once its follower has" {
  var fleet = Fleet([10])
  proxy = app(1, 2, priority: each(0, 9))
  fleet.declare("proxy", proxy)
  fleet.declare("api", beside("proxy", app(1, 5, priority: 5)))
  fleet.run_only("h1", [], stray: "stray")
  fleet.add_host("h2", 10)
  expect fleet.layout() == "proxy api | "
  fleet.declare("proxy", App { ..proxy, copies: 2 })
  expect fleet.layout() == "-proxy -api | proxy api proxy"
}

test "an outdated copy that's blocked is replaced as declared, without waiting for its turn" {
  var fleet = Fleet([10])
  fleet.declare("web", app(2, 5))
  fleet.run_only("h1", [], stray: "stray")
  fleet.declare("web", App { ..app(2, 5), command: "v2" })
  fleet.add_host("h2", 10)
  expect fleet.layout() == "-web -web | web web" and fleet.commands() == "v2 v2"
}

test "a blocked copy keeps its place if its replacement would lose its own" {
  var fleet = Fleet([8])
  fleet.declare("web", app(1, 8, priority: 2))
  fleet.declare_waiting_pair()
  fleet.run_only("h1", [], stray: "stray")

  // If web took the new host, batch would set cache free for api to bring there.
  fleet.cluster.apps["batch"] = app(1, 7, priority: 1)
  fleet.add_host("h3", 8)
  expect fleet.layout() == "web | cache | batch"
}

test "one blocked copy moves if its companion's update leaves room for no more" {
  var fleet = Fleet([6, 5])
  fleet.declare("proxy", App { ..app(2, 2), avoid: ["proxy"] })
  fleet.declare("api", beside("proxy", app(3, 1, priority: 1)))
  fleet.all_obey()
  fleet.lose("h1")
  fleet.run_only("h2", [], stray: "stray")
  fleet.declare("proxy", app(2, 3))
  fleet.obey("h1")
  expect fleet.layout() == "-proxy api proxy | proxy -api api api"
}
