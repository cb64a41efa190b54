import ./app as declarations { Amount, App, Copies }
import ./fleet { Fleet, app, beside }
import ./host { Report }

test "an application that avoids itself has one copy on each host" {
  var fleet = Fleet([10, 10])
  fleet.declare("web", App { ..app(3, 1), avoid: ["web"] })
  expect fleet.layout() == "web | web"
}

test "two applications keep apart, whichever of them says so" {
  var fleet = Fleet([10, 10])
  first_avoids = each(true, false)
  fleet.declare("a", App { ..app(1, 1), avoid: if first_avoids { ["b"] } else { [] } })
  fleet.declare("b", App { ..app(1, 1), avoid: if first_avoids { [] } else { ["a"] } })
  expect fleet.layout() == "a | b"
}

test "an avoided process is displaced if it's lesser, and has to be gone before the start" {
  var fleet = Fleet([10])
  fleet.declare("tiny", app(1, 1))
  fleet.declare("batch", App { ..app(1, 1), avoid: ["db"] })
  fleet.declare("db", app(1, 1))
  expect fleet.layout() == "tiny batch"
  fleet.declare("db", app(1, 1, priority: 1))
  expect fleet.layout() == "tiny -batch +db"
  fleet.obey("h1")
  expect fleet.layout() == "tiny db"
}

test "a new rule moves the copies of the application that declares it" {
  var fleet = Fleet([10, 20, 30])
  fleet.declare("web", app(2, 1))
  fleet.declare("db", app(2, 1))
  fleet.obey("h1")
  fleet.declare("db", App { ..app(2, 1), avoid: ["db"] })
  expect fleet.layout() == "web web db -db | db | "
  fleet.declare("web", App { ..app(2, 1), avoid: ["db"] })
  expect fleet.layout() == "-web -web db -db | db | web web"
}

test "a new priority applies to the copies that are already running" {
  var fleet = Fleet([10])
  fleet.declare("web", app(1, 10, priority: 5))
  fleet.declare("db", app(1, 10, priority: 3))
  fleet.declare("web", app(1, 10, priority: 2))
  expect fleet.layout() == "-web +db"
}

test "a copy waits for its companion, and then joins it" {
  var fleet = Fleet([5, 10])
  fleet.declare("web", beside("cache", app(1, 1, priority: 9)))
  expect fleet.layout() == " | "
  fleet.declare("cache", app(1, 6))
  expect fleet.layout() == " | cache web"
}

test "a copy doesn't start before its companion does" {
  var fleet = Fleet([10])
  fleet.declare("old", app(1, 9))
  fleet.declare("old", app(0, 9))
  fleet.declare("cache", app(1, 5))
  fleet.declare("web", beside("cache", app(1, 1)))
  expect fleet.layout() == "-old +cache +web"
  fleet.obey("h1")
  expect fleet.layout() == "cache web"
}

test "a companion that goes takes those that need it along" {
  var fleet = Fleet([10])
  fleet.declare("cache", app(1, 1))
  fleet.declare("web", beside("cache", app(1, 1)))
  fleet.declare("proxy", beside("web", app(1, 1)))
  fleet.declare("cache", app(0, 1))
  expect fleet.layout() == "-cache -web -proxy"
}

test "scaling down spares the copy that's a companion" {
  var fleet = Fleet([5, 10])
  fleet.declare("cache", app(2, 5))
  fleet.declare("web", beside("cache", app(1, 1)))
  fleet.declare("cache", app(1, 5))
  expect fleet.layout() == "-cache | cache web"
}

test "a copy doesn't displace its own companion" {
  var fleet = Fleet([10])
  fleet.declare("cache", app(1, 5))
  fleet.declare("batch", app(1, 5, priority: 1))
  fleet.declare("web", beside("cache", app(1, 6, priority: 9)))
  expect fleet.layout() == "cache batch"
  fleet.declare("web", beside("cache", app(1, 5, priority: 9)))
  expect fleet.layout() == "cache -batch +web"
}

test "a companion is displaced only if all that need it can be too" {
  var fleet = Fleet([10])
  fleet.declare("cache", app(1, 8))
  fleet.declare("web", beside("cache", app(1, 1)))
  fleet.declare("proxy", beside("web", app(1, 1, priority: 5)))
  fleet.declare("db", app(1, 5, priority: 5))
  expect fleet.layout() == "cache web proxy"
  fleet.declare("db", app(1, 5, priority: 6))
  expect fleet.layout() == "-cache -web -proxy +db"
}

test "after a host restarts, a follower isn't started until its companion can be" {
  var fleet = Fleet([10])
  fleet.declare("db", app(1, 8))
  fleet.declare("cache", beside("db", app(1, 1)))
  fleet.declare("web", beside("cache", app(1, 1)))
  fleet.obey("h1")
  fleet.declare("db", app(1, 7))
  fleet.report("h1", Report { running: [] })
  expect fleet.layout() == "-db cache web +db"
  expect fleet.cluster.hosts["h1"].to_start().is_empty()
  fleet.report("h1", Report { running: [], stopped: fleet.cluster.hosts["h1"].to_stop() })
  expect fleet.cluster.hosts["h1"].to_start().size == 3
}

test "a companion that comes back doesn't take a follower down with its replacement" {
  var fleet = Fleet([3])
  fleet.declare("cache", app(1, 1))
  fleet.declare("web", beside("cache", app(1, 2, priority: 5)))
  fleet.add_host("h2", 10)
  fleet.all_obey()
  fleet.lose("h1")
  fleet.declare("db", beside("cache", app(1, 6, priority: each(1, 9))))
  fleet.all_obey()
  fleet.obey("h1")
  expect fleet.layout() == "-cache -web | cache web db"
}

test "scaling a companion down costs the least important follower" {
  var fleet = Fleet([3, 10])
  fleet.declare("cache", App { ..app(2, 1), avoid: ["cache"] })
  fleet.declare("batch", beside("cache", app(1, 2)))
  fleet.declare("db", beside("cache", app(1, 9, priority: 9)))
  fleet.all_obey()
  fleet.declare("cache", App { ..app(1, 1), avoid: ["cache"] })
  expect fleet.layout() == "-cache -batch | cache db"
}

test "a follower that has to go anyway doesn't decide which copy of a companion is surplus" {
  var fleet = Fleet([10])
  fleet.declare("db", app(1, 1))
  fleet.declare("cache", beside("db", app(1, 1)))
  fleet.declare("web", beside("cache", app(1, 1)))
  fleet.add_host("h2", 1)
  fleet.lose("h1")
  fleet.obey("h2")
  if each(false, true) {
    _ = fleet.cluster.apps.swap_remove("cache")
    fleet.plan()
  } else {
    fleet.declare("cache", beside("db", app(0, 1)))
  }

  fleet.report("h1", Report { running: [] })
  expect fleet.layout() == "-db -cache -web | db"
}

test "a follower that its companion's update blocks moves beside another copy, once that can start" {
  var fleet = Fleet([8, 10])
  proxy = App { ..app(1, 4), avoid: ["proxy"] }
  fleet.declare("api", beside("proxy", App { ..app(1, 1), spread: each(false, true) }))
  fleet.lose("h2")
  fleet.declare("proxy", proxy)
  fleet.obey("h2")
  fleet.declare("proxy", App { ..proxy, command: "v2" })
  expect fleet.layout() == "-proxy api +proxy | "
  fleet.declare("proxy", App { ..proxy, copies: 2, command: "v2" })
  expect fleet.layout() == "-proxy -api +proxy | proxy api"
}

test "a follower moves in the change that blocks it, and stays if its new companion can start" {
  (memory, layout) = each((5, "-proxy -api +proxy | proxy api"), (9, "-proxy api proxy | proxy"))
  var fleet = Fleet([Amount(memory)])
  fleet.declare("proxy", app(1, 4))
  fleet.declare("api", beside("proxy", app(1, 1)))
  fleet.add_host("h2", 20)
  fleet.declare("proxy", app(2, 4))
  fleet.obey("h2")
  fleet.declare("proxy", App { ..app(2, 4), command: "v2" })
  expect fleet.layout() == layout
}

test "a follower isn't assigned beside a companion that's blocked" {
  var fleet = Fleet([10])
  fleet.declare("db", app(1, 2))
  fleet.declare("batch", app(1, 2))
  fleet.declare("batch", App { ..app(1, 2), avoid: ["db"] })
  fleet.declare("api", beside("db", app(1, 2)))
  expect fleet.layout() == "db -batch +api"
  fleet.obey("h1")
  expect fleet.layout() == "db api"
}

// Some of a host's processes, by position. The oldest is 0.
type Ages = List<Int>

test "which copy of a companion is needed depends on how that's asked, if the host has several" {
  (copies, running, only, best, only_running): (Copies, Ages, Ages, Ages, Ages) = each(
    (1, [], [0], [0], []),
    (1, [0], [0], [0], [0]),
    (2, [], [], [], []),
    (2, [1], [], [1], [1]),
    (2, [0, 1], [], [], []),
  )

  var fleet = Fleet([10])
  fleet.declare("proxy", app(copies, 1))
  fleet.declare("api", beside("proxy", app(1, 1)))
  ids = fleet.cluster.hosts["h1"].processes.map(it => copy it.id)
  fleet.report("h1", Report { running: running.map(at => copy ids[at]) })
  host = fleet.cluster.hosts["h1"]
  expect oldest_copies_of_companions(host).keys() == ids[..1]
  for at, process in host.processes {
    expect is_only_copy_of_companion(host, process) == only.has(at)
    expect is_best_copy_of_companion(host, process) == best.has(at)
    expect is_only_running_copy_of_companion(host, process) == only_running.has(at)
  }
}
