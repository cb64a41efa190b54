import ./fleet { Fleet, app, beside }
import ./host { Report }

test "a victim is spared if a later one leaves room for both copies" {
  var fleet = Fleet([10])
  fleet.declare("small", app(1, 2, priority: 1))
  fleet.declare("large", app(1, 8, priority: 2))
  fleet.declare("db", app(2, 2, priority: 9))
  expect fleet.layout() == "small -large +db +db"
}

test "a victim is spared if its room is no longer wanted, unless its host has been told" {
  var fleet = Fleet([10])
  fleet.declare("batch", app(1, 10))
  fleet.declare("db", app(1, 10, priority: 9))
  is_told = each(false, true)
  if is_told { fleet.report("h1", Report { running: [] }) }
  fleet.declare("db", app(0, 10, priority: 9))
  expect fleet.layout() == if is_told { "-batch +batch" } else { "batch" }
}

test "a victim that can stay after all gives up its reservation, and so spares its own victim" {
  var fleet = Fleet([10, 5])
  fleet.declare("batch", app(1, 5))
  fleet.declare("web", app(1, 5, priority: 5))
  fleet.declare("db", app(1, 10, priority: 9))
  expect fleet.layout() == "-web +db | -batch +web"
  fleet.declare("db", app(0, 10, priority: 9))
  expect fleet.layout() == "web | batch"
}

test "a victim's room doesn't go to one of its equals" {
  var fleet = Fleet([10])
  fleet.declare("small", app(1, 2, priority: 1))
  fleet.declare("large", app(1, 8, priority: 2))
  fleet.declare("rival", app(1, 6, priority: 1))
  fleet.declare("db", app(2, 2, priority: 9))
  expect fleet.layout() == "small -large +db +db"
}

test "a victim that can stay is spared before a copy that was being stopped anyway" {
  var fleet = Fleet([10])
  fleet.declare("small", app(2, 2, priority: 1))
  fleet.declare("large", app(1, 6, priority: 2))
  fleet.declare("small", app(1, 2, priority: 1))
  fleet.declare("db", app(3, 2, priority: 9))
  expect fleet.layout() == "small -small -large +db +db +db"
}

test "a victim is spared even if a lesser copy has reserved what was left of its room" {
  var fleet = Fleet([10])
  fleet.declare("web", app(1, 10, priority: 5))
  fleet.declare("tiny", app(1, 4))
  fleet.declare("db", app(1, 6, priority: 9))
  expect fleet.layout() == "-web +db +tiny"
  fleet.declare("db", app(0, 6, priority: 9))
  expect fleet.layout() == "web"
}

test "a victim that's made more important than its displacer is spared" {
  var fleet = Fleet([10])
  fleet.declare("web", app(1, 10, priority: 5))
  fleet.declare("db", app(1, 10, priority: 9))
  fleet.declare("web", app(1, 10, priority: 10))
  expect fleet.layout() == "web"
}

test "room that a follower frees late in a plan goes back to the victim, and not to its equal" {
  var fleet = Fleet([20, 2])
  fleet.declare("small", app(1, 5, priority: 1))
  fleet.declare("large", app(1, 15, priority: 2))
  fleet.declare("cache", app(1, 1))
  fleet.declare("api", beside("cache", app(1, 11, priority: 3)))

  // One copy of rival takes what db leaves of small's room, and the other sets cache free for api.
  fleet.cluster.apps["rival"] = app(2, 2, priority: 1)
  fleet.declare("db", app(1, 3, priority: 9))
  expect fleet.layout() == "small -large +db +cache +api | -cache +rival"
}

test "an outdated copy doesn't take a reservation just to be replaced elsewhere" {
  var fleet = Fleet([10])
  fleet.declare("api", app(1, 5, priority: 9))
  fleet.declare("old", app(1, 5))
  fleet.declare("old", app(0, 5))
  fleet.declare("web", app(1, 4))
  fleet.declare("rival", app(1, 7))
  fleet.add_host("h2", 1)
  expect fleet.layout() == "api -old +web | "
  fleet.declare("api", App { ..app(1, 1, priority: 9), avoid: ["web"] })
  expect fleet.layout() == "-api -old +web | api"
}
