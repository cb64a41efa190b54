import ./app as declarations { App }
import ./fleet { Fleet, app }

test "an application that avoids itself has one copy on each host" {
  var fleet = Fleet([10, 10])
  fleet.declare("web", App { ..app(3, 1), avoid: ["web"] })
  expect fleet.layout() == "web | web"
}

test "two applications keep apart, whichever of them says so" {
  var fleet = Fleet([10, 10])
  first_avoids = each(true, false)
  fleet.declare("a", App { ..app(1, 1), avoid: if first_avoids { ["b"] } else { [] } })
  fleet.declare("b", App { ..app(1, 1), avoid: if first_avoids { [] } else { ["a"] } })
  expect fleet.layout() == "a | b"
}

test "an avoided process is displaced if it's lesser, and has to be gone before the start" {
  var fleet = Fleet([10])
  fleet.declare("tiny", app(1, 1))
  fleet.declare("batch", App { ..app(1, 1), avoid: ["db"] })
  fleet.declare("db", app(1, 1))
  expect fleet.layout() == "tiny batch"
  fleet.declare("db", app(1, 1, priority: 1))
  expect fleet.layout() == "tiny -batch +db"
  fleet.obey("h1")
  expect fleet.layout() == "tiny db"
}

test "a new rule moves the copies of the application that declares it" {
  var fleet = Fleet([10, 20, 30])
  fleet.declare("web", app(2, 1))
  fleet.declare("db", app(2, 1))
  fleet.declare("db", App { ..app(2, 1), avoid: ["db"] })
  expect fleet.layout() == "web web db -db | db | "
  fleet.declare("web", App { ..app(2, 1), avoid: ["db"] })
  expect fleet.layout() == "-web -web db -db | db | web web"
}

test "a new priority applies to the copies that are already running" {
  var fleet = Fleet([10])
  fleet.declare("web", app(1, 10, priority: 5))
  fleet.declare("db", app(1, 10, priority: 3))
  fleet.declare("web", app(1, 10, priority: 2))
  expect fleet.layout() == "-web +db"
}
