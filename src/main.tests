// These tests run the real server on a simulated network, disk and clock. They're in order of
// topic, after the setups that they share. src/calls.tests has the calls that they make.
import random
import tasks
import server/access_test { Customer }
import server/request_search
import server/scenarios { Reply, anonymous, kill, move_clock, set_disk_fault, start, wait }
import ./calls {
  apps_on, check_in, client, counts_of, declare, drain, end_drain, join, join_and_run,
  nothing_to_do, only_heard, put_app, register, show, started_apps, starts, states_on, status_of_h1,
  stops, token_of,
}

with scenarios

const callers = [("h1", 0), ("h2", 0), ("h3", 0), ("dev", 1), ("ops", 2)]

fn with_server(scene: fn()) {
  var tokens = callers.map(((name, role)) => "{name} {role} {token_of(name)}\n").join("")
  for name in access_test.names { tokens.add("{name} 0 {token_of(name)}\n") }
  scenarios.run(main, files: [("tokens.txt", tokens)], scene)
}

// It's one team, so every "customer" has the same people. Each brings a host, and a displacement.
fn set_up_team(name: Str) -> Customer {
  _ = declare("{name}-batch", 1, 2)
  running = starts(join(name, 2))
  _ = declare("{name}-db", 1, 2, priority: 2)
  _ = check_in(name, stopped: stops(check_in(name, running)))
  _ = declare("{name}-batch", 0, 2)
  Customer {
    people: [client("ops"), client("dev"), client(name)],
    refused: [
      (client("dev"), "PUT DELETE /hosts/*"),
      (client("dev"), "/check-in"),
      (client(name), "/* except /check-in /healthz"),
    ],
  }
}

// Drains h1, which runs db. Returns the ids of that copy, and of the one that h2 is told to start.
fn begin_moving_db() -> (List<Text>, List<Text>) {
  _ = declare("db", 1, 8)
  old_ids = join_and_run("h1", 10)
  _ = join("h2", 20)
  _ = drain("h1")
  (old_ids, starts(check_in("h2")))
}

// Updates web, which runs on h1 and h2, and drains h1 before it has confirmed its stop. Returns the
// id of h2's copy.
fn drain_during_update() -> List<Text> {
  _ = declare("web", 2, 2, avoid: ["web"])
  (first, second) = (join_and_run("h1", 20), join_and_run("h2", 20))
  _ = declare("web", 2, 2, command: "v2", avoid: ["web"])
  expect stops(check_in("h1", first)) == first
  _ = drain("h1")
  expect check_in("h2", second).body == nothing_to_do
  _ = check_in("h1", stopped: first)
  expect show("/hosts/h1").text_at("drain") == "drained"
  second
}

// h1 runs proxy and its followers a and b, and is drained until proxy and b run on h2, which has no
// room for a. Returns the ids of proxy and a on h1.
fn hold_drain(h1_memory: Int) -> List<Text> {
  _ = join("h1", h1_memory)
  _ = declare("proxy", 1, 3)
  _ = declare("a", 1, 4, share_host_with: ["proxy"])
  _ = declare("b", 1, 1, priority: 1, share_host_with: ["proxy"])
  old_ids = starts(check_in("h1"))
  _ = check_in("h1", old_ids)
  _ = join("h2", 4)
  _ = drain("h1")
  expect started_apps(check_in("h2")) == ["proxy", "b"]
  _ = check_in("h2", starts(check_in("h2")))
  _ = check_in("h1", old_ids[..2], stopped: stops(check_in("h1", old_ids)))
  expect show("/hosts/h1").json_at("held_by") == `["a"]`
  copy old_ids[..2]
}

// What a host is really running, with each process's memory, and what it has just stopped.
data Machine { running: Map<Text, Int> = Map(), stopped: List<Text> = [] }

// It starts processes before it stops any, as the API allows.
fn Machine.obey(edit self, name: Str) {
  reply = check_in(name, @running.keys(), @stopped)
  for at, id in starts(reply) { @running[id] = reply.int_at("start.{at}.memory") }
  expect @running.values().sum() <= 10
  @stopped = stops(reply)
  for id in @stopped { _ = @running.swap_remove(id) }
}

fn declare_at_random(number: Int, edit rng: random.Rng) {
  companions: List<Text> = if number > 0 and rng.below(3) == 0 { ["app{number - 1}"] } else { [] }
  avoid: List<Text> = if rng.below(4) == 0 { ["app{rng.below(4)}"] } else { [] }
  (copies, memory, priority) = (rng.below(4), 1 + rng.below(6), rng.below(3))
  spread = rng.below(2) == 0
  _ = declare(
    "app{number}",
    copies,
    memory,
    priority,
    avoid: avoid,
    share_host_with: companions,
    spread: spread,
  )
}

type Trouble = restart | full_disk | cut_off | clock_forward | clock_back

// ---- Who may call ----

test "strangers and hosts can't declare applications" {
  with_server(() => {
    body = `{"command":"run","copies":1,"memory":1,"cpu":1}`
    expect anonymous().put("/apps/web", body).status() == 401
    expect client("nobody").put("/apps/web", body).status() == 401
    expect client("h1").put("/apps/web", body).status() == 403
    expect client("ops").put("/apps/web", body).status() == 201
  })
}

test "only a host checks in, and it can read nothing else" {
  with_server(() => {
    _ = register("dev", 100)
    expect check_in("dev").status() == 403
    expect client("h1").get("/hosts").status() == 403
  })
}

test "only an operator begins or ends a drain, and asking twice does no harm" {
  with_server(() => {
    expect drain("h1").status() == 404 and end_drain("h1").status() == 404
    expect register("h1", 10).json_at("drain") == "null"
    for caller in ["dev", "h1"] {
      expect client(caller).put("/hosts/h1/drain", "").status() == 403
      expect client(caller).delete("/hosts/h1/drain").status() == 403
    }

    for reply in [drain("h1"), drain("h1")] {
      expect reply.status() == 200 and reply.text_at("drain") == "drained"
    }

    for reply in [end_drain("h1"), end_drain("h1"), show("/hosts/h1")] {
      expect reply.status() == 200 and reply.json_at("drain") == "null"
    }
  })
}

test "each role is kept to its own routes" {
  set_time_limit(5m)
  access_test.run(with_server, set_up_team, [:shared("/*")])
}

// ---- Declaring applications ----

test "a declared application survives a crash" {
  with_server(() => {
    expect declare("web", 2, 100).status() == 201
    kill()
    start([])
    expect declare("web", 3, 100).status() == 200
  })
}

test "a declaration that's out of range is refused" {
  with_server(() => {
    for (field, name, body) in [
      ("name", "Web", `{"command":"run","copies":1,"memory":100,"cpu":1}`),
      ("copies", "web", `{"command":"run","copies":-1,"memory":100,"cpu":1}`),
      ("memory", "web", `{"command":"run","copies":1,"memory":0,"cpu":1}`),
      ("priority", "web", `{"command":"run","copies":1,"memory":100,"cpu":1,"priority":-1}`),
    ] {
      expect put_app(name, body).text_at("field") == field
    }
  })
}

test "applications can't be each other's companions" {
  with_server(() => {
    expect declare("a", 1, 1, share_host_with: ["b"]).status() == 201
    body = `{"command":"run","copies":1,"memory":1,"cpu":1,"share_host_with":["a"]}`
    expect put_app("b", body).text_at("error") == "circular_sharing"
  })
}

test "an undeclared companion stops every copy, unless that's put right before the host is told" {
  with_server(() => {
    _ = declare("web", 2, 2)
    running = join_and_run("h1", 10)
    expect declare("web", 2, 2, share_host_with: ["porxy"]).status() == 200
    expect states_on("h1") == ["companion_gone", "companion_gone"]
    expect show("/apps/web").json_at("waiting.hosts.0.reasons")
      == `[{"reason":"missing_companions","apps":["porxy"]}]`

    _ = declare("web", 2, 2)
    h1 = show("/hosts/h1")
    expect states_on("h1") == ["running", "running"]
    expect [h1.text_at("processes.0.id"), h1.text_at("processes.1.id")] == running
    expect check_in("h1", running).body == nothing_to_do
  })
}

test "a declaration that would pass the quota of copies saves nothing" {
  with_server(() => {
    for number in 0..10 { expect declare("app{number}", 1_000, 1).status() == 201 }
    body = `{"command":"run","copies":1,"memory":1,"cpu":1}`
    expect put_app("web", body).text_at("error") == "too_many_copies"
    expect declare("app0", 999, 1).status() == 200
    expect declare("web", 1, 1).status() == 201
  })
}

test "at the quota of applications, one can be declared again, but no other" {
  set_time_limit(5m)
  with_server(() => {
    for number in 0..1_000 { expect declare("app{number}", 0, 2).status() == 201 }
    refusal = put_app("web", `{"command":"run","copies":0,"memory":2,"cpu":1}`)
    expect refusal.status() == 409 and refusal.text_at("error") == "too_many_apps"
    expect declare("app0", 0, 2).status() == 200
  })
}

// ---- Registering and removing hosts ----

test "an operator registers a host and changes its offer" {
  with_server(() => {
    expect register("h1", 100).status() == 201
    expect register("h1", 50).status() == 200
    expect register("h1", 0).text_at("field") == "memory"
    expect client("dev").put("/hosts/h1", `{"memory":1,"cpu":1}`).status() == 403
    expect show("/hosts").json_at("hosts.0.offer") == `{"memory":50,"cpu":100}`
  })
}

test "at the quota of hosts, an offer can be changed, but no other host registered" {
  set_time_limit(5m)
  with_server(() => {
    for number in 0..200 { expect register("h{number}", 10).status() == 201 }
    refusal = register("extra", 10)
    expect refusal.status() == 409 and refusal.text_at("error") == "too_many_hosts"
    expect register("h0", 20).status() == 200
  })
}

test "declared copies are assigned to a host, whose offer then can't shrink below them" {
  with_server(() => {
    _ = declare("web", 3, 40)
    expect starts(join("h1", 100)).size == 2
    expect register("h1", 79).text_at("error") == "offer_too_small"
    expect register("h1", 120).int_at("assigned.memory") == 120
  })
}

test "a host with processes can be removed only once it's silent" {
  with_server(() => {
    _ = declare("web", 1, 100)
    running = starts(join("h1", 100))
    expect client("ops").delete("/hosts/h1").text_at("error") == "host_in_use"
    wait(31s)
    expect client("dev").delete("/hosts/h1").status() == 403
    expect client("ops").delete("/hosts/h1").status() == 204
    expect client("ops").delete("/hosts/h1").status() == 404
    expect check_in("h1", running).status() == 404
    _ = register("h1", 100)
    expect stops(check_in("h1", running)) == running
  })
}

test "a silent host's return and its removal can't both succeed" {
  with_server(() => {
    _ = declare("web", 1, 100)
    running = starts(join("h1", 100))
    wait(31s)
    replies = simulate(only: [], () => tasks.map_index(2, number => {
      if number == 0 { check_in("h1", running) } else { client("ops").delete("/hosts/h1") }
    }))

    statuses = replies.map(reply => reply.status())
    expect statuses == [200, 409] or statuses == [404, 204]
    expect show("/apps/web").int_at("counts.running") == if statuses[0] == 200 { 1 } else { 0 }
  })
}

// ---- Checking in ----

test "a host gets nothing until it has checked in" {
  with_server(() => {
    _ = declare("web", 1, 40)
    expect check_in("h1").status() == 404
    expect register("h1", 100).text_at("status") == "awaited"
    expect starts(join("h2", 200)).size == 1
    expect check_in("h1").body == nothing_to_do
  })
}

test "a start is repeated until the process runs, and again if it dies" {
  with_server(() => {
    _ = declare("web", 1, 40)
    first = join("h1", 100)
    [id] = starts(first) else panic("one copy")
    expect first.json_at("start.0")
      == `{"id":"ID","app":"web","command":"run web","memory":40,"cpu":1}`.replace("ID", id)
    expect starts(check_in("h1")) == [id]
    expect check_in("h1", [id]).body == nothing_to_do
    expect starts(check_in("h1")) == [id]
  })
}

test "a report that lists a process as both running and stopped changes nothing" {
  with_server(() => {
    _ = declare("web", 1, 2)
    running = join_and_run("h1", 10)
    before = show("/hosts/h1")
    wait(2s)
    refusal = check_in("h1", running, stopped: running)
    expect refusal.status() == 400 and refusal.text_at("error") == "bad_request"
    expect show("/hosts/h1").body == before.body
  })
}

test "a host has to stop an unknown process before it starts any other" {
  with_server(() => {
    _ = declare("web", 1, 40)
    _ = join("h1", 100)
    expect check_in("h1", ["stray"]).body == `{"start":[],"stop":["stray"]}`
    _ = declare("web", 2, 40)
    expect show("/hosts").int_at("hosts.0.assigned.processes") == 1
    expect starts(check_in("h1")).size == 2
  })
}

test "a removed application's room is given away only when its own host confirms the stop" {
  with_server(() => {
    _ = declare("old", 1, 100)
    old_ids = starts(join("h1", 100))
    _ = join("h2", 1)
    expect client("dev").delete("/apps/old").status() == 204
    expect client("dev").delete("/apps/old").status() == 404
    _ = declare("new", 1, 100)
    _ = check_in("h2", stopped: old_ids)

    // It's not enough that the process is missing from what's running.
    for reply in [check_in("h1", old_ids), check_in("h1")] {
      expect stops(reply) == old_ids and starts(reply).is_empty()
    }

    expect check_in("h1", old_ids, stopped: old_ids).status() == 400
    reply = check_in("h1", stopped: old_ids)
    expect stops(reply).is_empty() and reply.text_at("start.0.app") == "new"
  })
}

test "a late report of an earlier exit doesn't confirm a later stop" {
  with_server(() => {
    _ = declare("web", 1, 100)
    first = starts(join("h1", 100))
    second = starts(check_in("h1", stopped: first))
    expect second.size == 1 and second != first
    _ = declare("web", 0, 100)
    expect stops(check_in("h1", stopped: first)) == second
  })
}

test "a stop that has been sent stands, even after a crash" {
  with_server(() => {
    _ = declare("web", 1, 100)
    running = starts(join("h1", 100))
    _ = declare("web", 0, 100)
    _ = declare("web", 1, 100)
    expect check_in("h1", running).body == nothing_to_do

    _ = declare("web", 0, 100)
    expect stops(check_in("h1", running)) == running
    kill()
    start([])
    _ = declare("web", 1, 100)
    expect stops(check_in("h1", running)) == running
  })
}

// ---- Lost hosts and displacing ----

test "a silent host's copy moves to another, but its resources stay assigned" {
  with_server(() => {
    _ = declare("web", 1, 100)
    _ = check_in("h1", starts(join("h1", 100)))
    _ = join("h2", 100)
    expect only_heard("h2", seconds: 25).body == nothing_to_do
    expect only_heard("h2", seconds: 15).text_at("start.0.app") == "web"
    expect status_of_h1() == "lost"
    expect show("/hosts").int_at("hosts.0.assigned.memory") == 100
  })
}

test "trouble in the service loses no host, and a silent one is still noticed afterward" {
  trouble = each(Trouble.all)
  with_server(() => {
    _ = declare("web", 1, 100)
    _ = check_in("h1", starts(join("h1", 100)))
    _ = join("h2", 100)
    match trouble {
      :restart => {
        kill()
        wait(2m)
        start([])
      }
      :full_disk => {
        set_disk_fault(:full)
        _ = only_heard("h2", seconds: 60)
        set_disk_fault(:ok)
      }
      :cut_off => wait(2m)
      :clock_forward => move_clock(1h)
      :clock_back => move_clock(-1h)
    }

    expect only_heard("h2", seconds: 15).body == nothing_to_do and status_of_h1() == "up"
    expect starts(only_heard("h2", seconds: 90)).size == 1
  })
}

test "developers can follow a displacement from the loss of a host to the start" {
  with_server(() => {
    _ = declare("db", 1, 100, priority: 9)
    _ = check_in("h1", starts(join("h1", 100)))
    _ = declare("batch", 1, 60)
    batch = starts(join("h2", 100))
    _ = check_in("h2", batch)
    expect show("/apps").json_at("apps.0.counts")
      == `{"running":1,"starting":0,"waiting":0,"outdated":0}`

    expect stops(only_heard("h2", seconds: 40)) == batch
    db = show("/apps/db")
    expect db.text_at("processes.0.status") == "lost"
      and db.text_at("processes.1.status") == "reserved"
    expect db.int_at("counts.waiting") == 1 and db.int_at("waiting.copies") == 1
    expect db.json_at("waiting.hosts.0")
      == `{"host":"h1","reserved":0,"reasons":[{"reason":"host_lost"}]}`
    expect db.text_at("waiting.hosts.1.reasons.0.processes.0") == batch[0]
    h2 = show("/hosts/h2")
    expect h2.int_at("assigned.memory") == 60 and h2.text_at("processes.0.displaced_by") == "db"

    expect check_in("h2", stopped: batch).text_at("start.0.app") == "db"
    expect show("/apps/db").int_at("counts.starting") == 1
    expect show("/apps/batch").json_at("waiting.hosts.1.reasons")
      == `[{"reason":"not_enough_memory","needed":60,"obtainable":0}]`
    expect show("/apps/other").status() == 404 and show("/hosts/other").status() == 404
  })
}

test "victims are chosen for one copy at a time, though one would have made room for both" {
  with_server(() => {
    _ = declare("small", 1, 5)
    _ = join_and_run("h1", 5)
    _ = declare("big", 1, 8)
    _ = join_and_run("h2", 8)
    _ = declare("api", 2, 4, priority: 5)
    for name in ["h1", "h2"] {
      host = show("/hosts/{name}")
      expect states_on(name) == ["displaced", "reserved"]
      expect host.text_at("processes.0.displaced_by") == "api"
      expect host.text_at("processes.1.app") == "api"
    }
  })
}

test "developers who want the same room at the same time don't overfill the host" {
  with_server(() => {
    _ = join("h1", 100)
    replies = simulate(only: [], () => tasks.map_index(4, number => {
      if number == 3 { register("h1", 70) } else { declare("app{number}", 1, 40, priority: number) }
    }))

    expect replies[..3].all(reply => reply.status() == 201)
    offer = if replies[3].status() == 200 { 70 } else { 100 }
    h1 = show("/hosts/h1")
    expect h1.int_at("offer.memory") == offer and h1.int_at("assigned.memory") <= offer

    // In any order, the most important end up with the room.
    reply = check_in("h1", stopped: stops(check_in("h1")))
    started = List.filled_by(starts(reply).size, at => reply.text_at("start.{at}.app")).sorted()
    expect started == if offer == 70 { ["app2"] } else { ["app1", "app2"] }
  })
}

// This runs many times, each with a different crash, power loss or disk fault inside `simulate`.
test "whatever fails, a displacement ends with one stop and one start" {
  with_server(() => {
    _ = declare("batch", 2, 50)
    batch = starts(join("h1", 100))
    _ = check_in("h1", batch)
    db = `{"command":"run db","copies":1,"memory":50,"cpu":1,"priority":9}`
    _ = simulate(() => put_app("db", db))
    expect put_app("db", db).status() is 200 | 201
    reply = check_in("h1", batch)
    expect stops(reply) == [batch[1]] and starts(reply).is_empty()

    first = simulate(() => check_in("h1", [batch[0]], stopped: [batch[1]]))
    again = check_in("h1", [batch[0]], stopped: [batch[1]])
    expect starts(again).size == 1
      and again.text_at("start.0.app") == "db"
      and stops(again).is_empty()
    if first.end is :status(200) { expect first.body == again.body }
  })
}

// ---- Blocked copies ----

test "a copy that a stray process keeps from starting is replaced on another host" {
  with_server(() => {
    for (name, memory) in [("h1", 10), ("h2", 20)] { _ = join(name, memory) }
    _ = declare("api", 1, 8)
    [id] = starts(check_in("h1")) else panic("one copy")
    expect stops(check_in("h1", ["stray"])) == [id, "stray"]
    expect show("/apps/api").text_at("processes.0.stop_reason") == "host_blocked"
    expect starts(check_in("h2")) is [new] and new != id
    _ = check_in("h1", stopped: ["stray"])
    expect show("/hosts/h1").int_at("assigned.memory") == 8
    _ = check_in("h1", stopped: [id])
    expect show("/hosts/h1").int_at("assigned.memory") == 0
  })
}

test "a copy that a stray process keeps from starting waits, if no other host can start it" {
  with_server(() => {
    for (name, memory) in [("h1", 10), ("h2", 6)] { _ = join(name, memory) }
    _ = declare("api", 1, 8)
    ids = starts(check_in("h1"))
    expect check_in("h1", ["stray"]).body == `{"start":[],"stop":["stray"]}`
    api = show("/apps/api")
    expect api.json_at("counts") == `{"running":0,"starting":0,"waiting":1,"outdated":0}`
    expect api.text_at("processes.0.status") == "reserved"
    expect api.json_at("waiting")
      == `{"copies":1,"hosts":[`
        + `{"host":"h1","reserved":1,"reasons":[{"reason":"unknown_processes"}]},`
        + `{"host":"h2","reserved":0,`
        + `"reasons":[{"reason":"not_enough_memory","needed":8,"obtainable":6}]}]}`

    expect starts(check_in("h1", stopped: ["stray"])) == ids
    expect show("/apps/api").json_at("counts")
      == `{"running":0,"starting":1,"waiting":0,"outdated":0}`
  })
}

test "a copy that an avoided neighbor's hung stop keeps from starting is replaced" {
  with_server(() => {
    for (name, memory) in [("h1", 10), ("h2", 20), ("h3", 40)] { _ = join(name, memory) }
    _ = declare("db", 1, 2, priority: 9)
    _ = declare("batch", 1, 2)
    [db, batch] = starts(check_in("h1")) else panic("both are on h1")
    _ = check_in("h1", [db, batch])
    _ = declare("batch", 1, 2, avoid: ["db"])
    expect started_apps(check_in("h2")) == ["batch"]
    expect stops(check_in("h1", [db, batch])) == [batch]

    expect stops(check_in("h1", [batch])) == [db, batch]
    expect states_on("h1") == ["host_blocked", "avoiding"]
    expect started_apps(check_in("h3")) == ["db"]
  })
}

test "a copy that its companion's hung stop keeps from starting waits, and says why" {
  with_server(() => {
    _ = declare("proxy", 1, 4)
    _ = declare("api", 1, 4, share_host_with: ["proxy"])
    [proxy, api] = join_and_run("h1", 8) else panic("both are on h1")
    _ = join("h2", 40)
    _ = declare("proxy", 1, 4, command: "v2")
    expect stops(check_in("h1", [proxy, api])) == [proxy]

    expect starts(check_in("h1", [proxy])).is_empty() and counts_of("api") == (0, 0, 1)
    found = show("/apps/api")
    expect found.int_at("waiting.hosts.0.reserved") == 1
    expect found.json_at("waiting.hosts.0.reasons")
      == `[{"reason":"awaiting_stops","processes":["ID"]}]`.replace("ID", proxy)
    expect found.text_at("waiting.hosts.1.reasons.0.reason") == "missing_companions"
    expect started_apps(check_in("h1", stopped: [proxy])) == ["proxy", "api"]
  })
}

// ---- Updates ----

test "copies are counted as outdated until they're replaced" {
  with_server(() => {
    _ = declare("web", 2, 10)
    _ = check_in("h1", starts(join("h1", 100)))
    _ = declare("web", 2, 20)
    web = show("/apps/web")
    expect web.json_at("counts") == `{"running":1,"starting":1,"waiting":0,"outdated":1}`
    expect web.text_at("processes.0.stop_reason") == "outdated"
  })
}

test "an update that has nowhere to go is explained for every host, until it has" {
  with_server(() => {
    for (name, memory) in [("h1", 10), ("h2", 6)] { _ = join(name, memory) }
    _ = declare("db", 1, 8)
    running = starts(check_in("h1"))
    _ = check_in("h1", running)
    expect not show("/apps/db").body.contains("update_waiting")

    _ = declare("db", 1, 12)
    expect check_in("h1", running).body == nothing_to_do
    db = show("/apps/db")
    expect db.json_at("counts") == `{"running":1,"starting":0,"waiting":0,"outdated":1}`
    expect db.body.contains("update_waiting")
    short = `"reserved":0,"reasons":[{"reason":"not_enough_memory","needed":12,"obtainable":`
    expect db.json_at("update_waiting")
      == `{"hosts":[{"host":"h1",` + short + `10}]},{"host":"h2",` + short + `6}]}]}`

    _ = register("h2", 12)
    expect check_in("h2").int_at("start.0.memory") == 12
    expect not show("/apps/db").body.contains("update_waiting")
  })
}

// ---- Spreading ----

test "spread is false unless it's given, has to be true or false, and survives a restart" {
  with_server(() => {
    expect declare("web", 1, 2).json_at("spread") == "false"
    for body in [
      `{"command":"run web","copies":2,"memory":2,"cpu":1,"spread":"yes"}`,
      `{"command":"run web","copies":2,"memory":2,"cpu":1,"spread":"true"}`,
      `{"command":"run web","copies":2,"memory":2,"cpu":1,"spread":1}`,
      `{"command":"run web","copies":2,"memory":2,"cpu":1,"spread":null}`,
    ] {
      expect put_app("web", body).status() == 400
      web = show("/apps/web")
      expect web.json_at("declared.spread") == "false" and web.int_at("declared.copies") == 1
    }

    expect declare("web", 1, 2, priority: 5, spread: true).json_at("spread") == "true"
    kill()
    start([])
    expect show("/apps/web").json_at("declared.spread") == "true"
    expect show("/apps").json_at("apps.0.declared.spread") == "true"
  })
}

test "hosts are told to start a spread application's copies evenly" {
  (spread, expected) = each((true, [2, 1, 1]), (false, [4, 0, 0]))
  with_server(() => {
    for (name, memory) in [("h1", 20), ("h2", 30), ("h3", 40)] { _ = join(name, memory) }
    _ = declare("web", 4, 2, priority: 5, spread: spread)
    expect ["h1", "h2", "h3"].map(name => starts(check_in(name)).size) == expected
  })
}

test "a new fleet's first host to check in gets all of a spread application's copies" {
  with_server(() => {
    names = ["h1", "h2", "h3"]
    for name in names { _ = register(name, 20) }
    _ = declare("web", 3, 2, spread: true)
    started = names.map(name => starts(check_in(name)))
    expect started.map(ids => ids.size) == [3, 0, 0]
    for _ in 0..2 {
      for at, name in names { expect check_in(name, started[at]).body == nothing_to_do }
    }
  })
}

test "turning spread on starts and stops nothing, and applies to the next copy" {
  with_server(() => {
    _ = declare("web", 2, 2, priority: 5, spread: false)
    running = join_and_run("h1", 20)
    _ = join("h2", 30)
    expect declare("web", 2, 2, priority: 5, spread: true).status() == 200
    expect check_in("h1", running).body == nothing_to_do and check_in("h2").body == nothing_to_do
    expect show("/apps/web").int_at("counts.outdated") == 0
    _ = declare("web", 3, 2, priority: 5, spread: true)
    expect starts(check_in("h2")).size == 1
  })
}

test "turning spread off doesn't move a reservation, whose room another would displace for" {
  with_server(() => {
    for (name, memory) in [("h1", 5), ("h2", 4)] { _ = join(name, memory) }
    _ = declare("web", 2, 2, priority: 5, spread: true)
    _ = declare("batch", 1, 3)
    for name in ["h1", "h2"] { _ = check_in(name, starts(check_in(name))) }
    _ = declare("web", 2, 2, priority: 5, command: "v2", spread: true)
    _ = declare("large", 1, 5, priority: 3)
    expect states_on("h1") == ["outdated", "running", "reserved"]
    expect declare("web", 2, 2, priority: 5, command: "v2", spread: false).status() == 200
    expect states_on("h1") == ["outdated", "running", "reserved"] and states_on("h2") == ["running"]
  })
}

test "an update spreads a companion's copies, and replaces the last beside its follower" {
  with_server(() => {
    for (name, memory) in [("h1", 20), ("h2", 30), ("h3", 40)] { _ = join(name, memory) }
    _ = declare("web", 3, 2)
    _ = declare("log", 1, 2, share_host_with: ["web"])
    var on_h1 = starts(check_in("h1"))
    log = copy on_h1[3]
    _ = check_in("h1", on_h1)
    _ = declare("web", 3, 2, priority: 5, command: "v2", spread: true)
    for name in ["h2", "h3", "h1"] {
      stopped = stops(check_in("h1", on_h1))
      expect stopped.size == 1 and not stopped.has(log)
      on_h1.retain(id => not stopped.has(id))
      _ = check_in("h1", on_h1, stopped)
      others: [Text] = if name == "h1" { on_h1 } else { [] }
      started = starts(check_in(name, others))
      expect started.size == 1
      _ = check_in(name, others + started)
    }

    expect counts_of("web") == (3, 0, 0) and states_on("h1") == ["running", "running"]
  })
}

// ---- Draining ----

test "a drain lasts through a restart, a new offer and silence, but not a removal" {
  with_server(() => {
    for (name, memory) in [("h1", 10), ("h2", 1)] { _ = join(name, memory) }
    _ = drain("h1")
    kill()
    start([])
    _ = register("h1", 20)
    _ = only_heard("h2", seconds: 40)
    expect status_of_h1() == "lost" and show("/hosts").text_at("hosts.0.drain") == "drained"

    _ = declare("web", 1, 4)
    _ = check_in("h1", ["stray"])
    expect show("/hosts/h1").text_at("drain") == "draining"
    expect check_in("h1").body == nothing_to_do
    expect show("/apps/web").json_at("waiting.hosts.0.reasons") == `[{"reason":"host_draining"}]`

    expect client("ops").delete("/hosts/h1").status() == 204
    expect starts(join("h1", 10)).size == 1
  })
}

test "a drain stops each copy once its own replacement is running" {
  with_server(() => {
    _ = declare("web", 2, 4)
    old_ids = join_and_run("h1", 10)
    _ = join("h2", 20)
    expect drain("h1").text_at("drain") == "draining"
    new_ids = starts(check_in("h2"))
    expect new_ids.size == 2 and check_in("h1", old_ids).body == nothing_to_do
    expect counts_of("web") == (2, 0, 0)

    _ = check_in("h2", new_ids[..1])
    expect states_on("h1") == ["drained", "running"] and counts_of("web") == (2, 0, 0)
    _ = simulate(() => check_in("h2", new_ids))
    expect check_in("h2", new_ids).body == nothing_to_do
    expect states_on("h1") == ["drained", "drained"] and stops(check_in("h1", old_ids)) == old_ids
    h1 = show("/hosts/h1")
    expect h1.text_at("drain") == "draining" and h1.int_at("assigned.memory") == 8

    _ = check_in("h1", stopped: old_ids)
    expect show("/hosts/h1").text_at("drain") == "drained"
    _ = declare("job", 1, 10)
    expect show("/apps/job").text_at("processes.0.host") == "h2"
  })
}

test "a replacement displaces lesser work, but not its equal" {
  priority = each(1, 9)
  with_server(() => {
    _ = declare("api", 1, 8, priority)
    api = join_and_run("h1", 10)
    _ = declare("batch", 1, 8, priority: 1)
    batch = join_and_run("h2", 10)
    _ = drain("h1")
    if priority == 1 {
      expect states_on("h1") == ["running"] and states_on("h2") == ["running"]
      return
    }

    expect show("/apps/batch").text_at("processes.0.displaced_by") == "api"
    expect counts_of("api") == (1, 0, 0) and not show("/apps/api").body.contains(`"waiting":{`)
    new_ids = starts(check_in("h2", stopped: stops(check_in("h2", batch))))
    expect states_on("h1") == ["running"]
    _ = check_in("h2", new_ids)
    _ = check_in("h1", stopped: stops(check_in("h1", api)))
    expect show("/hosts/h1").text_at("drain") == "drained"
    expect show("/apps/batch").text_at("waiting.hosts.0.reasons.0.reason") == "host_draining"
    _ = end_drain("h1")
    expect check_in("h1").text_at("start.0.app") == "batch"
  })
}

test "a drain goes on when its host is lost and comes back" {
  with_server(() => {
    (old_ids, new_ids) = begin_moving_db()
    expect starts(only_heard("h2", seconds: 40)) == new_ids and counts_of("db") == (0, 1, 0)
    expect check_in("h1", old_ids).body == nothing_to_do and states_on("h2") == ["starting"]
    expect show("/hosts/h1").text_at("drain") == "draining"
    _ = check_in("h2", new_ids)
    expect states_on("h1") == ["drained"]
  })
}

test "a drain that's held up says by what, and why for every host" {
  with_server(() => {
    _ = declare("db", 1, 8)
    _ = join_and_run("h1", 10)
    _ = join("h2", 6)
    _ = drain("h1")
    kill()
    start([])
    db = show("/apps/db")
    expect db.int_at("drain_waiting.copies") == 1 and counts_of("db") == (1, 0, 0)
    expect db.text_at("drain_waiting.hosts.0.reasons.0.reason") == "host_draining"
    expect db.json_at("drain_waiting.hosts.1.reasons")
      == `[{"reason":"not_enough_memory","needed":8,"obtainable":6}]`
    expect show("/hosts/h1").json_at("held_by") == `["db"]`
    expect not show("/hosts/h2").body.contains("held_by")
    _ = register("h2", 8)
    expect starts(check_in("h2")).size == 1 and show("/hosts/h1").json_at("held_by") == "[]"
    expect not show("/apps/db").body.contains("drain_waiting")
  })
}

test "a replacement that never runs holds a drain, and nothing is shown as waiting" {
  with_server(() => {
    _ = declare("web", 1, 2)
    running = join_and_run("h1", 10)
    _ = join("h2", 20)
    _ = drain("h1")
    replacement = starts(check_in("h2"))
    for _ in 0..3 {
      expect replacement.size == 1 and starts(check_in("h2")) == replacement
      expect check_in("h1", running).body == nothing_to_do
    }

    h1 = show("/hosts/h1")
    expect h1.text_at("drain") == "draining" and h1.json_at("held_by") == "[]"
    expect counts_of("web") == (1, 0, 0) and not show("/apps/web").body.contains("drain_waiting")
  })
}

test "two hosts that are drained at once don't take each other's copies down" {
  with_server(() => {
    _ = declare("web", 2, 6)
    running = [join_and_run("h1", 10), join_and_run("h2", 10)]
    for name in ["h1", "h2"] { _ = register(name, 20) }
    replies = simulate(only: [], () => tasks.map_index(2, number => drain("h{number + 1}")))
    expect replies.all(reply => reply.status() == 200) and counts_of("web") == (2, 0, 0)
    for at, ids in running {
      reply = check_in("h{at + 1}", ids)
      expect starts(reply).is_empty() and not stops(reply).has(ids[0])
      expect show("/hosts/h{at + 1}").json_at("held_by") == `["web"]`
    }
  })
}

// ---- Draining during an update ----

test "an outdated copy on a draining host is moved by the drain alone" {
  with_server(() => {
    _ = declare("db", 1, 4)
    old_ids = join_and_run("h1", 10)
    _ = join("h2", 2)
    _ = drain("h1")
    _ = declare("db", 1, 4, command: "v2")
    expect check_in("h1", old_ids).body == nothing_to_do and check_in("h2").body == nothing_to_do
    expect not show("/apps/db").body.contains("update_waiting")
    _ = register("h2", 10)
    for _ in 0..3 {
      expect check_in("h2").text_at("start.0.command") == "v2"
      expect check_in("h1", old_ids).body == nothing_to_do
    }
  })
}

test "an update waits for the replacement that a drain gave up, wherever that's placed" {
  next_host = each("h1", "h3")
  with_server(() => {
    second = drain_during_update()
    for _ in 0..2 {
      web = show("/apps/web")
      expect counts_of("web") == (1, 0, 1) and web.int_at("counts.outdated") == 1
      expect web.json_at("update_waiting.hosts.0.reasons") == `[{"reason":"host_draining"}]`
      expect web.json_at("update_waiting.hosts.1.reasons") == `[{"reason":"awaiting_replacement"}]`
      kill()
      start([])
      _ = register("h2", 21)
      expect check_in("h2", second).body == nothing_to_do
    }

    _ = if next_host == "h1" { end_drain("h1") } else { join("h3", 20) }
    reply = check_in(next_host)
    expect reply.text_at("start.0.command") == "v2" and states_on("h2") == ["running"]
    _ = check_in(next_host, starts(reply))
    expect stops(check_in("h2", second)) == second
  })
}

test "an update goes on if the host whose drain gave up its replacement is removed" {
  with_server(() => {
    _ = drain_during_update()
    expect client("ops").delete("/hosts/h1").status() == 204
    expect states_on("h2") == ["outdated", "reserved"]
  })
}

// ---- Ending a drain ----

test "ending a drain keeps the old copy, and stops its replacement" {
  with_server(() => {
    (old_ids, _) = begin_moving_db()
    expect end_drain("h1").json_at("drain") == "null"
    expect states_on("h2") == ["not_needed"] and check_in("h1", old_ids).body == nothing_to_do
  })
}

test "a drain that ends as its replacement is reported running leaves just one copy" {
  with_server(() => {
    (_, new_ids) = begin_moving_db()
    replies = simulate(only: [], () => tasks.map_index(2, number => {
      if number == 0 { check_in("h2", new_ids) } else { end_drain("h1") }
    }))

    expect replies.all(reply => reply.status() == 200) and counts_of("db") == (1, 0, 0)
    expect (states_on("h1") + states_on("h2")).join(" ") is "drained running" | "running not_needed"
  })
}

test "ending a held drain keeps the follower that had nowhere to go, and brings the other back" {
  with_server(() => {
    kept = hold_drain(h1_memory: 16)
    _ = end_drain("h1")
    expect states_on("h1") == ["running", "running", "starting"]
    expect states_on("h2") == ["not_needed", "companion_gone"]
    reply = check_in("h1", kept)
    expect started_apps(reply) == ["b"] and stops(reply).is_empty()
  })
}

test "a follower that comes back when a drain ends may displace one that had nowhere to go" {
  with_server(() => {
    _ = hold_drain(h1_memory: 8)
    expect register("h1", 7).status() == 200
    _ = end_drain("h1")
    expect apps_on("h1") == ["proxy", "a", "b"] and apps_on("h2") == ["proxy", "b"]
    expect states_on("h1") == ["running", "displaced", "reserved"]
    expect states_on("h2") == ["not_needed", "companion_gone"]
  })
}

test "ending a drain doesn't stop the running copy on another draining host" {
  with_server(() => {
    _ = declare("db", 1, 2)
    db = join_and_run("h1", 2)
    _ = join("h2", 2)
    _ = declare("api", 1, 3, share_host_with: ["db"])
    _ = drain("h1")
    _ = join("h3", 5)
    for name in ["h2", "h3"] {
      _ = drain(name)
      _ = end_drain(name)
    }

    expect check_in("h1", db).body == nothing_to_do
    expect show("/hosts/h1").text_at("drain") == "draining"
    told = ["h2", "h3"].filter(name => started_apps(check_in(name)).has("db"))
    expect told.size == 1 and states_on("h1") == ["running"]
    _ = check_in(told[0], starts(check_in(told[0])))
    expect states_on("h1") == ["drained"]
  })
}

test "ending a drain stops a copy that has never run, and not one that's running on a third host" {
  with_server(() => {
    for (name, memory) in [("h1", 6), ("h2", 4), ("h3", 6)] { _ = join(name, memory) }
    _ = declare("a", 1, 4)
    running = starts(check_in("h2"))
    _ = check_in("h2", running)
    _ = declare("a", 2, 4)
    for (name, copies) in [("b", 2), ("c", 1)] {
      _ = declare(name, copies, 1, share_host_with: ["a"])
    }

    expect states_on("h1").size == 3 and counts_of("c") == (0, 0, 1)
    _ = drain("h1")
    _ = end_drain("h1")
    expect check_in("h2", running).body == nothing_to_do and counts_of("a") == (1, 1, 0)
  })
}

// ---- Random requests ----

test "no sequence of requests breaks a rule or gets a 500" (seed: request_search.Seed) {
  set_time_limit(5m)
  request_search.run(with_server, seed, set_up_team)
}

// A rule that's too strict would refuse a route's change with a 500, or keep a host from being
// lost. src/histories.tests tries far more plans, but without the routes and the store.
test "the store's rules let every step of a history be saved" (seed: u64) {
  set_time_limit(5m)
  with_server(() => {
    var rng = random.new(seed), machines = [Machine {}, Machine {}]
    for name in ["h1", "h2"] { _ = join(name, 10) }
    for _ in 0..40 {
      at = rng.below(2)
      (name, other) = ("h{at + 1}", "h{2 - at}")
      match rng.below(14) {
        0..=3 => declare_at_random(rng.below(4), edit rng)
        4 => expect client("dev").delete("/apps/app{rng.below(4)}").status() is 204 | 404

        // Every process dies, and is reported as stopped.
        5 => {
          machines[at].stopped += machines[at].running.keys()
          machines[at].running.clear()
        }

        // The host falls silent, and may be removed and registered again while it runs on.
        6 => {
          machines[at].obey(name)
          for _ in 0..9 {
            machines[1 - at].obey(other)
            wait(5s)
          }

          expect show("/hosts/{name}").text_at("status") == "lost"
          if rng.below(2) == 0 {
            expect client("ops").delete("/hosts/{name}").status() == 204
            expect register(name, 10).status() == 201
          }
        }
        7 => {
          kill()
          start([])
        }
        8 => expect drain(name).status() == 200
        9 => expect end_drain(name).status() == 200
        else => machines[at].obey(name)
      }
    }
  })
}
