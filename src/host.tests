import ./app { Priority }

fn needing(memory: Amount, cpu: Amount, priority: Priority = 0) -> Frozen<Template> {
  Frozen.of(Template {
    app: "web",
    command: "run",
    memory,
    cpu,
    priority,
    avoid: [],
    companions: [],
  })
}

test "an offer can shrink to what's assigned, and no further" {
  var host = Host(Offer { memory: 10, cpu: 10 })
  host.reserve("a", needing(4, 1))
  host.reserve("b", needing(2, 2))
  expect not host.change_offer(Offer { memory: 5, cpu: 3 })
  expect not host.change_offer(Offer { memory: 6, cpu: 2 })
  expect host.offer == Offer { memory: 10, cpu: 10 }
  expect host.change_offer(Offer { memory: 6, cpu: 3 })
}

test "a lesser process doesn't take free room that a more important one is waiting for" {
  var host = Host(Offer { memory: 10, cpu: 10 }), ids = Ids("p")
  host.take_report(Report { running: [] }, edit ids)
  for id in ["a", "b"] { host.reserve(ProcessId(id), needing(4, 1)) }
  host.start_reserved()
  for id in ["a", "b"] { host.stop(id, :not_needed) }
  host.reserve("lesser", needing(2, 1))
  host.reserve("greater", needing(6, 1, priority: 1))
  host.start_reserved()
  expect host.to_start().is_empty()

  host.take_report(Report { running: ["b"], stopped: ["a"] }, edit ids)
  host.start_reserved()
  expect host.to_start().map(process => process.id[..]) == ["greater"]
}

test "a process is stopped for a neighbor only if it breaks its own rule" {
  var host = Host(Offer { memory: 10, cpu: 10 })
  plain = needing(1, 1)
  host.reserve("cache", Frozen.of(Template { ..plain.value, app: "cache", avoid: ["cache"] }))
  host.reserve("web", Frozen.of(Template { ..plain.value, companions: ["cache"] }))
  host.reserve("db", Frozen.of(Template { ..plain.value, app: "db", avoid: ["web"] }))
  expect host.processes.map(it => host.may_stop(it, :avoiding)) == [false, false, true]
  expect not host.processes.any(it => host.may_stop(it, :companion_gone))
  expect not host.processes.any(it => host.may_stop(it, :displaced(by: "db")))
  host.stop("cache", :not_needed)
  expect host.processes.map(it => host.may_stop(it, :companion_gone)) == [true, false]
}

test "a lesser process doesn't take the free room of a more important one's companion" {
  var host = Host(Offer { memory: 10, cpu: 10 }), ids = Ids("p")
  host.take_report(Report { running: [] }, edit ids)
  for id in ["a", "b"] { host.reserve(ProcessId(id), needing(5, 1)) }
  host.start_reserved()
  proxy = Frozen.of(Template { ..needing(2, 1).value, app: "proxy" })
  api = Frozen.of(Template {
    ..needing(3, 1, priority: 9).value,
    app: "api",
    companions: ["proxy"],
  })

  host.reserve("api", api, ["a", "b"], [Process { id: "proxy", template: proxy, stage: :reserved }])
  host.reserve("lesser", needing(2, 1, priority: 5))
  host.take_report(Report { running: ["b"], stopped: ["a"] }, edit ids)
  host.start_reserved()
  expect host.to_start().map(process => process.id[..]) == ["proxy", "api"]
}
