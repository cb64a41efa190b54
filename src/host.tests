fn needing(memory: Amount, cpu: Amount) -> Template {
  Template { app: "web", command: "run", memory, cpu, priority: 0 }
}

test "an offer can shrink to what's assigned, and no further" {
  var host = Host(Offer { memory: 10, cpu: 10 })
  host.assign("a", needing(4, 1))
  host.assign("b", needing(2, 2))
  expect not host.change_offer(Offer { memory: 5, cpu: 3 })
  expect not host.change_offer(Offer { memory: 6, cpu: 2 })
  expect host.offer == Offer { memory: 10, cpu: 10 }
  expect host.change_offer(Offer { memory: 6, cpu: 3 })
}
