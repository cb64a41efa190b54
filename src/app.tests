test "a name is short, lower-case and safe in a path" {
  expect ["web", "7", "db-1.eu_west", "a".repeat(63)].all(text => is_name(text))
  expect not ["", "Web", "..", "-a", "a/b", "a b", "é", "a".repeat(64)].any(text => is_name(text))
}

fn sharing_with(names: Names) -> App {
  App { command: "run", copies: 1, memory: 1, cpu: 1, share_host_with: names }
}

test "a circle of companions is found, and a diamond isn't one" {
  var apps = Map<Text, App>()
  apps["a"] = sharing_with(["b", "c"])
  apps["b"] = sharing_with(["d"])
  apps["c"] = sharing_with(["d"])
  expect not is_in_circle(apps, "a")
  apps["d"] = sharing_with([each("a", "d")])
  expect is_in_circle(apps, "d")
}
