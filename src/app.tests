test "a name is short, lower-case and safe in a path" {
  expect ["web", "7", "db-1.eu_west", "a".repeat(63)].all(text => is_name(text))
  expect not ["", "Web", "..", "-a", "a/b", "a b", "é", "a".repeat(64)].any(text => is_name(text))
}
