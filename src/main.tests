// These tests run the real server on a simulated network, disk and clock.
import json
import server/scenarios { Reply, TestClient, anonymous, as_user, kill, start }

with scenarios

const callers = [("h1", 0), ("h2", 0), ("h3", 0), ("dev", 1), ("ops", 2)]

fn token_of(name: Str) -> Text { "{name}-0123456789abcdef" }

fn with_server(scene: fn()) {
  tokens = callers.map(((name, role)) => "{name} {role} {token_of(name)}\n").join("")
  scenarios.run(main, files: [("tokens.txt", tokens)], scene)
}

fn client(name: Str) -> TestClient {
  as_user(name).with_header("authorization", "Bearer {token_of(name)}")
}

fn declare(name: Str, copies: Int, memory: Int, priority: Int = 0) -> Reply {
  body = json.object().put("command", "run {name}").put("copies", copies).put("memory", memory)
  client("dev").put("/apps/{name}", body.put("cpu", 1).put("priority", priority).finish())
}

test "a declared application survives a crash" {
  with_server(() => {
    expect declare("web", 2, 100).status() == 201
    kill()
    start([])
    expect declare("web", 3, 100).status() == 200
  })
}

test "a declaration that's out of range is refused" {
  with_server(() => {
    expect declare("Web", 1, 100).text_at("field") == "name"
    expect declare("web", -1, 100).text_at("field") == "copies"
    expect declare("web", 1, 0).text_at("field") == "memory"
    expect declare("web", 1, 100, priority: -1).text_at("field") == "priority"
  })
}

test "strangers and hosts can't declare applications" {
  with_server(() => {
    body = `{"command":"run","copies":1,"memory":1,"cpu":1}`
    expect anonymous().put("/apps/web", body).status() == 401
    expect client("nobody").put("/apps/web", body).status() == 401
    expect client("h1").put("/apps/web", body).status() == 403
    expect client("ops").put("/apps/web", body).status() == 201
  })
}
