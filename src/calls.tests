// Calls the service's routes as its users would, and reads the replies, for src/main.tests.
import json { Json }
import server/scenarios { Reply, TestClient, as_user, wait }

pub fn token_of(name: Str) -> Text { "{name}-0123456789abcdef" }

pub fn client(name: Str) -> TestClient {
  as_user(name).with_header("authorization", "Bearer {token_of(name)}")
}

pub fn show(path: Str) -> Reply { client("dev").get(path) }

// It doesn't use the service's own App, so that a change to a field's name or default is noticed. A
// field that's none isn't sent.
data Declaration is Json {
  command: Text,
  copies: Int,
  memory: Int,
  cpu: Int = 1,
  priority: Int?,
  avoid: List<Text>?,
  share_host_with: List<Text>?,
  spread: Bool?,
}

// Expects the declaration to be accepted. The command is "run NAME" unless it's given.
pub fn declare(
  name: Str,
  copies: Int,
  memory: Int,
  priority: Int? = none,
  command: Text? = none,
  avoid: List<Text>? = none,
  share_host_with: List<Text>? = none,
  spread: Bool? = none,
) -> Reply {
  declaration = Declaration {
    command: command else "run {name}",
    copies,
    memory,
    priority,
    avoid,
    share_host_with,
    spread,
  }

  reply = put_app(name, json.encode(declaration))
  expect reply.status() is 200 | 201
  reply
}

// This is for a declaration that may be refused, or get no reply.
pub fn put_app(name: Str, body: Str) -> Reply { client("dev").put("/apps/{name}", body) }

pub fn register(name: Str, memory: Int) -> Reply {
  client("ops").put("/hosts/{name}", json.object().put("memory", memory).put("cpu", 100).finish())
}

pub fn drain(name: Str) -> Reply { client("ops").put("/hosts/{name}/drain", "") }

pub fn end_drain(name: Str) -> Reply { client("ops").delete("/hosts/{name}/drain") }

pub fn check_in(name: Str, running: [Text] = [], stopped: [Text] = []) -> Reply {
  report = json.object().put("running", running).put("stopped", stopped)
  client(name).post("/check-in", report.finish())
}

// Registers a host, and has it check in.
pub fn join(name: Str, memory: Int) -> Reply {
  expect register(name, memory).status() == 201
  check_in(name)
}

// Has a new host run all that it's told to, and returns their ids.
pub fn join_and_run(name: Str, memory: Int) -> List<Text> {
  ids = starts(join(name, memory))
  expect check_in(name, ids).body == nothing_to_do
  ids
}

// Lets time pass while only this host checks in, and returns its last reply.
pub fn only_heard(name: Str, seconds: Int) -> Reply {
  for _ in 0..seconds / 5 {
    _ = check_in(name)
    wait(5s)
  }

  check_in(name)
}

pub const nothing_to_do = `{"start":[],"stop":[]}`

// The ids that a check-in's reply says to start.
pub fn starts(reply: Reply) -> List<Text> {
  List.filled_by(reply.int_at("start.size"), at => reply.text_at("start.{at}.id"))
}

// The applications that a check-in's reply says to start.
pub fn started_apps(reply: Reply) -> List<Text> {
  List.filled_by(reply.int_at("start.size"), at => reply.text_at("start.{at}.app"))
}

pub fn stops(reply: Reply) -> List<Text> {
  List.filled_by(reply.int_at("stop.size"), at => reply.text_at("stop.{at}"))
}

pub fn counts_of(app: Str) -> (Int, Int, Int) {
  reply = show("/apps/{app}")
  (reply.int_at("counts.running"), reply.int_at("counts.starting"), reply.int_at("counts.waiting"))
}

// The application of each of a host's processes.
pub fn apps_on(name: Str) -> List<Text> {
  host = show("/hosts/{name}")
  List.filled_by(host.int_at("processes.size"), at => host.text_at("processes.{at}.app"))
}

// The status of each of a host's processes, or its reason if it's stopping.
pub fn states_on(name: Str) -> List<Text> {
  host = show("/hosts/{name}")
  List.filled_by(host.int_at("processes.size"), at => {
    status = host.text_at("processes.{at}.status")
    if status == "stopping" { host.text_at("processes.{at}.stop_reason") } else { status }
  })
}

pub fn status_of_h1() -> Text { show("/hosts").text_at("hosts.0.status") }
