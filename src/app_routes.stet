// The routes by which developers declare applications, and see how they stand.
import error
import json { Json }
import server/http { Request, Response }
import server/verbs { Verbs }
import ./access { Developer }
import ./app { App, Name, is_in_circle }
import ./explain { UpdateWaiting, Waiting }
import ./state { State, database }
import ./views { Counts, ProcessView }

const max_apps = 1_000
const max_total_copies = 10_000

pub fn add_routes(edit router: http.Router<Text>) {
  router.read("GET /apps", list)
  router.read("GET /apps/:name", show)

  // allow(mass-assignment): a developer decides all of a declaration.
  router.write("PUT /apps/:name", declare)
  router.write("DELETE /apps/:name", remove)
}

data AppSummary is Json { name: Text, declared: App, counts: Counts }
data AppList is Json { apps: List<AppSummary> }

fn list(_: Developer, request: Request) -> AppList {
  database.read(request, state => {
    cluster = state.cluster()
    counts = views.counts_by_app(cluster.apps, cluster.hosts)
    AppList {
      apps: cluster.apps.map((name, declared) => AppSummary {
        name,
        declared,
        counts: counts[name],
      }),
    }
  })
}

data AppView is Json {
  name: Text,
  declared: App,
  counts: Counts,
  processes: List<ProcessView>,
  waiting: Waiting?,
  update_waiting: UpdateWaiting?,
  drain_waiting: Waiting?,
}

fn show(_: Developer, request: Request, name: Str) -> AppView {
  database.read(request, state => view(state, name))
}

fn view(state: State, name: Str) -> AppView {
  declared = error.found(state.apps.get(name))
  cluster = state.cluster()
  var processes = List<ProcessView>()
  for host_name, host in cluster.hosts {
    for process in host.processes {
      if process.template.app == name {
        processes.push(views.process_view(host_name, host, process))
      }
    }
  }

  counts = views.counts_by_app(cluster.apps, cluster.hosts)[name]
  AppView {
    name,
    declared,
    counts,
    processes,
    waiting: explain.waiting(cluster, name),
    update_waiting: explain.update_waiting(cluster, name),
    drain_waiting: explain.drain_waiting(cluster, name),
  }
}

fn declare(developer: Developer, request: Request, name: Str, app: App) -> Response {
  key = error.check_field("name", Name.of(name), "isn't a valid name")
  database.write(request, developer.caller, (state, tx) => {
    before = copy state
    status: u16 = if state.apps.has(key) { 200 } else { 201 }
    state.apps.put(key, app)
    check_quotas(state)
    if is_in_circle(state.apps.all().to_map(), key) {
      fail error.conflict(
        "share_host_with leads back to this application. Declare it on one side only.",
        code: "circular_sharing",
      )
    }

    // A plan could move a reservation for that alone, and so let another copy displace.
    is_only_spread = before.apps.get(key) is some(was) and was.differs_only_in_spread(app)
    if not is_only_spread { state.replan(before, edit tx) }
    http.json_of(status, app)
  })
}

// These keep each plan short, since all other changes wait for it.
fn check_quotas(state: State) {
  if state.apps.size() > max_apps {
    fail error.conflict("There may be at most {max_apps} applications.", code: "too_many_apps")
  }

  if state.apps.all().values().sum(app => app.copies) > max_total_copies {
    fail error.conflict("There may be at most {max_total_copies} copies.", code: "too_many_copies")
  }
}

// The application's processes stay on their hosts until the stops are confirmed.
fn remove(developer: Developer, request: Request, name: Str) -> Response {
  database.write(request, developer.caller, (state, tx) => {
    before = copy state
    if not state.apps.has(name) { fail error.not_found() }
    state.apps.remove(name)
    state.replan(before, edit tx)
    http.empty(204)
  })
}
