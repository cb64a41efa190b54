// The routes by which operators register and remove hosts, and developers see them.
import error
import format
import json { Json }
import server/http { Request, Response }
import server/verbs { Verbs }
import ./access { Developer, Operator }
import ./app { Name }
import ./explain
import ./host { Contact, Drain, Host, Load, Offer }
import ./ids { ProcessId }
import ./liveness
import ./state { State, database }
import ./views { ProcessView }

const max_hosts = 200

pub fn add_routes(edit router: http.Router<Text>) {
  router.read("GET /hosts", list)

  router.read("GET /hosts/:name", show)

  // allow(mass-assignment): an operator decides all of an offer.
  router.write("PUT /hosts/:name", register)
  router.write("DELETE /hosts/:name", remove)
  router.write("PUT /hosts/:name/drain", begin_drain)
  router.write("DELETE /hosts/:name/drain", end_drain)
}

data HostSummary {
  name: Text,
  status: Contact,
  drain: Drain?,
  last_check_in: Moment?,
  offer: Offer,
  assigned: Load,
}

HostSummary is Json { writes_null = true }

data HostList is Json { hosts: List<HostSummary> }

fn summary(state: State, name: Str) -> HostSummary {
  host = error.found(state.hosts.get(name))
  HostSummary {
    name,
    status: host.contact,
    drain: host.drain(),
    last_check_in: state.pulses.get(name)?.heard_at,
    offer: host.offer,
    assigned: host.assigned(),
  }
}

fn list(_: Developer, request: Request) -> HostList {
  database.read(request, state => {
    HostList { hosts: state.hosts.all().keys().map(name => summary(state, name)) }
  })
}

data HostView is Json {
  summary: format.Flat<HostSummary>,
  processes: List<ProcessView>,
  unknown_processes: List<ProcessId>,
  held_by: List<Text>?,
}

fn show(_: Developer, request: Request, name: Str) -> HostView {
  database.read(request, state => {
    host = error.found(state.hosts.get(name))
    HostView {
      summary: format.Flat(summary(state, name)),
      processes: host.processes.map(process => views.process_view(name, host, process)),
      unknown_processes: host.unknown,
      held_by: if host.is_draining { explain.held_by(state.cluster(), host) } else { none },
    }
  })
}

fn register(operator: Operator, request: Request, name: Str, offer: Offer) -> Response {
  key = error.check_field("name", Name.of(name), "isn't a valid name")
  database.write(request, operator.caller, (state, tx) => {
    before = copy state
    is_new = not state.hosts.has(key)
    if is_new and state.hosts.size() >= max_hosts {
      fail error.conflict("There may be at most {max_hosts} hosts.", code: "too_many_hosts")
    }

    var host = state.hosts.get(key) else Host(offer)
    if not host.change_offer(offer) {
      fail error.conflict("The host's processes need more than that.", code: "offer_too_small")
    }

    state.hosts.put(key, host)
    state.replan(before, edit tx)
    http.json_of(if is_new { 201 } else { 200 }, summary(state, key))
  })
}

fn remove(operator: Operator, request: Request, name: Str) -> Response {
  database.write(request, operator.caller, (state, tx) => {
    before = copy state
    host = error.found(state.hosts.get(name))
    if not host.processes.is_empty() and liveness.is_active(state, name, tx.now) {
      fail error.conflict("The host has processes, and is checking in.", code: "host_in_use")
    }

    state.hosts.remove(name)
    state.pulses.remove(name)
    state.confirmed.remove(name)
    state.replan(before, edit tx)
    http.empty(204)
  })
}

fn begin_drain(operator: Operator, request: Request, name: Str) -> Response {
  set_draining(operator, request, name, true)
}

fn end_drain(operator: Operator, request: Request, name: Str) -> Response {
  set_draining(operator, request, name, false)
}

fn set_draining(operator: Operator, request: Request, name: Str, is_draining: Bool) -> Response {
  database.write(request, operator.caller, (state, tx) => {
    before = copy state
    var host = error.found(state.hosts.get(name))
    host.set_draining(is_draining)
    state.hosts.put(name, host)
    state.replan(before, edit tx)
    http.json_of(200, summary(state, name))
  })
}
