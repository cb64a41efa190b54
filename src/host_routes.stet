// The routes by which operators register hosts.
import error
import json { Json }
import server/http { Request, Response }
import server/verbs { Verbs }
import ./access { Developer, Operator }
import ./app { Name }
import ./host { Contact, Host, Load, Offer }
import ./state { database }

const max_hosts = 200

pub fn add_routes(edit router: http.Router<Text>) {
  router.read("GET /hosts", list)

  // allow(mass-assignment): an operator decides all of an offer.
  router.write("PUT /hosts/:name", register)
}

data HostSummary is Json { name: Text, status: Contact, offer: Offer, assigned: Load }
data HostList is Json { hosts: List<HostSummary> }

fn summary(name: Str, host: Host) -> HostSummary {
  HostSummary { name, status: host.contact, offer: host.offer, assigned: host.assigned() }
}

fn list(_: Developer, request: Request) -> HostList {
  database.read(request, state => {
    HostList { hosts: state.hosts.all().to_list().map(((name, host)) => summary(name, host)) }
  })
}

fn register(operator: Operator, request: Request, name: Str, offer: Offer) -> Response {
  key = error.check_field("name", Name.of(name), "isn't a valid name")
  database.write(request, operator.caller, (state, tx) => {
    is_new = not state.hosts.has(key)
    if is_new and state.hosts.size() >= max_hosts {
      fail error.conflict("There may be at most {max_hosts} hosts.", code: "too_many_hosts")
    }

    var host = state.hosts.get(key) else Host(offer)
    if not host.change_offer(offer) {
      fail error.conflict("The host's processes need more than that.", code: "offer_too_small")
    }

    state.hosts.put(key, host)
    state.replan(edit tx)
    http.json_of(if is_new { 201 } else { 200 }, summary(key, error.found(state.hosts.get(key))))
  })
}
