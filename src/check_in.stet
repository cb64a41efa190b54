// The route by which a host says what's running, and is told what to start and stop.
import error
import json { Json }
import server/http { Request, Response, SignedIn }
import server/verbs { Verbs }
import ./access
import ./app { Template }
import ./host { Host, Report }
import ./ids { Ids, ProcessId }
import ./liveness
import ./state { database }

pub fn add_routes(edit router: http.Router<Text>) { router.write("POST /check-in", check_in) }

data Start is Json { id: Text, app: Text, command: Text, memory: Int, cpu: Int }

// Each instruction is repeated until a report shows that it's done, so a lost reply does no harm.
data Instructions is Json { start: List<Start>, stop: List<ProcessId> }

fn check_in(caller: SignedIn<Text>, request: Request, report: Report) -> Response {
  // The host's processes and the store's rules are both given the report that was sent.
  claim before Host.take_report(_, taken, _) { taken == report }
  claim before liveness.record_check_in(_, _, recorded, _) { recorded == report }

  database.write(request, caller, (state, tx) => {
    if tx.role != access.host_role { fail error.forbidden() }
    if report.stopped.any(id => report.running.has(id)) {
      fail error.bad_request("A process can't be both running and stopped.")
    }

    name = copy tx.user_id
    saved = error.found(state.hosts.get(name))
    liveness.record_check_in(edit state, name, report, tx.now)
    var host = copy saved, ids = Ids(tx.new_id())
    host.take_report(report, edit ids)
    if host != saved or not state.is_planned() {
      before = copy state
      state.hosts.put(name, host)
      state.replan(before, edit tx)
      host = state.hosts.get(name) else panic("a plan removes no host")
    }

    if host.processes.any(process => process.may_resume()) {
      host.mark_stops_sent()
      state.hosts.put(name, host)
    }

    http.json_of(200, instructions(host))
  })
}

fn instructions(host: Host) -> Instructions {
  // Each start is of a process that has been assigned room, at just the size that was counted.
  claim every start in result.start {
    any process in host.processes {
      process.stage is :active
        and process.id == start.id
        and process.template.memory == start.memory
        and process.template.cpu == start.cpu
    }
  }

  // The starts are just those that Host's claims are about, each with its own command.
  claim result.start.size == host.to_start().size
  claim every at in 0..result.start.size {
    result.start[at].id == host.to_start()[at].id
      and result.start[at].app == host.to_start()[at].template.app
      and result.start[at].command == host.to_start()[at].template.command
  }

  claim result.stop == host.to_stop()

  start = host.to_start().map(process => {
    Template { app, command, memory, cpu, .. } = process.template
    Start { id: process.id, app, command, memory, cpu }
  })

  Instructions { start, stop: host.to_stop() }
}
