// The rules on why a process may be stopped, and when that's called off.
import ../app { Name, Template }
import ../host { Host, Process }
import ./blocked { expect_truly_blocked }
import ./change { Change }
import ./drains { expect_truly_drained }
import ./room { could_join }
import ./surplus { expect_truly_surplus }
import ./terms {
  apps_of, copies_on, count_copies, draining_hosts, is_current, is_same_copy, reachable_hosts,
  staying, staying_on,
}
import ./updates { expect_truly_updated }

// Every stop's reason has to be true, or it could be a displacement by another name.
pub fn expect_fair_stops(change: Change) {
  for host in reachable_hosts(change.after) {
    for process in change.stopped(host) {
      Template { app, avoid, companions, .. } = process.template
      :stopping(reason) = process.stage else panic("it's stopped")
      match reason {
        :displaced(by) => {
          expect change.priority(by) > change.priority(app)
          expect change.arrivals(host).any(it => it.template.app == by)
        }
        :not_needed => expect_truly_surplus(change, host, process)
        :outdated => expect_truly_updated(change, host, process)
        :host_blocked => expect_truly_blocked(change, host, process)
        :drained => expect_truly_drained(change, host, process)
        :avoiding => {
          others = apps_of(staying_on(change.before, host).filter(it => it.id != process.id))
          expect avoid.any(name => others.has(name))
        }
        :companion_gone => expect companions.any(name => change.had_to_go(host, name))
      }
    }
  }
}

// A stop that hasn't been sent is called off if the process is still wanted, and all that's in its
// way is lesser reservations, or its equals' new copies.
pub fn expect_no_needless_stop(change: Change) {
  for name in reachable_hosts(change.after) {
    host = change.after.hosts[name]
    for process in host.processes {
      if not change.could_be_called_off(host, process) { continue }
      Template { app, memory, cpu, .. } = process.template
      entitled = staying(host).filter(it => change.is_entitled(name, it, process))
      expect not change.is_still_wanted(host, process, entitled)
        or not could_join(change.after, entitled, host.offer, app, memory, cpu)
        or change.has_just_drained(name)
        or change.has_lost_last_place(app)
    }
  }
}

// Nothing stays after all beside an unknown process, or on a draining host that its copy has left.
fn Change.could_be_called_off(self, host: Host, process: Process) -> Bool {
  app = process.template.app
  if process.stage is not :stopping(_) or process.is_stop_sent { return false }
  has_left = host.is_draining
    and copies_on(@after, reachable_hosts(@after), app).any(it => is_same_copy(it, process))
  @after.apps.has(app) and host.unknown.is_empty() and not has_left
}

// A victim isn't replaced by a copy that would only start again where it's running.
fn Change.is_still_wanted(self, host: Host, process: Process, entitled: [Process]) -> Bool {
  app = process.template.app
  restarts = staying(host).count(it => {
    it.template.app == app
      and it.stage is :reserved
      and not entitled.has(it)
      and process.stage is :stopping(:displaced(_))
  })

  count_copies(@after, app) - restarts < @after.apps[app].copies
}

// Whether a process keeps its place against one whose stop could be called off.
fn Change.is_entitled(self, host: Str, process: Process, stopping: Process) -> Bool {
  app = process.template.app
  if @priority(app) > @priority(stopping.template.app) { return true }
  holds_reservation =
    @priority(app) == @priority(stopping.template.app) or not is_current(@after, stopping)
  if @before.hosts[host].processes.any(it => it.id == process.id) {
    return holds_reservation or process.stage is :active
  }

  // A new copy does if something is stopped for it.
  @is_updating(app)
    or @after.hosts[host].processes.any(it => {
      it.stage == :stopping(:displaced(by: app)) and not it.is_stop_sent
    })
    or (holds_reservation and @may_stand_for_reservation(app))
}

// Whether a companion left the host, or had cause to when the plan began. Its own stop may since
// have been called off, as when the process that it avoids has gone too.
fn Change.had_to_go(self, host: Str, name: Name) -> Bool {
  if not apps_of(@undisturbed(host)).has(name) { return true }
  app = @after.apps[name]
  present = apps_of(staying_on(@before, host))
  app.avoid.any(other => other != name and present.has(other))
    or copies_on(@before, reachable_hosts(@after), name).size > app.copies
    or app.share_host_with.any(companion => @had_to_go(host, companion))
}

// ---- Exceptions ----

// Copies are stopped as drained last of all, so it's the next plan that can use their room.
fn Change.has_just_drained(self, host: Str) -> Bool {
  @stopped(host).any(it => it.stage is :stopping(:drained))
}

// A companion's reservation may go with such copies, and it's the next plan that misses it.
fn Change.has_lost_last_place(self, app: Name) -> Bool {
  draining_hosts(@after).any(host => {
    staying_on(@before, host).any(it => it.template.app == app and it.stage is :reserved)
      and @stopped(host)
        .any(it => it.stage is :stopping(:drained) and @depends(it.template.app, app))
  })
}

// A new copy may be an earlier reservation that the plan has relocated, and has that one's rights.
fn Change.may_stand_for_reservation(self, app: Name) -> Bool {
  copies_on(@before, @before.hosts.keys(), app).any(it => it.stage is :reserved)
}
