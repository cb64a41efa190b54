// The rules on why a process may be stopped, and when that's called off.
import ../app { Name, Template }
import ../host { Process }
import ./change { Change }
import ./room { could_join }
import ./surplus { expect_no_worse_copy_kept }
import ./terms {
  apps_of, copies_on, could_start, count_copies, counted_copies, draining_hosts, is_blocked,
  is_current, is_same_copy, open_hosts, reachable_hosts, staying, staying_on,
}
import ./updates { expect_safe_update }

// Every stop's reason has to be true, or it could be a displacement by another name.
pub fn expect_fair_stops(change: Change) {
  hosts = reachable_hosts(change.after)
  stopped = hosts.flat_map(host => change.stopped(host))
  for host in hosts {
    for process in change.stopped(host) {
      app = process.template.app
      alike = stopped.count(it => it.template.app == app and it.stage == process.stage)
      :stopping(reason) = process.stage else panic("it's stopped")
      match reason {
        :displaced(by) => {
          expect change.priority(by) > change.priority(app)
          expect change.arrivals(host).any(it => it.template.app == by)
        }
        :not_needed => {
          if change.is_left_over(process) { continue }
          surplus = counted_copies(change.before, app).count(it => {
            stopped.any(other => other.id == it.id and other.stage == process.stage)
          })

          expect count_copies(change.before, app) - max(surplus, 1)
            >= (change.after.apps.get(app)?.copies else 0)
          expect_no_worse_copy_kept(change, host, process)
        }
        :outdated => {
          expect alike == 1 and not is_current(change.after, process)
          expect_safe_update(change, app)

          // Spreading never takes a follower's last running companion to another host.
          is_followed = change.undisturbed(host).any(it => it.template.companions.has(app))
          if change.after.apps[app].spread and is_followed and process.is_running {
            others = change.undisturbed(host).filter(it => it.is_running)
              + change.stopped(host)
                .filter(it => it.is_running and it.stage is :stopping(:displaced(_)))
            expect apps_of(others + change.arrivals(host)).has(app)
          }
        }
        :host_blocked => {
          // The plan's own stops may be what blocks it, even if its move then lets one be called
          // off.
          was = change.before.hosts[host].process(process.id) else panic("it was staying")
          expect not was.is_running
          expect is_blocked(change.before.hosts[host], was)
            or not could_start(change.after.hosts[host], process)
            or change.undisturbed(host)
              .any(it => change.depends(app, it.template.app) and not is_current(change.after, it))

          // Each has a replacement that has started, unless that waits with a follower.
          expect alike <= hosts.sum(other => change.arrivals(other).count(it => {
            is_followed =
              staying_on(change.after, other).any(next => next.template.companions.has(app))
            it.template.app == app and (it.stage is :active or is_followed)
          }))
        }
        :drained => {
          expect change.after.hosts[host].is_draining and process.move is not none
          expect stopped.count(it => it.move == process.move and it.stage == process.stage) == 1
          expect copies_on(change.after, open_hosts(change.after), app)
            .any(it => it.move == process.move and it.is_running)

          // No follower is stopped for want of it.
          expect apps_of(staying_on(change.after, host)).has(app)
            or not change.stopped(host).any(it => {
              it.stage is :stopping(:companion_gone) and it.template.companions == [app]
            })
        }
        :avoiding => {
          others = apps_of(staying_on(change.before, host).filter(it => it.id != process.id))
          expect process.template.avoid.any(name => others.has(name))
        }
        :companion_gone =>
          expect process.template.companions.any(name => change.had_to_go(host, name))
      }
    }
  }
}

// Whether a companion left the host, or had cause to when the plan began. Its own stop may since
// have been called off, as when the process that it avoids has gone too.
fn Change.had_to_go(self, host: Str, name: Name) -> Bool {
  if not apps_of(@undisturbed(host)).has(name) { return true }
  app = @after.apps[name]
  present = apps_of(staying_on(@before, host))
  app.avoid.any(other => other != name and present.has(other))
    or copies_on(@before, reachable_hosts(@after), name).size > app.copies
    or app.share_host_with.any(companion => @had_to_go(host, companion))
}

// A stop that hasn't been sent is called off if the process is still wanted, and all that's in its
// way is lesser reservations, or its equals' new copies.
pub fn expect_no_needless_stop(change: Change) {
  hosts = reachable_hosts(change.after)
  for name in hosts {
    host = change.after.hosts[name]
    if not host.unknown.is_empty() { continue }

    // Copies are stopped as drained last of all, so it's the next plan that can use their room.
    if change.stopped(name).any(it => it.stage is :stopping(:drained)) { continue }
    for process in host.processes {
      if process.stage is not :stopping(_) or process.is_stop_sent { continue }
      Template { app, memory, cpu, .. } = process.template
      declared = change.after.apps.get(app) else continue
      if change.has_lost_last_place(app) { continue }
      if host.is_draining
          and copies_on(change.after, hosts, app).any(it => is_same_copy(it, process)) {
        continue
      }

      entitled = staying(host).filter(it => change.is_entitled(name, it, process))

      // A victim isn't replaced by a copy that would only start again where it's running.
      restarts = staying(host).count(it => {
        it.template.app == app
          and it.stage is :reserved
          and not entitled.has(it)
          and process.stage is :stopping(:displaced(_))
      })

      if count_copies(change.after, app) - restarts >= declared.copies { continue }
      expect not could_join(change.after, entitled, host.offer, app, memory, cpu)
    }
  }
}

// Whether a process keeps its place against one whose stop could be called off.
fn Change.is_entitled(self, host: Str, process: Process, stopping: Process) -> Bool {
  app = process.template.app
  if @priority(app) > @priority(stopping.template.app) { return true }
  holds_reservation =
    @priority(app) == @priority(stopping.template.app) or not is_current(@after, stopping)
  if @before.hosts[host].processes.any(it => it.id == process.id) {
    return holds_reservation or process.stage is :active
  }

  // A new copy does if something is stopped for it, or it stands in for such a reservation.
  had_reservation = copies_on(@before, @before.hosts.keys(), app).any(it => it.stage is :reserved)
  @is_updating(app)
    or (had_reservation and holds_reservation)
    or @after.hosts[host].processes.any(it => {
      it.stage == :stopping(:displaced(by: app)) and not it.is_stop_sent
    })
}

// Whether a reservation of this companion was given up last of all, as its followers were drained.
fn Change.has_lost_last_place(self, app: Name) -> Bool {
  draining_hosts(@after).any(host => {
    staying_on(@before, host).any(it => it.template.app == app and it.stage is :reserved)
      and @stopped(host)
        .any(it => it.stage is :stopping(:drained) and @depends(it.template.app, app))
  })
}
