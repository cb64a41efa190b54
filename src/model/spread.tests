// The rules on spread applications.
import ../app { Name }
import ../host { Host, Process }
import ./change { Change }
import ./room { is_within, takes_copies }
import ./terms {
  apps_of, copies_on, has_companions, held_on, is_current, is_oldest_copy_of_companion, open_hosts,
  staying_on,
}

// No host gets a new copy of a spread application while one that had room has fewer.
pub fn expect_copies_spread(change: Change) {
  hosts = open_hosts(change.after)
  for key, app in change.after.apps {
    if not app.spread { continue }
    name = Name(key)
    was_waiting = change.may_have_relocated(name)
    for host in hosts {
      copies = copies_on(change.after, [copy host], name)
      added = copies.count(it => change.before.hosts[host].process(it.id) is none)
      if added == 0 or (added == 1 and change.is_updated_for_follower(host, name)) { continue }

      // Those whose stops are called off are left out, since that may come after the new copies.
      count = added + apps_of(change.undisturbed(host)).count(it => it == name)
      for other in hosts {
        there =
          apps_of(staying_on(change.before, other) + change.arrivals(other)).count(it => it == name)
        has_victim = not (
          unsent_victims(change.before.hosts[other]) + unsent_victims(change.after.hosts[other])
        ).is_empty()
        expect count <= there + 1
          or not change.had_room(other, name, at_once: was_waiting or has_victim)
      }
    }
  }
}

// A spread copy displaces nothing while a host has room, however many copies that has. Nor does its
// reservation keep a victim from being spared, while another host could start it.
pub fn expect_nothing_displaced_to_spread(change: Change) {
  hosts = open_hosts(change.after)
  for name in hosts {
    host = change.after.hosts[name]
    for victim in change.stopped(name) {
      :stopping(:displaced(by)) = victim.stage else continue
      if not change.after.apps[by].spread or change.is_updated_for_follower(name, Name(by)) {
        continue
      }

      if change.is_in_new_group(name, by) { continue }
      expect not hosts.any(
        other => other != name and change.had_room(other, Name(by), at_once: false)
      )
    }

    if unsent_victims(host).is_empty() { continue }
    for process in change.undisturbed(name) {
      app = process.template.app
      if process.stage is not :reserved or not change.after.apps[app].spread { continue }
      if not is_current(change.after, process)
          or is_oldest_copy_of_companion(change.after, process) {
        continue
      }

      expect not hosts.any(other => other != name and change.had_room(other, app, at_once: true))
    }
  }
}

// Whether there was room for a copy all through the plan, with no companion to bring and nothing to
// displace. If it's to start `at_once`, the processes that are stopping are in its way too.
fn Change.had_room(self, name: Str, app: Name, at_once: Bool) -> Bool {
  (was, host) = (@before.hosts[name], @after.hosts[name])
  var in_the_way = (
    host.processes + was.processes.filter(it => host.process(it.id) is none)
  ).filter(it => at_once or it.is_staying() or @was_staying(name, it) or is_newly_outdated(it))

  in_the_way += @held_for_spared(name)
  ready = @undisturbed(name).filter(it => not at_once or was.process(it.id)?.stage == :active)
  declared = @after.apps[app]
  takes_copies(host)
    and is_within(in_the_way, host.offer, declared.memory, declared.cpu)
    and has_companions(@after, app, apps_of(ready))
    and not in_the_way.any(it => it.template.avoid.has(app) or declared.avoid.has(it.template.app))
}

// Such a process may have been spared by the plan, and then stopped again for its update.
fn is_newly_outdated(process: Process) -> Bool {
  process.stage is :stopping(:outdated) and not process.is_stop_sent
}

fn unsent_victims(host: Host) -> List<Process> {
  host.processes.filter(it => it.stage is :stopping(:displaced(_)) and not it.is_stop_sent)
}

// ---- Exceptions ----

// Whether an outdated copy of a companion has gone from a host where something needed it, and no
// other was running.
fn Change.is_updated_for_follower(self, name: Str, app: Name) -> Bool {
  (staying_on(@before, name) + staying_on(@after, name)).any(it => @depends(it.template.app, app))
    and not @undisturbed(name).any(it => it.template.app == app and it.is_running)
    and @before.hosts[name].processes.any(it => {
      it.template.app == app
        and not is_current(@after, it)
        and (@after.hosts[name].process(it.id).map(now => is_newly_outdated(now))
          else (it.stage is :reserved))
    })
}

// A copy that's reserved or blocked leaves only for a host that can start it at once.
fn Change.may_have_relocated(self, app: Name) -> Bool {
  @before.hosts.any((_, host) => not held_on(host, app).is_empty())
    or @after.hosts.any((name, host) => host.processes.any(it => {
      it.template.app == app
        and it.stage is :stopping(:host_blocked)
        and @before.hosts[name].process(it.id)?.is_stop_sent == false
    }))
}

// A copy that has brought a companion, or that a new follower needs, may displace though another
// host has room. A new copy may have held that until a follower took it along, as with no spread.
fn Change.is_in_new_group(self, host: Str, app: Str) -> Bool {
  @arrivals(host).any(it => @depends(app, it.template.app))
    or open_hosts(@after).any(other => @arrivals(other).any(it => @depends(it.template.app, app)))
}

// A process may be spared late in a plan, in place of a new copy that had taken room there.
fn Change.held_for_spared(self, host: Str) -> List<Process> {
  @arrivals(host).filter(it => @before.hosts[host].process(it.id) is not none).map(spared => {
    app = spared.template.app
    Process { ..copy spared, template: Frozen.of(@after.apps[app].template(app)) }
  })
}
