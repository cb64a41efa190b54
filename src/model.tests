// The rules in NOTES.md, written plainly and by brute force, for the random histories to test. They
// share no logic with the planner or with the audit.
import ./app { Name, Template }
import ./explain
import ./fit { Reason }
import ./host { Host, Load, Offer, Process }
import ./ids { ProcessId }
import ./planner { Cluster }
import ./views

fn is_within(processes: [Process], offer: Offer, memory: Int = 0, cpu: Int = 0) -> Bool {
  processes.sum(it => it.template.memory) + memory <= offer.memory
    and processes.sum(it => it.template.cpu) + cpu <= offer.cpu
}

pub fn expect_within(processes: [Process], offer: Offer) { expect is_within(processes, offer) }

fn must_avoid(cluster: Cluster, one: Name, other: Name) -> Bool {
  cluster.apps.get(one) is some(first)
    and cluster.apps.get(other) is some(second)
    and (first.avoid.has(other) or second.avoid.has(one))
}

fn has_companions(cluster: Cluster, app: Name, present: [Name]) -> Bool {
  cluster.apps[app].share_host_with.all(companion => present.has(companion))
}

fn apps_of(processes: [Process]) -> List<Name> { processes.map(it => copy it.template.app) }

pub fn expect_right_neighbors(started: Process, running: [Process], cluster: Cluster) {
  others = apps_of(running.filter(it => it.id != started.id))
  expect not others.any(other => must_avoid(cluster, started.template.app, other))
  expect has_companions(cluster, started.template.app, others)
}

fn staying(host: Host) -> List<Process> {
  host.processes.filter(it => it.stage is not :stopping(_))
}

// Whether it has been assigned, but its host can't be told to start it.
fn is_blocked(host: Host, process: Process) -> Bool {
  host.contact is :up
    and process.stage is :active
    and not process.is_running
    and not could_start(host, process)
}

fn could_start(host: Host, process: Process) -> Bool {
  Template { app, avoid, companions, .. } = process.template
  others = host.processes.filter(it => it.stage is not :reserved and it.id != process.id)
  host.unknown.is_empty()
    and not others.any(it => avoid.has(it.template.app) or it.template.avoid.has(app))
    and companions.all(name => others.any(it => {
      it.template.app == name and it.stage is :active and not is_blocked(host, it)
    }))
}

// The application's processes that have a place there, and have to wait for it.
fn held_on(host: Host, app: Name) -> List<Process> {
  host.processes.filter(
    it => it.template.app == app and (it.stage is :reserved or is_blocked(host, it))
  )
}

// Those of them that count as its copies.
fn waiting_on(cluster: Cluster, host: Host, app: Name) -> List<Process> {
  held_on(host, app).filter(it => counted_copies(cluster, app).has(it))
}

// Whether it has just one copy there, and another process has to be beside that.
fn is_needed_on(host: Host, app: Name) -> Bool {
  apps_of(staying(host)).count(it => it == app) == 1
    and staying(host).any(it => it.template.companions.has(app))
}

// Whether a copy of this size could be beside these processes.
fn could_join(
  cluster: Cluster,
  kept: [Process],
  offer: Offer,
  app: Name,
  memory: Int,
  cpu: Int,
) -> Bool {
  present = apps_of(kept) + [app]
  is_within(kept, offer, memory, cpu)
    and not kept.any(it => must_avoid(cluster, app, it.template.app))
    and present.all(each_app => has_companions(cluster, each_app, present))
}

// Lists what would stay on the host after displacing each set of lesser processes, including none.
fn ways_to_displace(cluster: Cluster, host: Host, name: Name) -> List<List<Process>> {
  var ways: List<List<Process>> = [[]]
  for process in staying(host) {
    is_lesser = cluster.apps[process.template.app].priority < cluster.apps[name].priority
    keeping = ways.map(kept => kept + [process])
    ways = if is_lesser { ways + keeping } else { keeping }
  }

  ways
}

fn takes_copies(host: Host) -> Bool {
  host.contact is :up and host.unknown.is_empty() and not host.is_draining
}

fn could_be_placed(cluster: Cluster, host: Host, name: Name) -> Bool {
  if not takes_copies(host) { return false }
  app = cluster.apps[name]
  ways_to_displace(cluster, host, name)
    .any(kept => could_join(cluster, kept, host.offer, name, app.memory, app.cpu))
}

// A new copy, and then one of each companion that the host lacks, and of theirs.
fn group_on(cluster: Cluster, host: Host, name: Name) -> List<Process>? {
  present = apps_of(staying(host))
  var group: List<Name> = [name], at = 0
  while at < group.size {
    for companion in cluster.apps[group[at]].share_host_with {
      if not cluster.apps.has(companion) { return none }
      if not present.has(companion) { group.push_unique(companion) }
    }

    at += 1
  }

  group.map(app => Process {
    id: ProcessId(app),
    template: Frozen.of(cluster.apps[app].template(app)),
    stage: :reserved,
  })
}

fn could_all_join(cluster: Cluster, kept: [Process], offer: Offer, group: [Process]) -> Bool {
  kept.size + group.size <= 250 and group.all(member => {
    Template { app, memory, cpu, .. } = member.template
    could_join(cluster, group.filter(it => it != member) + copy kept, offer, app, memory, cpu)
  })
}

// Whether a copy could go there by displacing what it may itself, and bringing only the
// `available`.
fn could_bring_companions(cluster: Cluster, host: Host, name: Name, available: [Name]) -> Bool {
  if not takes_copies(host) { return false }
  group = group_on(cluster, host, name) else return false
  apps_of(group[1..]).all(app => available.has(app))
    and ways_to_displace(cluster, host, name)
      .any(kept => could_all_join(cluster, kept, host.offer, group))
}

// The applications that have a copy with no place.
fn unplaced_apps(cluster: Cluster) -> List<Name> {
  cluster.apps.keys()
    .map(name => Name(name))
    .filter(name => { count_copies(cluster, name) < cluster.apps[name].copies })
}

// Each reason that a host gives for rejecting an unplaced copy has to be true.
fn expect_true_reasons(cluster: Cluster, host: Host, name: Name, reasons: [Reason]) {
  unusable: Reason? = match host.contact {
    _ if host.is_draining => :host_draining
    :awaited => :host_awaited
    :lost => :host_lost
    :up => if host.unknown.is_empty() { none } else { :unknown_processes }
  }

  if unusable is some(reason) {
    // A companion keeps its reservation on a draining host.
    holds_room = host.is_draining and reasons.size == 2 and not held_on(host, name).is_empty()
    expect reasons
      == if holds_room {
        [:awaiting_stops(fit.Stops { processes: host.to_stop() }), reason]
      } else {
        [reason]
      }

    return
  }

  app = cluster.apps[name]
  present = apps_of(staying(host))
  ways = ways_to_displace(cluster, host, name).filter(kept => {
    together = apps_of(kept) + [name]
    together.all(each_app => has_companions(cluster, each_app, together))
  })

  left = ways.map(kept => Load {
    memory: host.offer.memory - kept.sum(it => it.template.memory),
    cpu: host.offer.cpu - kept.sum(it => it.template.cpu),
  })

  // If it could have enough of either but not of both, it's told of each, given the other.
  has_either = left.any(it => it.memory >= app.memory) and left.any(it => it.cpu >= app.cpu)
  for reason in reasons {
    match reason {
      :missing_companions(named) =>
        expect named.apps == app.share_host_with.filter(it => not present.has(it))
      :avoided(named) => for other in named.apps {
        expect must_avoid(cluster, name, other) and ways.all(kept => apps_of(kept).has(other))
      }
      :not_enough_memory(found) => {
        most = left.filter(it => not has_either or it.cpu >= app.cpu).map(it => it.memory).max()
        expect found.obtainable == most
          and found.needed == app.memory
          and found.obtainable < app.memory
      }
      :not_enough_cpu(found) => {
        most = left.filter(it => not has_either or it.memory >= app.memory).map(it => it.cpu).max()
        expect found.obtainable == most and found.needed == app.cpu and found.obtainable < app.cpu
      }
      :awaiting_stops(stops) => expect not stops.processes.is_empty()
      else => panic("this isn't why a small host that's in use rejects a copy")
    }
  }
}

// So does the reason that a host which could take a copy gives, when all that wait are reserved.
// They wait on the hosts in `reserved_on`.
fn expect_true_reason_to_stay(
  cluster: Cluster,
  host: Host,
  name: Name,
  reasons: [Reason],
  reserved_on: [Host],
) {
  app = cluster.apps[name]
  has_room = could_join(cluster, staying(host), host.offer, name, app.memory, app.cpu)
  is_needed = reserved_on.all(other => is_needed_on(other, name))
  match reasons {
    [:host_draining] => expect host.is_draining
    [:unknown_processes] => expect not host.unknown.is_empty()
    [:awaiting_stops(stops)] => {
      expect not stops.processes.is_empty() and (has_room or reserved_on.has(host))
    }
    [:would_displace] => expect not has_room
    [:needed_where_reserved] => expect has_room and is_needed
    [:reserved_elsewhere] => expect has_room and not is_needed
    else => panic("this isn't why a copy stays where it's reserved")
  }
}

pub fn expect_no_copy_waits_in_vain(cluster: Cluster) {
  reachable = cluster.hosts.values().filter(host => host.contact is not :lost)
  placed = apps_of(reachable.flat_map(host => staying(host)))
  expect placed.all(name => cluster.apps.has(name))
  for key, app in cluster.apps {
    name = Name(key)
    count = count_copies(cluster, name)
    expect count <= app.copies
    if count < app.copies {
      unplaced = unplaced_apps(cluster)
      expect not reachable.any(host => could_bring_companions(cluster, host, name, unplaced))
    }

    held_up = app.copies - count + reachable.sum(host => waiting_on(cluster, host, name).size)
    reserved_on = reachable.filter(host => not waiting_on(cluster, host, name).is_empty())
    waiting = explain.waiting(cluster, name)
    expect (waiting?.copies else 0) == held_up
    expect views.counts_by_app(cluster.apps, cluster.hosts)[name].waiting == held_up
    if waiting is some(found) {
      expect found.hosts.map(it => copy it.host) == cluster.hosts.keys()
      for verdict in found.hosts {
        expect not verdict.reasons.is_empty()
        host = cluster.hosts[verdict.host]
        expect verdict.reserved == waiting_on(cluster, host, name).size
        if count == app.copies and (verdict.reserved > 0 or could_be_placed(cluster, host, name)) {
          expect_true_reason_to_stay(cluster, host, name, verdict.reasons, reserved_on)
        } else {
          expect_true_reasons(cluster, host, name, verdict.reasons)
        }
      }
    }
  }
}

// What a developer is shown as starting is just what the hosts are told to start.
pub fn expect_starting_copies_told(cluster: Cluster) {
  var told = List<Process>()
  for _, host in cluster.hosts {
    starts = host.to_start()
    for process in host.processes {
      expect (views.status(host, process) is :starting) == starts.has(process)
    }

    told += starts
  }

  for name, counts in views.counts_by_app(cluster.apps, cluster.hosts) {
    expect counts.starting == counted_copies(cluster, Name(name)).count(it => told.has(it))
  }
}

// A blocked copy that nothing needs doesn't stay while another host could start it at once. One on
// a draining host is left to the drain.
pub fn expect_no_copy_stranded(cluster: Cluster) {
  unplaced = unplaced_apps(cluster)
  for _, host in cluster.hosts {
    for process in host.processes {
      app = process.template.app
      if not is_blocked(host, process) or is_needed_on(host, app) or host.is_draining { continue }
      for _, other in cluster.hosts {
        // Its move could let a waiting copy displace a companion's replacement. That update would
        // then go on, and keep it from starting there too.
        is_next = process.template.companions.any(
          it => not outdated_on(cluster, other, it).is_empty() and not held_on(host, it).is_empty()
        )
        may_displace = unplaced.any(it => process.template.companions.any(companion => {
          cluster.apps[it].priority > cluster.apps[companion].priority
        }))

        expect not could_start_at_once(cluster, other, app, unplaced) or (is_next and may_displace)
      }
    }
  }
}

// It needs room beside all that's there, even what's stopping, and no companion that has to wait.
fn could_start_at_once(cluster: Cluster, host: Host, name: Name, available: [Name]) -> Bool {
  if not could_bring_companions(cluster, host, name, available) { return false }
  group = group_on(cluster, host, name) else panic("it could bring them")
  ready =
    apps_of(group + host.processes.filter(it => it.stage is :active and not is_blocked(host, it)))
  is_within(group + host.processes, host.offer) and apps_of(group).all(app => {
    has_companions(cluster, app, ready)
      and not host.processes.any(
        it => it.template.avoid.has(app) or cluster.apps[app].avoid.has(it.template.app)
      )
  })
}

fn reachable_hosts(cluster: Cluster) -> List<Text> {
  cluster.hosts.keys().filter(name => cluster.hosts[name].contact is not :lost)
}

fn open_hosts(cluster: Cluster) -> List<Text> {
  reachable_hosts(cluster).filter(name => not cluster.hosts[name].is_draining)
}

fn draining_hosts(cluster: Cluster) -> List<Text> {
  reachable_hosts(cluster).filter(name => cluster.hosts[name].is_draining)
}

fn staying_on(cluster: Cluster, host: Str) -> List<Process> {
  if cluster.hosts.get(host) is some(found) { staying(found) } else { [] }
}

fn copies_on(cluster: Cluster, hosts: [Text], app: Name) -> List<Process> {
  hosts.flat_map(host => staying_on(cluster, host)).filter(it => it.template.app == app)
}

// A copy on a draining host. `leaving` has the old copy, and then any earlier replacements whose
// hosts have been drained too.
data Moving { leaving: List<Process>, replacement: Process? }

fn moving_copies(cluster: Cluster, app: Name) -> List<Moving> {
  var found = List<Moving>()
  if draining_hosts(cluster).is_empty() { return found }
  held = cluster.hosts.values().flat_map(host => held_on(host, app))
  coming = best_first(copies_on(cluster, open_hosts(cluster), app)).sorted_by(it => held.has(it))
  for process in best_first(copies_on(cluster, draining_hosts(cluster), app)) {
    if edit found.first_where(it => is_same_copy(it.leaving[0], process)) is some(moving) {
      moving.leaving.push(process)
    } else {
      replacement = copy coming.first_where(it => is_same_copy(it, process))
      found.push(Moving { leaving: [process], replacement })
    }
  }

  found
}

fn best_first(processes: [Process]) -> List<Process> {
  processes.sorted_by(it => (not it.is_running, it.stage is :reserved, it.id[..]))
}

// One process for each copy. One that's on the move is the old one, until its replacement runs.
fn counted_copies(cluster: Cluster, app: Name) -> List<Process> {
  moving = moving_copies(cluster, app)
  copies_on(cluster, open_hosts(cluster), app)
      .filter(it => it.is_running or not moving.any(other => other.replacement == it))
    + moving.filter(it => it.replacement?.is_running != true).map(it => copy it.leaving[0])
}

fn count_copies(cluster: Cluster, app: Name) -> Int { counted_copies(cluster, app).size }

fn is_current(cluster: Cluster, process: Process) -> Bool {
  Template { app, command, memory, cpu, .. } = process.template
  declared = cluster.apps[app]
  command == declared.command and memory == declared.memory and cpu == declared.cpu
}

// Every process that may be reached goes by the latest declarations, and has the right neighbors.
pub fn expect_declared_rules(cluster: Cluster) {
  for name in reachable_hosts(cluster) {
    for process in cluster.hosts[name].processes {
      app = cluster.apps.get(process.template.app) else continue
      Template { priority, avoid, companions, .. } = process.template
      expect priority == app.priority and avoid == app.avoid and companions == app.share_host_with
    }

    all = staying_on(cluster, name)
    for process in all { expect_right_neighbors(process, all, cluster) }
  }
}

// What one plan did. `ended` is the host whose drain had just ended, if one had.
pub data Change { before: read Cluster, after: read Cluster, ended: Text? }

// The cluster as it was just before the drain ended.
fn Change.in_drain(self) -> Cluster? {
  var cluster = copy @before
  cluster.hosts[try @ended].set_draining(true)
  cluster
}

fn Change.was_staying(self, host: Str, process: Process) -> Bool {
  staying_on(@before, host).any(it => it.id == process.id)
}

fn Change.stopped(self, host: Str) -> List<Process> {
  @after.hosts[host].processes.filter(it => it.stage is :stopping(_) and @was_staying(host, it))
}

// The processes that were staying before it, and still are.
fn Change.undisturbed(self, host: Str) -> List<Process> {
  staying_on(@after, host).filter(it => @was_staying(host, it))
}

// The new copies, and those whose stops were called off.
fn Change.arrivals(self, host: Str) -> List<Process> {
  staying_on(@after, host).filter(it => not @was_staying(host, it))
}

fn Change.priority(self, app: Str) -> Int { @after.apps[app].priority }

// Whatever the stops are called, an application with no rules about neighbors ends up with fewer
// places than it had and wants only if a more important copy has come to one of them. That includes
// a place that was only reserved, which goes without a stop.
pub fn Change.expect_no_place_stolen(self) {
  hosts = reachable_hosts(@after)
  for key, app in @after.apps {
    if not app.avoid.is_empty() or not app.share_host_with.is_empty() { continue }
    name = Name(key)

    // A draining host's reservations are given up.
    given_up = moving_copies(@before, name).count(it => it.leaving[0].stage is :reserved)
    had = count_copies(@before, name) - given_up
    if count_copies(@after, name) >= min(had, app.copies) { continue }
    expect hosts.any(host => {
      has_left = copies_on(@before, [copy host], name)
        .any(it => not @undisturbed(host).any(kept => kept.id == it.id))

      // One that was in breach of its own rules needn't be restarted to take a reserved place. Nor
      // need one whose companion was, since it would bring that back.
      were_there = apps_of(staying_on(@before, host))
      has_stayed = @undisturbed(host).any(it => {
        @priority(it.template.app) > app.priority and staying_on(@after, host).any(member => {
          Template { avoid, companions, .. } = member.template
          (member.id == it.id or @depends(it.template.app, member.template.app))
            and (avoid.has(name) or companions.any(companion => not were_there.has(companion)))
        })
      })

      // A follower can come late in a plan, and take a place that a reservation had just moved to.
      (has_left and has_stayed) or @arrivals(host).any(it => {
        @priority(it.template.app) > app.priority
          and (has_left or not it.template.companions.is_empty())
      })
    })
  }
}

// Every stop's reason has to be true, or it could be a displacement by another name.
pub fn Change.expect_fair_stops(self) {
  hosts = reachable_hosts(@after)
  stopped = hosts.flat_map(host => @stopped(host))
  for host in hosts {
    for process in @stopped(host) {
      app = process.template.app
      alike = stopped.count(it => it.template.app == app and it.stage == process.stage)
      :stopping(reason) = process.stage else panic("it's stopped")
      match reason {
        :displaced(by) => {
          expect @priority(by) > @priority(app)
          expect @arrivals(host).any(it => it.template.app == by)
        }
        :not_needed => {
          if @is_left_over(process) { continue }
          surplus = counted_copies(@before, app).count(it => {
            stopped.any(other => other.id == it.id and other.stage == process.stage)
          })

          expect count_copies(@before, app) - max(surplus, 1)
            >= (@after.apps.get(app)?.copies else 0)
          @expect_no_worse_copy_kept(host, process)
        }
        :outdated => {
          expect alike == 1 and not is_current(@after, process)
          @expect_safe_update(app)

          // Spreading never takes a follower's last running companion to another host.
          is_followed = @undisturbed(host).any(it => it.template.companions.has(app))
          if @after.apps[app].spread and is_followed and process.is_running {
            others = @undisturbed(host).filter(it => it.is_running)
              + @stopped(host).filter(it => it.is_running and it.stage is :stopping(:displaced(_)))
            expect apps_of(others + @arrivals(host)).has(app)
          }
        }
        :host_blocked => {
          // The plan's own stops may be what blocks it, even if its move then lets one be called
          // off.
          was = @before.hosts[host].process(process.id) else panic("it was staying")
          expect not was.is_running
          expect is_blocked(@before.hosts[host], was)
            or not could_start(@after.hosts[host], process)
            or @undisturbed(host)
              .any(it => @depends(app, it.template.app) and not is_current(@after, it))

          // Each has a replacement that has started, unless that waits with a follower.
          expect alike <= hosts.sum(other => @arrivals(other).count(it => {
            is_followed = staying_on(@after, other).any(next => next.template.companions.has(app))
            it.template.app == app and (it.stage is :active or is_followed)
          }))
        }
        :drained => {
          expect @after.hosts[host].is_draining and process.move is not none
          expect stopped.count(it => it.move == process.move and it.stage == process.stage) == 1
          expect copies_on(@after, open_hosts(@after), app)
            .any(it => it.move == process.move and it.is_running)

          // No follower is stopped for want of it.
          expect apps_of(staying_on(@after, host)).has(app) or not @stopped(host).any(it => {
            it.stage is :stopping(:companion_gone) and it.template.companions == [app]
          })
        }
        :avoiding => {
          others = apps_of(staying_on(@before, host).filter(it => it.id != process.id))
          expect process.template.avoid.any(name => others.has(name))
        }
        :companion_gone => expect process.template.companions.any(name => @had_to_go(host, name))
      }
    }
  }
}

// Whether it was a replacement on a host that's draining too, and so no copy of its own.
fn Change.is_left_over(self, process: Process) -> Bool {
  moving_copies(@before, process.template.app).any(moving => {
    moving.leaving.any(it => it.id == process.id) and moving.leaving.any(it => {
      it.id != process.id and not @after.hosts.any((_, host) => {
        host.process(it.id)?.stage == :stopping(:not_needed)
      })
    })
  })
}

// What a copy is worth to its application, if that has too many.
fn Change.worth(self, process: Process) -> Int {
  // A copy on the move is the old one, until its replacement runs.
  counted = @processes_of(process).first_where(it => it.is_running) else return 0
  is_unreplaced = moving_copies(@before, process.template.app)
    .any(it => it.replacement is none and it.leaving.has(counted))
  if is_unreplaced { 1 } else if is_current(@after, counted) { 3 } else { 2 }
}

// All that made up this one's copy when the plan began, with any replacement first.
fn Change.processes_of(self, process: Process) -> List<Process> {
  for moving in moving_copies(@before, process.template.app) {
    all = if moving.replacement is some(it) { [it] + moving.leaving } else { copy moving.leaving }
    if all.any(it => it.id == process.id) { return all }
  }

  [process]
}

fn is_same_copy(one: Process, other: Process) -> Bool {
  one.id == other.id or (one.move is not none and one.move == other.move)
}

// A surplus stop mustn't leave an application with a worse copy, unless that's needed as a
// companion. Nor may it cost a follower a running copy, if stopping another would have cost only
// lesser ones. A copy that the same plan goes on to stop as outdated was kept too.
fn Change.expect_no_worse_copy_kept(self, its_host: Str, surplus: Process) {
  app = surplus.template.app
  if not @after.apps.has(app) { return }

  // If it has lost others too, it gets back whichever surplus copies still have room.
  hosts = reachable_hosts(@after)
  stopped = hosts.flat_map(host => @stopped(host)).filter(it => it.template.app == app)
  if stopped.any(it => it.stage is not :stopping(:not_needed | :outdated)) { return }

  // The one that it lost may be a reservation that was kept for a follower, and then taken.
  has_lost_reservation = hosts.any(host => {
    were_there = staying_on(@before, host)
    were_there.any(it => it.template.app == app and @after.hosts[host].process(it.id) is none)
      and were_there.any(it => @depends(it.template.app, app))
      and @arrivals(host).any(it => @priority(it.template.app) > @priority(app))
  })

  if has_lost_reservation { return }

  // When a drain ends, a running copy is kept whoever has joined its replacement.
  was = @before.hosts[its_host].process(surplus.id) else panic("it was staying")
  is_outrun = not was.is_running
    and copies_on(@before, open_hosts(@after), app)
      .any(it => it.is_running and is_same_copy(it, was))
  if is_outrun { return }

  // Then a copy that's idle goes first, whatever is waiting to start beside it.
  if @ended is not none and @was_idle(was) { return }
  cost = @stopped(its_host)
    .filter(it => it.stage is :stopping(:companion_gone) and it.template.companions == [app])
    .filter(it => it.is_running and @has_lost_running_copies(it.template.app))
    .map(it => it.template.priority)
    .max()
  for host in hosts {
    kept = (
      @undisturbed(host) + @stopped(host).filter(it => it.stage is :stopping(:outdated))
    ).filter(it => it.template.app == app and not @has_become_replacement(it))
    if kept.is_empty() or kept.any(it => @is_kept_for_unmoved(it, was)) { continue }

    // A copy on the move may be needed on either of its hosts.
    needed_on = hosts.filter(
      other => other != its_host and kept.any(it => {
        there = copies_on(@before, [copy other], app)
        (other != host or kept.size == 1)
          and @processes_of(it).any(part => there.any(one => one.id == part.id))
      })
    )

    stake = needed_on
      .flat_map(other => staying_on(@before, other))
      .filter(it => @depends(it.template.app, app))
      .map(it => @priority(it.template.app))
      .max()
    if stake is none { expect kept.all(it => @worth(it) >= @worth(surplus)) }
    expect (stake else -1) >= (cost else -1)
  }
}

// Whether a drain has ended, and this copy had to be kept in place of that one, for a follower that
// had nowhere to go. So it is if that one was the replacement of a copy that had to be kept.
fn Change.is_kept_for_unmoved(self, kept: Process, surplus: Process) -> Bool {
  in_drain = @in_drain() else return false
  app = kept.template.app
  draining_hosts(in_drain).any(host => {
    there = staying_on(in_drain, host)
    there.any(
      it => it.template.app == app and (is_same_copy(it, kept) or is_same_copy(it, surplus))
    )
      and there.any(it => {
        follower = it.template.app

        // A follower of two may lose its replacement with the other companion's.
        has_two = @after.apps.count((name, _) => @depends(follower, name)) > 1
        (follower == app or @depends(follower, app))
          and (has_nowhere_to_go(in_drain, it) or (it.is_running and has_two))
      })
  })
}

// A surplus copy's stop is called off if a replacement would only start again in its place.
fn Change.has_become_replacement(self, process: Process) -> Bool {
  process.move is not none
    and moving_copies(@after, process.template.app).any(it => it.replacement == process)
    and not moving_copies(@before, process.template.app)
      .any(it => it.replacement?.id == process.id and it.leaving[0].move == process.move)
}

fn Change.has_lost_running_copies(self, app: Name) -> Bool {
  hosts = reachable_hosts(@after)
  had = copies_on(@before, hosts, app).count(it => it.is_running)
  others = hosts.flat_map(host => @stopped(host)).count(it => {
    it.template.app == app and it.stage is :stopping(:outdated | :displaced(_) | :avoiding)
  })

  copies_on(@after, hosts, app).count(it => it.is_running) + others
    < min(had, @after.apps.get(app)?.copies else 0)
}

// Whether it's still wanted, and needs that companion, directly or through others.
fn Change.depends(self, follower: Str, companion: Str) -> Bool {
  app = @after.apps.get(follower) else return false
  app.copies > 0 and app.share_host_with.any(it => it == companion or @depends(it, companion))
}

// A stop that hasn't been sent is called off if the process is still wanted, and all that's in its
// way is lesser reservations, or its equals' new copies.
pub fn Change.expect_no_needless_stop(self) {
  hosts = reachable_hosts(@after)
  for name in hosts {
    host = @after.hosts[name]
    if not host.unknown.is_empty() { continue }

    // Copies are stopped as drained last of all, so it's the next plan that can use their room.
    if @stopped(name).any(it => it.stage is :stopping(:drained)) { continue }
    for process in host.processes {
      if process.stage is not :stopping(_) or process.is_stop_sent { continue }
      Template { app, memory, cpu, .. } = process.template
      declared = @after.apps.get(app) else continue
      if @has_lost_last_place(app) { continue }
      if host.is_draining and copies_on(@after, hosts, app).any(it => is_same_copy(it, process)) {
        continue
      }

      entitled = staying(host).filter(it => @is_entitled(name, it, process))

      // A victim isn't replaced by a copy that would only start again where it's running.
      restarts = staying(host).count(it => {
        it.template.app == app
          and it.stage is :reserved
          and not entitled.has(it)
          and process.stage is :stopping(:displaced(_))
      })

      if count_copies(@after, app) - restarts >= declared.copies { continue }
      expect not could_join(@after, entitled, host.offer, app, memory, cpu)
    }
  }
}

// Whether a reservation of this companion was given up last of all, as its followers were drained.
fn Change.has_lost_last_place(self, app: Name) -> Bool {
  draining_hosts(@after).any(host => {
    staying_on(@before, host).any(it => it.template.app == app and it.stage is :reserved)
      and @stopped(host)
        .any(it => it.stage is :stopping(:drained) and @depends(it.template.app, app))
  })
}

fn Change.is_updating(self, app: Str) -> Bool {
  @before.hosts.any((_, host) => {
    host.processes.any(it => it.template.app == app and not is_current(@after, it))
  })
}

// Whether a process keeps its place against one whose stop could be called off.
fn Change.is_entitled(self, host: Str, process: Process, stopping: Process) -> Bool {
  app = process.template.app
  if @priority(app) > @priority(stopping.template.app) { return true }
  holds_reservation =
    @priority(app) == @priority(stopping.template.app) or not is_current(@after, stopping)
  if @before.hosts[host].processes.any(it => it.id == process.id) {
    return holds_reservation or process.stage is :active
  }

  // A new copy does if something is stopped for it, or it stands in for such a reservation.
  had_reservation = copies_on(@before, @before.hosts.keys(), app).any(it => it.stage is :reserved)
  @is_updating(app)
    or (had_reservation and holds_reservation)
    or @after.hosts[host].processes.any(it => {
      it.stage == :stopping(:displaced(by: app)) and not it.is_stop_sent
    })
}

// A follower isn't left waiting because this plan put a companion where nothing needs it, if they
// could all have gone somewhere together.
pub fn Change.expect_no_follower_shut_out(self) {
  unplaced = unplaced_apps(@after)
  for follower in unplaced {
    unneeded = @idle_companions(follower, below: 0)
    idle = @idle_companions(follower, below: @priority(follower))
    for name, host in @after.hosts {
      expect not could_bring_companions(@after, host, follower, unplaced + unneeded)

      // NOTES.md has the cases in which a lesser follower keeps the companion.
      expect not could_bring_companions(@after, host, follower, unplaced + idle)
        or @fits_only_after_update(name, follower)
        or @has_late_companion(follower)
    }
  }
}

// The follower's companions that have a new copy which only new followers below this priority need.
fn Change.idle_companions(self, follower: Name, below: Int) -> List<Name> {
  @after.apps.keys().map(name => Name(name)).filter(name => {
    @depends(follower, name) and reachable_hosts(@after).any(host => {
      // A companion whose stop was called off needed it there, even if that one is now updated.
      has_spared_one = not apps_of(staying_on(@before, host)).has(name)
        and @updated(host)
          .any(it => @depends(follower, it.template.app) and @depends(it.template.app, name))
      @has_idle_new_copy(host, name, below) and not has_spared_one
    })
  })
}

fn Change.updated(self, host: Str) -> List<Process> {
  @stopped(host).filter(it => it.stage is :stopping(:outdated))
}

// Whether the follower wouldn't fit, if the lesser copies whose updates began there had kept their
// size. Only a companion can make that difference, since it could displace any other.
fn Change.fits_only_after_update(self, name: Str, follower: Name) -> Bool {
  host = @after.hosts[name]
  group = group_on(@after, host, follower) else panic("it could bring them")
  lesser = @updated(name).filter(it => it.template.priority < @priority(follower))
  not ways_to_displace(@after, host, follower).any(kept => {
    as_before = kept.map(process => {
      if @was_staying(name, process) { return copy process }
      copy (lesser.first_where(it => it.template.app == process.template.app) else process)
    })

    could_all_join(@after, as_before, host.offer, group)
  })
}

// Whether one of the follower's companions could be had only after a lesser copy's turn. That copy
// has displaced it, or is a drain's replacement and has brought it.
fn Change.has_late_companion(self, follower: Name) -> Bool {
  reachable_hosts(@after).any(host => {
    lesser = apps_of(@arrivals(host)).filter(it => @priority(it) < @priority(follower))
    @stopped(host).any(it => {
      @depends(follower, it.template.app)
        and lesser.any(by => it.stage == :stopping(:displaced(by)))
    })
      or @arrivals(host).any(it => {
        app = it.template.app
        @depends(follower, app)
          and lesser.any(other => @depends(other, app))
          and moving_copies(@after, app)
            .any(moving => moving.replacement == it and is_needed(@after, moving.leaving[0]))
      })
  })
}

// Whether the plan put a missing copy there, and stopped nothing for it. Nothing may need it there,
// apart from new followers below this priority.
fn Change.has_idle_new_copy(self, host: Str, app: Name, priority: Int) -> Bool {
  now = @after.hosts[host].processes
  followers = staying_on(@after, host).filter(it => @depends(it.template.app, app))
  now.any(it => it.template.app == app and @before.hosts[host].process(it.id) is none)
    and followers.all(it => {
      it.template.priority < priority and @before.hosts[host].process(it.id) is none
    })
    and not now.any(it => it.stage == :stopping(:displaced(by: app)))
    and not moving_copies(@after, app).any(it => is_needed(@after, it.leaving[0]))
    and not @is_updating(app)
    and not copies_on(@before, @before.hosts.keys(), app).any(it => it.stage is :reserved)
}

// Whether a companion left the host, or had cause to when the plan began. Its own stop may since
// have been called off, as when the process that it avoids has gone too.
fn Change.had_to_go(self, host: Str, name: Name) -> Bool {
  if not apps_of(@undisturbed(host)).has(name) { return true }
  app = @after.apps[name]
  present = apps_of(staying_on(@before, host))
  app.avoid.any(other => other != name and present.has(other))
    or copies_on(@before, reachable_hosts(@after), name).size > app.copies
    or app.share_host_with.any(companion => @had_to_go(host, companion))
}

// An old copy is stopped only once the last replacement is running, and its own has a place.
fn Change.expect_safe_update(self, app: Name) {
  hosts = reachable_hosts(@after)
  for process in hosts.flat_map(host => @undisturbed(host)) {
    // It's the replacement that an update goes by, if a copy on a draining host has one.
    if process.template.app != app or @processes_of(process)[0].id != process.id { continue }
    if moving_copies(@after, app)
        .any(it => it.leaving.has(process) and it.replacement is not none) {
      continue
    }

    if is_current(@after, process) { expect process.is_running }
  }

  expect hosts
    .flat_map(host => @arrivals(host))
    .any(it => it.template.app == app and is_current(@after, it))
}

fn has_waiting_follower(cluster: Cluster, above: Int) -> Bool {
  cluster.apps.any((name, app) => {
    app.priority > above
      and not app.share_host_with.is_empty()
      and count_copies(cluster, Name(name)) < app.copies
  })
}

// Whether a drain has left the update waiting for a copy that has no place, or for the replacement
// of an outdated one that isn't running.
fn awaits_replacement(cluster: Cluster, app: Name) -> Bool {
  cluster.hosts.any((_, host) => host.given_up.has(app))
    or moving_copies(cluster, app).any(moving => {
      moving.replacement is none
        and moving.leaving.any(it => not it.is_running and not is_current(cluster, it))
    })
}

// A host remembers a copy only if its drain has cost that its place during an update, and only for
// as long as a copy is waiting.
pub fn Change.expect_only_given_up_copies_awaited(self) {
  for name, host in @after.hosts {
    for key in Set.of(host.given_up) {
      app = Name(key)
      count = @after.hosts.values().sum(other => other.given_up.count(it => it == key))
      expect count <= @after.apps[app].copies - count_copies(@after, app)
      if @before.hosts[name].given_up.has(key) { continue }
      expect @is_updating(app)
      expect @ended == name
        or (host.is_draining and apps_of(@before.hosts[name].processes).has(app))
    }
  }
}

// Whether an outdated copy may be replaced only on its own host. That's the oldest beside a
// follower, unless they're spread. Then it's the last that's running there, if any is.
fn has_to_stay(cluster: Cluster, host: Host, process: Process) -> Bool {
  app = process.template.app
  if not staying(host).any(it => it.template.companions.has(app)) { return false }
  copies = staying(host).filter(it => it.template.app == app)
  running = copies.filter(it => it.is_running)
  if cluster.apps[app].spread and not running.is_empty() { return running == [process] }
  copies[0] == process
}

// In a cluster that's at rest, an old copy is left only if its replacement has nowhere to go. One
// that's a companion has to be replaced on its own host, and a more important follower that's
// waiting might take the replacement's place.
pub fn expect_updates_done(cluster: Cluster) {
  for name, host in cluster.hosts {
    for process in host.processes {
      if is_current(cluster, process) or host.is_draining { continue }
      app = process.template.app
      if has_waiting_follower(cluster, process.template.priority) { continue }
      if awaits_replacement(cluster, app) { continue }
      var without = copy host
      without.stop(process.id, :outdated)
      expect not could_be_placed(cluster, without, app)
      if has_to_stay(cluster, host, process) { continue }
      expect not cluster.hosts.any(
        (other, it) => other != name and could_be_placed(cluster, it, app)
      )
    }
  }
}

// After a plan, an update that has no replacement on its way has stalled. Every host then has to
// give true reasons, and none is given at any other time.
pub fn Change.expect_stalled_updates_explained(self) {
  cluster = @after
  for key, _ in cluster.apps {
    name = Name(key)
    kept = copies_on(cluster, open_hosts(cluster), name)
    copies = kept + copies_on(cluster, draining_hosts(cluster), name)
      .filter(it => is_current(cluster, it) and not kept.any(other => other.move == it.move))
    is_stalled = copies.any(it => not is_current(cluster, it))
      and (awaits_replacement(cluster, name)
        or copies.all(it => it.is_running or not is_current(cluster, it)))
    found = explain.update_waiting(cluster, name)
    expect (found is not none) == is_stalled
    verdicts = copy (found else continue).hosts
    expect verdicts.map(it => copy it.host) == cluster.hosts.keys()
    for verdict in verdicts {
      expect verdict.reserved == 0 and not verdict.reasons.is_empty()
      @expect_true_reasons_to_stall(cluster.hosts[verdict.host], name, verdict.reasons)
    }
  }
}

fn outdated_on(cluster: Cluster, host: Host, name: Name) -> List<Process> {
  if host.contact is :lost or host.is_draining { return [] }
  staying(host).filter(it => it.template.app == name and not is_current(cluster, it))
}

fn Change.expect_true_reasons_to_stall(self, host: Host, name: Name, reasons: [Reason]) {
  cluster = @after

  // The host as each of its outdated copies would leave it, with the largest last.
  outdated = outdated_on(cluster, host, name).sorted_by(it => (it.template.memory, it.template.cpu))
  var vacated: List<Host> = [host]
  for process in outdated {
    var without = copy host
    without.stop(process.id, :outdated)
    vacated.push(without)
  }

  if not vacated.any(it => could_be_placed(cluster, it, name)) {
    return expect_true_reasons(cluster, vacated[vacated.size - 1], name, reasons)
  }

  expect (reasons == [:awaiting_replacement]) == awaits_replacement(cluster, name)
  match reasons {
    [:awaiting_replacement] => {}
    [:updated_on_own_host] => expect outdated.is_empty() and cluster.hosts.all((_, other) => {
      outdated_on(cluster, other, name).all(it => has_to_stay(cluster, other, it))
    })
    [:held_back] => {
      priority = cluster.apps[name].priority

      // The more important copy may be waiting still, or have been placed by this plan.
      arrivals = apps_of(reachable_hosts(cluster).flat_map(other => @arrivals(other)))
      has_greater = (unplaced_apps(cluster) + arrivals).any(it => @priority(it) > priority)
      could_be_spared = (@before.hosts.values() + cluster.hosts.values()).any(other => {
        other.processes.any(it => it.template.app == name and it.may_resume())
      })

      // A surplus copy may be stopped, and then spared as a drain's replacement, in one plan.
      was_spared = copies_on(cluster, open_hosts(cluster), name)
          .any(it => @has_become_replacement(it))
        and count_copies(@before, name) > cluster.apps[name].copies
      expect has_greater or could_be_spared or was_spared
    }
    else => panic("this isn't why an update doesn't use a host that has room")
  }
}

// Whichever application came to this host next, with the companions that it lacks there, its
// victims would be enough, and none too many.
pub fn expect_fewest_victims(host: Host, cluster: Cluster) {
  for name, app in cluster.apps {
    group = group_on(cluster, host, Name(name)) else continue
    apps = apps_of(group)
    if apps.any(one => apps.any(other => one != other and must_avoid(cluster, one, other))) {
      continue
    }

    brought = group[1..].map(it => copy it.template)
    :displacing(victims) = fit.assess(host, group[0].template, brought) else continue
    kept = staying(host).filter(process => not victims.has(process))
    expect could_all_join(cluster, kept, host.offer, group)
    for victim in victims {
      expect cluster.apps[victim.template.app].priority < app.priority
      expect not could_all_join(cluster, kept + [victim], host.offer, group)
    }
  }
}

// Whether the process is the last of a companion that something has to be beside.
fn is_needed(cluster: Cluster, process: Process) -> Bool {
  cluster.hosts.any((_, host) => {
    host.processes.has(process)
      and staying(host).any(it => it.template.companions.has(process.template.app))
      and staying(host).first_where(it => it.template.app == process.template.app) == process
  })
}

// A drain has gone as far as it can, and what holds it up is explained.
pub fn expect_no_drain_waits_in_vain(cluster: Cluster) {
  names = cluster.apps.keys().map(name => Name(name))
  available = unplaced_apps(cluster)
    + names.filter(name => moving_copies(cluster, name).any(it => it.replacement is none))
  for name in names {
    moving = moving_copies(cluster, name)
    unplaced = moving.filter(it => it.replacement is none)
    free = unplaced.count(it => not it.leaving.any(process => is_needed(cluster, process)))
    if free > 0 {
      expect not cluster.hosts.any((_, it) => could_bring_companions(cluster, it, name, available))
    }

    reserved = cluster.hosts.values().map(host => {
      held_on(host, name).count(process => moving.any(it => it.replacement == process))
    })

    waiting = explain.drain_waiting(cluster, name)
    expect (waiting?.copies else 0) == unplaced.size + reserved.sum()
    verdicts = copy (waiting else continue).hosts
    expect verdicts.map(it => copy it.host) == cluster.hosts.keys()
    expect verdicts.map(it => it.reserved) == reserved
    reserved_on = verdicts.filter(it => it.reserved > 0).map(it => copy cluster.hosts[it.host])
    for verdict in verdicts {
      expect not verdict.reasons.is_empty()
      host = cluster.hosts[verdict.host]
      could_go = could_be_placed(cluster, host, name)
      if could_go and not unplaced.is_empty() {
        expect verdict.reasons.last() == :moves_with_followers
      } else if unplaced.is_empty() and (verdict.reserved > 0 or could_go) {
        expect_true_reason_to_stay(cluster, host, name, verdict.reasons, reserved_on)
      } else {
        expect_true_reasons(cluster, host, name, verdict.reasons)
      }
    }
  }

  for _, host in cluster.hosts {
    if not host.is_draining { continue }
    holders = names.filter(name => {
      apps_of(staying(host)).has(name) and explain.drain_waiting(cluster, name) is not none
    })

    expect explain.held_by(cluster, host) == holders.sorted().map(name => Text(name))
    expect (host.drain() == :drained) == (host.processes.size + host.unknown.size == 0)
  }
}

// A draining host gets nothing new. It keeps a reservation, an earlier replacement or a copy whose
// replacement is running only for a follower's sake.
pub fn Change.expect_draining_hosts_left(self) {
  for name, host in @after.hosts {
    if not host.is_draining { continue }
    expect host.processes.all(it => @before.hosts[name].process(it.id) is not none)
    if host.contact is :lost { continue }
    for process in staying(host) {
      app = process.template.app
      if staying(host).any(it => it.template.companions.has(app)) { continue }
      expect process.stage is :active and counted_copies(@after, app).has(process)
    }
  }
}

// A companion that's needed on its draining host gets a replacement only beside a follower. That
// can be seen only if nothing may displace the follower in the same plan.
pub fn Change.expect_needed_companions_brought(self) {
  if Set.of(@after.apps.values().map(it => it.priority)).size > 1 { return }
  for key, _ in @after.apps {
    name = Name(key)
    for moving in moving_copies(@after, name) {
      replacement = copy (moving.replacement else continue)
      is_new = @before.hosts.all((_, host) => {
        host.is_draining or not host.processes.any(it => is_same_copy(it, replacement))
      })

      was_needed = draining_hosts(@after).any(host => {
        copies_on(@after, [copy host], name) == moving.leaving[..1]
          and @undisturbed(host).any(it => it.template.companions.has(name))
      })

      // A process that's spared there may have taken the follower's room.
      expect not (is_new and was_needed) or @after.hosts.any((host_name, host) => {
        host.processes.has(replacement)
          and (staying(host).any(it => it.template.companions.has(name))
            or @arrivals(host_name).any(it => @before.hosts[host_name].process(it.id) is not none))
      })
    }
  }
}

// Whether it's a follower that's running on a draining host, and its replacement has no place.
fn has_nowhere_to_go(cluster: Cluster, process: Process) -> Bool {
  process.is_running
    and not process.template.companions.is_empty()
    and moving_copies(cluster, process.template.app)
      .any(it => it.leaving[0].id == process.id and it.replacement is none)
}

// When a drain ends, dropping that host's replacements would keep every follower that has nowhere
// to go, so no choice of surplus may cost one.
pub fn Change.expect_unmoved_followers_kept(self) {
  in_drain = @in_drain() else return
  for host in draining_hosts(in_drain) {
    for process in @stopped(host) {
      if process.stage is :stopping(:not_needed | :companion_gone) {
        expect not has_nowhere_to_go(in_drain, process)
      }
    }
  }
}

// Whether no part of this one's copy was running when the plan began, and no running follower would
// have been left without a companion if it had gone.
fn Change.was_idle(self, process: Process) -> Bool {
  app = process.template.app
  parts = @processes_of(process).map(it => copy it.id)
  reachable_hosts(@before).all(host => {
    there = staying_on(@before, host)
    own = there.filter(it => parts.has(it.id))
    has_other = @undisturbed(host).any(it => it.template.app == app and not parts.has(it.id))
    is_needed = there.any(it => it.is_running and @depends(it.template.app, app))
    own.is_empty() or (own.all(it => not it.is_running) and (has_other or not is_needed))
  })
}

// When a drain ends, no running copy is surplus while an idle one is kept. Nor is one on a draining
// host, while a process that could be its replacement is.
pub fn Change.expect_idle_copies_stopped_first(self) {
  if @ended is none { return }
  hosts = reachable_hosts(@after)
  for host in hosts {
    for process in @stopped(host) {
      if not process.is_running or process.stage is not :stopping(:not_needed) { continue }
      if @is_left_over(process) { continue }
      was = @before.hosts[host].process(process.id) else panic("it was staying")
      for other in hosts {
        for kept in staying_on(@before, other).filter(it => it.template.app == was.template.app) {
          if kept.is_running or not @undisturbed(other).any(it => it.id == kept.id) { continue }
          is_own = is_same_copy(kept, was)
          expect not (is_own and @after.hosts[host].is_draining) and not @was_idle(kept)
        }
      }
    }
  }
}

// Whether a copy is still staying on this draining host, though its replacement is running.
pub fn has_arrived_move(cluster: Cluster, host: Str) -> Bool {
  staying_on(cluster, host).any(process => {
    moving_copies(cluster, process.template.app)
      .any(it => it.leaving.has(process) and it.replacement?.is_running == true)
  })
}

// Whether a follower is running beside the replacement of a copy on this draining host.
pub fn has_followed_move(cluster: Cluster, host: Str) -> Bool {
  staying_on(cluster, host).any(process => open_hosts(cluster).any(other => {
    there = staying_on(cluster, other)
    there.any(it => is_same_copy(it, process))
      and there.any(it => it.is_running and it.template.companions.has(process.template.app))
  }))
}

// Whether there was room for a copy all through the plan, with no companion to bring and nothing to
// displace. If it's to start `at_once`, the processes that are stopping are in its way too.
fn Change.had_room(self, name: Str, app: Name, at_once: Bool) -> Bool {
  (was, host) = (@before.hosts[name], @after.hosts[name])
  var in_the_way = (
    host.processes + was.processes.filter(it => host.process(it.id) is none)
  ).filter(it => at_once or it.is_staying() or @was_staying(name, it) or is_newly_outdated(it))

  // A process may be spared late in a plan, in place of a new copy that had taken room there.
  for spared in @arrivals(name).filter(it => was.process(it.id) is not none) {
    template = @after.apps[spared.template.app].template(spared.template.app)
    in_the_way.push(Process { ..spared, template: Frozen.of(template) })
  }

  ready = @undisturbed(name).filter(it => not at_once or was.process(it.id)?.stage == :active)
  declared = @after.apps[app]
  takes_copies(host)
    and is_within(in_the_way, host.offer, declared.memory, declared.cpu)
    and has_companions(@after, app, apps_of(ready))
    and not in_the_way.any(it => it.template.avoid.has(app) or declared.avoid.has(it.template.app))
}

// Such a process may have been spared by the plan, and then stopped again for its update.
fn is_newly_outdated(process: Process) -> Bool {
  process.stage is :stopping(:outdated) and not process.is_stop_sent
}

fn unsent_victims(host: Host) -> List<Process> {
  host.processes.filter(it => it.stage is :stopping(:displaced(_)) and not it.is_stop_sent)
}

// Whether an outdated copy of a companion has gone from a host where something needed it, and no
// other was running.
fn Change.is_updated_for_follower(self, name: Str, app: Name) -> Bool {
  (staying_on(@before, name) + staying_on(@after, name)).any(it => @depends(it.template.app, app))
    and not @undisturbed(name).any(it => it.template.app == app and it.is_running)
    and @before.hosts[name].processes.any(it => {
      it.template.app == app
        and not is_current(@after, it)
        and (@after.hosts[name].process(it.id).map(now => is_newly_outdated(now))
          else (it.stage is :reserved))
    })
}

// No host gets a new copy of a spread application while one that had room has fewer.
pub fn Change.expect_copies_spread(self) {
  hosts = open_hosts(@after)
  for key, app in @after.apps {
    if not app.spread { continue }
    name = Name(key)
    was_waiting = @before.hosts.any((_, host) => not held_on(host, name).is_empty())
      or @after.hosts.any((host_name, host) => host.processes.any(it => {
        it.template.app == name
          and it.stage is :stopping(:host_blocked)
          and @before.hosts[host_name].process(it.id)?.is_stop_sent == false
      }))

    for host in hosts {
      copies = copies_on(@after, [copy host], name)
      added = copies.count(it => @before.hosts[host].process(it.id) is none)
      if added == 0 or (added == 1 and @is_updated_for_follower(host, name)) { continue }

      // Those whose stops are called off are left out, since that may come after the new copies.
      count = added + apps_of(@undisturbed(host)).count(it => it == name)
      for other in hosts {
        there = apps_of(staying_on(@before, other) + @arrivals(other)).count(it => it == name)
        has_victim = not (
          unsent_victims(@before.hosts[other]) + unsent_victims(@after.hosts[other])
        ).is_empty()
        expect count <= there + 1 or not @had_room(other, name, at_once: was_waiting or has_victim)
      }
    }
  }
}

// A spread copy displaces nothing while a host has room, however many copies that has. Nor does its
// reservation keep a victim from being spared, while another host could start it.
pub fn Change.expect_nothing_displaced_to_spread(self) {
  hosts = open_hosts(@after)
  for name in hosts {
    host = @after.hosts[name]
    for victim in @stopped(name) {
      :stopping(:displaced(by)) = victim.stage else continue
      if not @after.apps[by].spread or @is_updated_for_follower(name, Name(by)) { continue }

      // A new copy may have held the room until a follower took it along, as it can with no spread.
      has_brought = @arrivals(name).any(it => @depends(by, it.template.app))
      is_followed = hosts.any(other => @arrivals(other).any(it => @depends(it.template.app, by)))
      if has_brought or is_followed { continue }
      expect not hosts.any(other => other != name and @had_room(other, Name(by), at_once: false))
    }

    if unsent_victims(host).is_empty() { continue }
    for process in @undisturbed(name) {
      app = process.template.app
      if process.stage is not :reserved or not @after.apps[app].spread { continue }
      if not is_current(@after, process) or is_needed(@after, process) { continue }
      expect not hosts.any(other => other != name and @had_room(other, app, at_once: true))
    }
  }
}
