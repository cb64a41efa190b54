// The rules on which copies go when there are too many, as there are when a drain ends.
import ../app { Name }
import ../host { Process }
import ../planner { Cluster }
import ./change { Change }
import ./terms {
  copies_on, draining_hosts, is_current, is_same_copy, moving_copies, open_hosts, reachable_hosts,
  staying_on,
}

// A surplus stop mustn't leave an application with a worse copy, unless that's needed as a
// companion. Nor may it cost a follower a running copy, if stopping another would have cost only
// lesser ones. A copy that the same plan goes on to stop as outdated was kept too.
pub fn expect_no_worse_copy_kept(change: Change, its_host: Str, surplus: Process) {
  app = surplus.template.app
  if not change.after.apps.has(app) { return }

  // If it has lost others too, it gets back whichever surplus copies still have room.
  hosts = reachable_hosts(change.after)
  stopped = hosts.flat_map(host => change.stopped(host)).filter(it => it.template.app == app)
  if stopped.any(it => it.stage is not :stopping(:not_needed | :outdated)) { return }

  // The one that it lost may be a reservation that was kept for a follower, and then taken.
  has_lost_reservation = hosts.any(host => {
    were_there = staying_on(change.before, host)
    were_there.any(it => it.template.app == app and change.after.hosts[host].process(it.id) is none)
      and were_there.any(it => change.depends(it.template.app, app))
      and change.arrivals(host).any(it => change.priority(it.template.app) > change.priority(app))
  })

  if has_lost_reservation { return }

  // When a drain ends, a running copy is kept whoever has joined its replacement.
  was = change.before.hosts[its_host].process(surplus.id) else panic("it was staying")
  is_outrun = not was.is_running
    and copies_on(change.before, open_hosts(change.after), app)
      .any(it => it.is_running and is_same_copy(it, was))
  if is_outrun { return }

  // Then a copy that's idle goes first, whatever is waiting to start beside it.
  if change.ended is not none and change.was_idle(was) { return }
  cost = change.stopped(its_host)
    .filter(it => it.stage is :stopping(:companion_gone) and it.template.companions == [app])
    .filter(it => it.is_running and change.has_lost_running_copies(it.template.app))
    .map(it => it.template.priority)
    .max()
  for host in hosts {
    kept = (
      change.undisturbed(host) + change.stopped(host).filter(it => it.stage is :stopping(:outdated))
    ).filter(it => it.template.app == app and not change.has_become_replacement(it))
    if kept.is_empty() or kept.any(it => change.is_kept_for_unmoved(it, was)) { continue }

    // A copy on the move may be needed on either of its hosts.
    needed_on = hosts.filter(
      other => other != its_host and kept.any(it => {
        there = copies_on(change.before, [copy other], app)
        (other != host or kept.size == 1)
          and change.processes_of(it).any(part => there.any(one => one.id == part.id))
      })
    )

    stake = needed_on
      .flat_map(other => staying_on(change.before, other))
      .filter(it => change.depends(it.template.app, app))
      .map(it => change.priority(it.template.app))
      .max()
    if stake is none {
      expect kept.all(it => change.worth(it) >= change.worth(surplus))
    }

    expect (stake else -1) >= (cost else -1)
  }
}

// What a copy is worth to its application, if that has too many.
fn Change.worth(self, process: Process) -> Int {
  // A copy on the move is the old one, until its replacement runs.
  counted = @processes_of(process).first_where(it => it.is_running) else return 0
  is_unreplaced = moving_copies(@before, process.template.app)
    .any(it => it.replacement is none and it.leaving.has(counted))
  if is_unreplaced { 1 } else if is_current(@after, counted) { 3 } else { 2 }
}

fn Change.has_lost_running_copies(self, app: Name) -> Bool {
  hosts = reachable_hosts(@after)
  had = copies_on(@before, hosts, app).count(it => it.is_running)
  others = hosts.flat_map(host => @stopped(host)).count(it => {
    it.template.app == app and it.stage is :stopping(:outdated | :displaced(_) | :avoiding)
  })

  copies_on(@after, hosts, app).count(it => it.is_running) + others
    < min(had, @after.apps.get(app)?.copies else 0)
}

// Whether a drain has ended, and this copy had to be kept in place of that one, for a follower that
// had nowhere to go. So it is if that one was the replacement of a copy that had to be kept.
fn Change.is_kept_for_unmoved(self, kept: Process, surplus: Process) -> Bool {
  in_drain = @in_drain() else return false
  app = kept.template.app
  draining_hosts(in_drain).any(host => {
    there = staying_on(in_drain, host)
    there.any(
      it => it.template.app == app and (is_same_copy(it, kept) or is_same_copy(it, surplus))
    )
      and there.any(it => {
        follower = it.template.app

        // A follower of two may lose its replacement with the other companion's.
        has_two = @after.apps.count((name, _) => @depends(follower, name)) > 1
        (follower == app or @depends(follower, app))
          and (has_nowhere_to_go(in_drain, it) or (it.is_running and has_two))
      })
  })
}

// When a drain ends, dropping that host's replacements would keep every follower that has nowhere
// to go, so no choice of surplus may cost one.
pub fn expect_unmoved_followers_kept(change: Change) {
  in_drain = change.in_drain() else return
  for host in draining_hosts(in_drain) {
    for process in change.stopped(host) {
      if process.stage is :stopping(:not_needed | :companion_gone) {
        expect not has_nowhere_to_go(in_drain, process)
      }
    }
  }
}

// The cluster as it was just before the drain ended.
fn Change.in_drain(self) -> Cluster? {
  var cluster = copy @before
  cluster.hosts[try @ended].set_draining(true)
  cluster
}

// Whether it's a follower that's running on a draining host, and its replacement has no place.
fn has_nowhere_to_go(cluster: Cluster, process: Process) -> Bool {
  process.is_running
    and not process.template.companions.is_empty()
    and moving_copies(cluster, process.template.app)
      .any(it => it.leaving[0].id == process.id and it.replacement is none)
}

// When a drain ends, no running copy is surplus while an idle one is kept. Nor is one on a draining
// host, while a process that could be its replacement is.
pub fn expect_idle_copies_stopped_first(change: Change) {
  if change.ended is none { return }
  hosts = reachable_hosts(change.after)
  for host in hosts {
    for process in change.stopped(host) {
      if not process.is_running or process.stage is not :stopping(:not_needed) { continue }
      if change.is_left_over(process) { continue }
      was = change.before.hosts[host].process(process.id) else panic("it was staying")
      for other in hosts {
        for kept in staying_on(change.before, other)
            .filter(it => it.template.app == was.template.app) {
          if kept.is_running or not change.undisturbed(other).any(it => it.id == kept.id) {
            continue
          }

          is_own = is_same_copy(kept, was)
          expect not (is_own and change.after.hosts[host].is_draining) and not change.was_idle(kept)
        }
      }
    }
  }
}

// Whether no part of this one's copy was running when the plan began, and no running follower would
// have been left without a companion if it had gone.
fn Change.was_idle(self, process: Process) -> Bool {
  app = process.template.app
  parts = @processes_of(process).map(it => copy it.id)
  reachable_hosts(@before).all(host => {
    there = staying_on(@before, host)
    own = there.filter(it => parts.has(it.id))
    has_other = @undisturbed(host).any(it => it.template.app == app and not parts.has(it.id))
    is_needed = there.any(it => it.is_running and @depends(it.template.app, app))
    own.is_empty() or (own.all(it => not it.is_running) and (has_other or not is_needed))
  })
}
