// The rules on which copies go when there are too many, as there are when a drain ends.
import ../app { Name }
import ../host { Process }
import ../planner { Cluster }
import ./change { Change }
import ./terms {
  copies_on, count_copies, counted_copies, draining_hosts, is_current, is_same_copy, moving_copies,
  open_hosts, reachable_hosts, staying_on,
}

// A copy is stopped as not needed only if there's one too many.
pub fn expect_truly_surplus(change: Change, host: Str, process: Process) {
  if change.is_left_over(process) { return }
  app = process.template.app
  alike = change.stopped_alike(process)
  surplus = counted_copies(change.before, app).count(it => alike.any(other => other.id == it.id))
  declared = change.after.apps.get(app)?.copies
  expect count_copies(change.before, app) - max(surplus, 1) >= (declared else 0)
  if declared is not none and not change.may_go_out_of_turn(host, process) {
    expect_no_worse_copy_kept(change, host, process)
  }
}

// A surplus stop mustn't leave an application with a worse copy, unless that's needed as a
// companion. Nor may it cost a follower a running copy, if stopping another would have cost only
// lesser ones.
fn expect_no_worse_copy_kept(change: Change, its_host: Str, surplus: Process) {
  app = surplus.template.app
  cost = change.cost_to_followers(its_host, app)
  was = change.as_it_was(its_host, surplus)
  for host in reachable_hosts(change.after) {
    kept = change.kept_on(host, app)
    if kept.is_empty() or kept.any(it => change.is_kept_for_unmoved(it, was)) { continue }
    stake = change.stake_in(kept, host, its_host)
    if stake is none {
      expect kept.all(it => change.worth(it) >= change.worth(surplus))
    }

    expect (stake else -1) >= (cost else -1)
  }
}

// When a drain ends, dropping that host's replacements would keep every follower that has nowhere
// to go, so no choice of surplus may cost one.
pub fn expect_unmoved_followers_kept(change: Change) {
  in_drain = change.in_drain() else return
  for host in draining_hosts(in_drain) {
    for process in change.stopped(host) {
      if process.stage is :stopping(:not_needed | :companion_gone) {
        expect not has_nowhere_to_go(in_drain, process)
      }
    }
  }
}

// When a drain ends, no running copy is surplus while an idle one is kept. Nor is one on a draining
// host, while a process that could be its replacement is.
pub fn expect_idle_copies_stopped_first(change: Change) {
  if change.ended is none { return }
  hosts = reachable_hosts(change.after)
  for host in hosts {
    for process in change.stopped(host) {
      if not process.is_running or process.stage is not :stopping(:not_needed) { continue }
      if change.is_left_over(process) { continue }
      was = change.as_it_was(host, process)
      for other in hosts {
        for kept in copies_on(change.before, [copy other], was.template.app) {
          if kept.is_running or not change.undisturbed(other).any(it => it.id == kept.id) {
            continue
          }

          is_own = is_same_copy(kept, was)
          expect not (is_own and change.after.hosts[host].is_draining) and not change.was_idle(kept)
        }
      }
    }
  }
}

// Whether it was a replacement on a host that's draining too, and so no copy of its own.
fn Change.is_left_over(self, process: Process) -> Bool {
  moving_copies(@before, process.template.app).any(moving => {
    moving.leaving.any(it => it.id == process.id) and moving.leaving.any(it => {
      it.id != process.id and not @after.hosts.any((_, host) => {
        host.process(it.id)?.stage == :stopping(:not_needed)
      })
    })
  })
}

// What a copy is worth to its application, if that has too many.
fn Change.worth(self, process: Process) -> Int {
  // A copy on the move is the old one, until its replacement runs.
  counted = @processes_of(process).first_where(it => it.is_running) else return 0
  is_unreplaced = moving_copies(@before, process.template.app)
    .any(it => it.replacement is none and it.leaving.has(counted))
  if is_unreplaced { 1 } else if is_current(@after, counted) { 3 } else { 2 }
}

// A copy that the same plan goes on to stop as outdated was kept too. One that it has spared as a
// drain's replacement wasn't.
fn Change.kept_on(self, host: Str, app: Name) -> List<Process> {
  (@undisturbed(host) + @updated(host)).filter(
    it => it.template.app == app and not @has_become_replacement(it)
  )
}

// The highest priority among the followers that have lost a running copy with this companion.
fn Change.cost_to_followers(self, host: Str, app: Name) -> Int? {
  @stopped(host)
    .filter(it => it.stage is :stopping(:companion_gone) and it.template.companions == [app])
    .filter(it => it.is_running and @has_lost_running_copies(it.template.app))
    .map(it => Int(it.template.priority))
    .max()
}

fn Change.has_lost_running_copies(self, app: Name) -> Bool {
  hosts = reachable_hosts(@after)
  had = copies_on(@before, hosts, app).count(it => it.is_running)
  others = hosts.flat_map(host => @stopped(host)).count(it => {
    it.template.app == app and it.stage is :stopping(:outdated | :displaced(_) | :avoiding)
  })

  copies_on(@after, hosts, app).count(it => it.is_running) + others
    < min(had, @after.apps.get(app)?.copies else 0)
}

// The highest priority among the followers that need the copies that are `kept` on this host. One
// that's on the move may be needed on either of its hosts. The surplus copy's host doesn't count.
fn Change.stake_in(self, kept: [Process], host: Str, surplus_host: Str) -> Int? {
  app = kept[0].template.app
  needed_on = reachable_hosts(@after).filter(
    other => other != surplus_host and kept.any(it => {
      there = copies_on(@before, [copy other], app)
      (other != host or kept.size == 1)
        and @processes_of(it).any(part => there.any(one => one.id == part.id))
    })
  )

  needed_on
    .flat_map(other => staying_on(@before, other))
    .filter(it => @depends(it.template.app, app))
    .map(it => @priority(it.template.app))
    .max()
}

// The cluster as it was just before the drain ended.
fn Change.in_drain(self) -> Cluster? {
  var cluster = copy @before
  cluster.hosts[try @ended].set_draining(true)
  cluster
}

// Whether it's a follower that's running on a draining host, and its replacement has no place.
fn has_nowhere_to_go(cluster: Cluster, process: Process) -> Bool {
  process.is_running
    and not process.template.companions.is_empty()
    and moving_copies(cluster, process.template.app)
      .any(it => it.leaving[0].id == process.id and it.replacement is none)
}

// Whether no part of this one's copy was running when the plan began, and no running follower would
// have been left without a companion if it had gone.
fn Change.was_idle(self, process: Process) -> Bool {
  app = process.template.app
  parts = @processes_of(process).map(it => copy it.id)
  reachable_hosts(@before).all(host => {
    there = staying_on(@before, host)
    own = there.filter(it => parts.has(it.id))
    has_other = @undisturbed(host).any(it => it.template.app == app and not parts.has(it.id))
    is_needed = there.any(it => it.is_running and @depends(it.template.app, app))
    own.is_empty() or (own.all(it => not it.is_running) and (has_other or not is_needed))
  })
}

// ---- Exceptions ----

// Whether this copy may go though a worse one is kept.
fn Change.may_go_out_of_turn(self, host: Str, surplus: Process) -> Bool {
  was = @as_it_was(host, surplus)
  @has_lost_other_copies(was.template.app)
    or @has_lost_reservation(was.template.app)
    or @was_outrun(was)
    or @was_idle_when_drain_ended(was)
}

// An application that has lost other copies too gets back whichever surplus ones still have room.
fn Change.has_lost_other_copies(self, app: Name) -> Bool {
  reachable_hosts(@after)
    .flat_map(host => @stopped(host))
    .any(it => it.template.app == app and it.stage is not :stopping(:not_needed | :outdated))
}

// The one that it lost may be a reservation that was kept for a follower, and then taken.
fn Change.has_lost_reservation(self, app: Name) -> Bool {
  reachable_hosts(@after).any(host => {
    were_there = staying_on(@before, host)
    were_there.any(it => it.template.app == app and @after.hosts[host].process(it.id) is none)
      and were_there.any(it => @depends(it.template.app, app))
      and @arrivals(host).any(it => @priority(it.template.app) > @priority(app))
  })
}

// When a move ends, a running copy is kept whoever has joined its replacement.
fn Change.was_outrun(self, was: Process) -> Bool {
  not was.is_running
    and copies_on(@before, open_hosts(@after), was.template.app)
      .any(it => it.is_running and is_same_copy(it, was))
}

// When a drain ends, a copy that's idle goes first, whatever is waiting to start beside it.
fn Change.was_idle_when_drain_ended(self, was: Process) -> Bool {
  @ended is not none and @was_idle(was)
}

// When a drain ends, a copy is kept in place of any other for a follower that had nowhere to go. If
// it's kept for one, its replacement goes in place of any other.
fn Change.is_kept_for_unmoved(self, kept: Process, surplus: Process) -> Bool {
  in_drain = @in_drain() else return false
  app = kept.template.app
  draining_hosts(in_drain).any(host => {
    there = staying_on(in_drain, host)
    there.any(
      it => it.template.app == app and (is_same_copy(it, kept) or is_same_copy(it, surplus))
    )
      and there.any(it => {
        (it.template.app == app or @depends(it.template.app, app))
          and (has_nowhere_to_go(in_drain, it) or @is_running_follower_of_two(it))
      })
  })
}

// Such a follower may lose its replacement with its other companion's, and so have nowhere to go.
fn Change.is_running_follower_of_two(self, process: Process) -> Bool {
  process.is_running and @after.apps.count((name, _) => @depends(process.template.app, name)) > 1
}
