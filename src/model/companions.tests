// The rule on which follower gets a companion that a plan places.
import ../app { Name }
import ./change { Change }
import ./room { could_all_join, could_bring_companions, group_on, ways_to_displace }
import ./terms {
  apps_of, copies_on, is_oldest_copy_of_companion, moving_copies, reachable_hosts, staying_on,
  unplaced_apps,
}

// A follower isn't left waiting because this plan put a companion where nothing needs it, if they
// could all have gone somewhere together.
pub fn expect_no_follower_shut_out(change: Change) {
  unplaced = unplaced_apps(change.after)
  for follower in unplaced {
    unneeded = change.idle_companions(follower, below: 0)
    idle = change.idle_companions(follower, below: change.priority(follower))
    for name, host in change.after.hosts {
      expect not could_bring_companions(change.after, host, follower, unplaced + unneeded)

      // NOTES.md has the cases in which a lesser follower keeps the companion.
      expect not could_bring_companions(change.after, host, follower, unplaced + idle)
        or change.fits_only_after_update(name, follower)
        or change.has_lesser_displaced_companion(follower)
        or change.has_lesser_brought_companion(follower)
    }
  }
}

// The follower's companions that have a new copy which only new followers below this priority need.
fn Change.idle_companions(self, follower: Name, below: Int) -> List<Name> {
  @after.apps.keys().map(name => Name(name)).filter(name => {
    @depends(follower, name) and reachable_hosts(@after).any(host => {
      @has_idle_new_copy(host, name, below) and not @was_needed_by_spared(host, name, follower)
    })
  })
}

// Whether the plan put a missing copy there, and stopped nothing for it. Nothing may need it there,
// apart from new followers below this priority.
fn Change.has_idle_new_copy(self, host: Str, app: Name, priority: Int) -> Bool {
  now = @after.hosts[host].processes
  followers = staying_on(@after, host).filter(it => @depends(it.template.app, app))
  now.any(it => it.template.app == app and @before.hosts[host].process(it.id) is none)
    and followers.all(it => {
      it.template.priority < priority and @before.hosts[host].process(it.id) is none
    })
    and not now.any(it => it.stage == :stopping(:displaced(by: app)))
    and not moving_copies(@after, app).any(it => is_oldest_copy_of_companion(@after, it.leaving[0]))
    and not @is_updating(app)
    and not copies_on(@before, @before.hosts.keys(), app).any(it => it.stage is :reserved)
}

fn Change.lesser_arrivals(self, host: Str, than: Name) -> List<Name> {
  apps_of(@arrivals(host)).filter(it => @priority(it) < @priority(than))
}

// ---- Exceptions ----

// Whether the follower wouldn't fit, if the lesser copies whose updates began there had kept their
// size. Only a companion can make that difference, since it could displace any other.
fn Change.fits_only_after_update(self, name: Str, follower: Name) -> Bool {
  host = @after.hosts[name]
  group = group_on(@after, host, follower) else panic("it could bring them")
  lesser = @updated(name).filter(it => it.template.priority < @priority(follower))
  not ways_to_displace(@after, host, follower).any(kept => {
    as_before = kept.map(process => {
      if @was_staying(name, process) { return copy process }
      copy (lesser.first_where(it => it.template.app == process.template.app) else process)
    })

    could_all_join(@after, as_before, host.offer, group)
  })
}

// One of the follower's companions could be had only once a lesser copy had displaced it.
fn Change.has_lesser_displaced_companion(self, follower: Name) -> Bool {
  reachable_hosts(@after).any(host => @stopped(host).any(it => {
    @depends(follower, it.template.app)
      and @lesser_arrivals(host, follower).any(by => it.stage == :stopping(:displaced(by)))
  }))
}

// One could be had only once a lesser copy, as a drain's replacement, had brought it.
fn Change.has_lesser_brought_companion(self, follower: Name) -> Bool {
  reachable_hosts(@after).any(host => @arrivals(host).any(it => {
    app = it.template.app
    @depends(follower, app)
      and @lesser_arrivals(host, follower).any(other => @depends(other, app))
      and moving_copies(@after, app).any(
        moving => moving.replacement == it
          and is_oldest_copy_of_companion(@after, moving.leaving[0])
      )
  }))
}

// Another of the follower's companions had its stop called off, and needed the new copy there, even
// if that one has since been stopped for its update.
fn Change.was_needed_by_spared(self, host: Str, app: Name, follower: Name) -> Bool {
  not apps_of(staying_on(@before, host)).has(app)
    and @updated(host)
      .any(it => @depends(follower, it.template.app) and @depends(it.template.app, app))
}
