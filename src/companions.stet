// A copy brings along the companions that a host lacks. Each has to have a copy with no place, or
// one that this plan has placed. That's only a reservation until the plan ends, so it can still
// be withdrawn.
part of planner

// How many copies of a companion have no place, and could be brought by this follower. One that's
// needed on a draining host has its replacement brought only by another replacement.
fn Cluster.spare(self, companion: Str, follower: Demand, pass: Pass) -> Int {
  replacements =
    pass.vacancies.of(companion).count(it => follower.is_replacement or not it.must_be_brought)
  @missing(companion, pass) + replacements
}

// These applications' followers, their followers and so on.
fn all_followers(take apps: List<Text>, demands: Map<Text, Demand>) -> Set<Text> {
  var found = Set<Text>()
  while apps.pop() is some(app) {
    for follower in (demands.get(app) else continue).followers {
      if found.add(follower.app) { apps.push(follower.app) }
    }
  }

  found
}

// The companions of which a copy has no place or a new one, each after its own. There are none if
// the group could never be on one host.
fn Cluster.loose_companions(
  self,
  demand: Demand,
  demands: Map<Text, Demand>,
  pass: Pass,
) -> List<Text> {
  follower = demand.template
  if follower.companions.is_empty() { return [] }
  var needed = Set<Text>()
  if not add_companions(follower, demands, edit needed) { return [] }
  loose = needed.keys().filter(name => @spare(name, demand, pass) > 0 or pass.reserved.has(name))
  needed.add(follower.app)
  has_clash = needed.any(name => @apps[name].avoid.any(it => it != name and needed.has(it)))
  if has_clash { [] } else { loose }
}

// Those of a follower's loose companions that it could bring as things stand.
fn Cluster.bringable(
  self,
  names: [Text],
  follower: Demand,
  demands: Map<Text, Demand>,
  pass: Pass,
) -> List<Bringable> {
  placed = names.filter(name => @spare(name, follower, pass) == 0).reversed()
  withdrawable = Set.of(withdrawn_apps(@withdrawals(placed, follower.template.app, pass)))
  var bringable = List<Bringable>(), returning = Set<Text>()
  for name in names {
    Demand { template, followers, .. } = demands[name]
    spare = @spare(name, follower, pass)
    if spare > 0 and @may_stay_after_all(template, returning, pass) {
      returning.add(name)
    } else if spare > 0 or withdrawable.has(name) {
      waiting = followers.sum(it => @missing(it.app, pass) + pass.vacancies.of(it.app).size)
      sharers = if waiting > max(spare, 1) { copy followers } else { [] }
      bringable.push(Bringable { template, is_scarce: spare == 0 or waiting > spare, sharers })
    }
  }

  bringable
}

// Adds all that a copy needs on its host, each after its own companions. Returns false, with the
// work half done, if one has no copies or no host could run so many.
fn add_companions(template: Template, demands: Map<Text, Demand>, edit needed: Set<Text>) -> Bool {
  for name in template.companions {
    if needed.has(name) { continue }
    companion = demands.get(name) else return false

    // allow(may-not-terminate): a circle of companions is refused when it's declared.
    if not add_companions(companion.template, demands, edit needed) { return false }
    needed.add(name)
    if needed.size >= max_processes { return false }
  }

  true
}

// Whether a stop of this companion is to be called off in its turn, or may be once those that are
// `returning` are back. Bringing a new copy instead would restart one that's running.
fn Cluster.may_stay_after_all(self, template: Template, returning: Set<Text>, pass: Pass) -> Bool {
  places = pass.resumable.get(template.app) else return false
  follows_one = template.companions.any(name => returning.has(name))
  places.any(place => {
    host = @hosts[place.host]
    process = @process_at(place)
    @is_missed(host, process, pass)
      and (follows_one or pass.in_the_way(host, process, @apps[template.app]) is not none)
  })
}

// The companions that a choice brings, and that have no copy to spare, each before its own.
fn Cluster.to_withdraw(self, chosen: Choice, follower: Demand, pass: Pass) -> List<Text> {
  chosen.brought
    .filter_map(it => if @spare(it.app, follower, pass) == 0 { Text(it.app) } else { none })
    .reversed()
}

// Gives up a reservation and those that came with it, and calls off the stops that were ordered for
// them.
data Withdrawal { host: Text, reserved: List<Process>, victims: List<Process> }

fn withdrawn_apps(withdrawals: [Withdrawal]) -> List<Text> {
  withdrawals.flat_map(it => it.reserved.map(process => Text(process.template.app)))
}

// Finds one of this plan's reservations for each application in turn, if it has one that can be
// given up without harm. Nothing may need it, and its victims have to be able to stay.
fn Cluster.withdrawals(self, apps: [Text], follower: Str, pass: Pass) -> List<Withdrawal> {
  var found = List<Withdrawal>(), changed = Map<Text, Host>(), left = Set.of(apps)
  for app in apps {
    if not left.has(app) { continue }
    reservations = pass.reserved.get(app) else continue
    for tries in 0..reservations.size {
      // A spread application gives up its latest first, since that's where it has the most.
      at = if @apps[app].spread { reservations.size - 1 - tries } else { tries }
      (id, name) = (reservations.key_at(at), reservations.value_at(at))
      host = changed.get(name) else @hosts[name]
      reserved = host.process(id) else continue

      // Reservations are withdrawn one at a time, and any copy that's left will do.
      if neighbors.is_only_copy_of_companion(host, reserved) { continue }
      victims = pass.victims_of(host, id).map(it => copy host.processes[host.position_of(it)])
      resumed = (victims + found.flat_map(it => copy it.victims)).filter(
        it => not pass.vacancies.is_open_to(it)
      )
      are_wanted = victims.all(victim => {
        resumed.count(it => it.template.app == victim.template.app)
          <= @missing(victim.template.app, pass)
      })

      if not are_wanted or victims.any(it => @is_tied_to(it.template, follower)) { continue }
      var after = copy host
      after.stop(id, :not_needed)
      var withdrawal = Withdrawal { host: name, reserved: [reserved], victims }
      for other in reverse (pass.brought.get(id) else []) {
        companion = copy (after.process(other) else continue)
        if not left.has(companion.template.app) { continue }
        if neighbors.is_only_copy_of_companion(after, companion) { continue }
        after.stop(other, :not_needed)
        withdrawal.reserved.push(companion)
      }

      if not resume_all(edit after, victims) { continue }
      for process in withdrawal.reserved { _ = left.swap_remove(process.template.app) }
      changed[name] = after
      found.push(withdrawal)
      break
    }
  }

  found
}

// Whether sparing this victim could change what the follower needs, or what needs the follower.
fn Cluster.is_tied_to(self, victim: Template, follower: Str) -> Bool {
  victim.app == follower
    or victim.companions.any(name => name == follower)
    or all_companions(@apps, follower).has(victim.app)
}

// Returns false, with the work half done, if a victim's room has been given away since.
fn resume_all(edit host: Host, victims: [Process]) -> Bool {
  claim still_holds(old host, host)

  for victim in victims {
    if fit.assess(host, victim.template) is not (:now | :after_stops) { return false }
    host.resume(victim.id)
  }

  true
}

fn Cluster.withdraw(edit self, withdrawal: Withdrawal, edit pass: Pass) {
  claim frees_nothing(old @hosts, @hosts)

  edit host = @hosts[withdrawal.host]
  for reserved in withdrawal.reserved {
    host.stop(reserved.id, :not_needed)
    pass.forget(withdrawal.host, reserved)
  }

  if not resume_all(edit host, withdrawal.victims) { panic("it was tried") }
  for victim in withdrawal.victims {
    pass.resumable[victim.template.app].retain(place => place.id != victim.id)
    @rejoin(Place { host: withdrawal.host, id: victim.id }, victim, none, edit pass)
  }
}
