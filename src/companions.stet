// A companion is placed before its followers, so it can land where they can't come. Until the plan
// ends it's only a reservation, and a follower can still take it along to another host.
part of planner

// Places an application's missing copies. Followers whose turn has passed then get another at once,
// or a lesser one could decide where their companion goes.
fn Cluster.place_with_followers(
  edit self,
  first: Demand,
  demands: Map<Text, Demand>,
  edit pass: Pass,
  edit ids: Ids,
) {
  claim frees_nothing(old @hosts, @hosts)

  var due: List<Text> = [first.template.app]
  while due.find_min_by(app => turn(demands[app])) is some(at) {
    app = due.swap_remove(at)
    demand = demands[app]
    if pass.lacks_companion(demand) { continue }
    missing_before = @missing(app, pass)
    @resume_needless_stops(app, edit pass)
    @place_missing(demand, edit pass, edit ids)
    @bring_companions(demand, edit pass, edit ids)
    if @missing(app, pass) == missing_before { continue }
    for follower in demand.followers {
      if follower.priority > first.template.priority { due.push_unique(follower.app) }
    }
  }
}

// Places a follower's missing copies on hosts that could take them along with their companions.
fn Cluster.bring_companions(edit self, demand: Demand, edit pass: Pass, edit ids: Ids) {
  claim frees_nothing(old @hosts, @hosts)

  if not demand.template.companions.any(name => pass.reserved.has(name)) { return }
  while @missing(demand.template.app, pass) > 0 and @best_move(demand, pass) is some(move) {
    invariant frees_nothing(old @hosts, @hosts)

    for withdrawal in move.withdrawals { @withdraw(withdrawal, edit pass) }

    for member in group(demand, move.withdrawals) {
      // The follower itself may be a victim that can now stay.
      if @missing(member.template.app, pass) == 0 { continue }
      var choices: List<Choice> = [
        Choice.of(move.host, @hosts[move.host], member) else panic("it was tried"),
      ]
      @place_new(member, edit choices, 0, edit pass, edit ids)
    }

    @place_missing(demand, edit pass, edit ids)
  }
}

// Gives up a reservation, and calls off the stops that were ordered for it.
data Withdrawal { host: Text, reserved: Process, victims: List<Process> }

// The withdrawals are of the companions that the host lacks, each before its own companions.
data Move { host: Text, withdrawals: List<Withdrawal>, rank: Rank }

// The follower and the companions that move with it, in the order that they're placed.
fn group(follower: Demand, withdrawals: [Withdrawal]) -> List<Demand> {
  withdrawals.reversed().map(it => Demand { template: it.reserved.template, followers: [] })
    + [follower]
}

fn Cluster.best_move(self, demand: Demand, pass: Pass) -> Move? {
  var moves = List<Move>(), known = Map<List<Text>, List<Withdrawal>?>()
  alone = Template { ..demand.template.value, companions: [] }
  for name, host in @hosts {
    // A trial is slow, and needless on a host that has no room for the follower itself.
    if fit.is_plainly_full(host, alone) or fit.assess(host, alone) is :rejected(_) { continue }
    var absent = Set<Text>()
    @add_absent(host, demand.template.app, edit absent)
    if absent.is_empty() { continue }
    apps = absent.keys().reversed()
    if not known.has(apps) { known[apps] = @withdrawals(apps, pass) }
    withdrawals = known[apps] else continue
    rank = choice.rank_together(name, host, group(demand, withdrawals)) else continue
    moves.push(Move { host: name, withdrawals, rank })
  }

  moves.min_by(move => (move.rank, move.host[..]))
}

// Adds the companions that a copy would lack on this host, each after its own.
fn Cluster.add_absent(self, host: Host, app: Str, edit absent: Set<Text>) {
  for name in @apps[app].share_host_with {
    if absent.has(name) or host.processes.any(it => it.template.app == name and it.is_staying()) {
      continue
    }

    // allow(may-not-terminate): a circle of companions is refused when it's declared.
    @add_absent(host, name, edit absent)
    absent.add(name)
  }
}

// Finds one of this plan's reservations for each application in turn, that can be given up without
// harm. Nothing may need it, and its victims have to be able to stay.
fn Cluster.withdrawals(self, apps: [Text], pass: Pass) -> List<Withdrawal>? {
  var found = List<Withdrawal>(), changed = Map<Text, Host>()
  for app in apps {
    size_before = found.size
    for id, name in try pass.reserved.get(app) {
      host = changed.get(name) else @hosts[name]
      reserved = host.process(id) else continue
      if neighbors.is_needed(host, reserved) { continue }
      victims = pass.victims_of(host, id).map(it => copy host.processes[host.position_of(it)])
      resumed = victims + found.flat_map(it => copy it.victims)
      are_wanted = victims.all(victim => {
        resumed.count(it => it.template.app == victim.template.app)
          <= @missing(victim.template.app, pass)
      })

      withdrawal = Withdrawal { host: name, reserved, victims }
      var after = copy host
      if not are_wanted or not withdrawal.apply(edit after) { continue }
      changed[name] = after
      found.push(withdrawal)
      break
    }

    if found.size == size_before { return none }
  }

  found
}

// Returns false, with the work half done, if a victim's room has been given away since.
fn Withdrawal.apply(self, edit host: Host) -> Bool {
  claim still_holds(old host, host)

  host.stop(@reserved.id, :not_needed)
  for victim in @victims {
    if fit.assess(host, victim.template) is not (:now | :after_stops) { return false }
    host.resume(victim.id)
  }

  true
}

fn Cluster.withdraw(edit self, withdrawal: Withdrawal, edit pass: Pass) {
  claim frees_nothing(old @hosts, @hosts)

  if not withdrawal.apply(edit @hosts[withdrawal.host]) { panic("it was tried") }
  pass.forget(withdrawal.host, withdrawal.reserved)
  for victim in withdrawal.victims {
    pass.resumable[victim.template.app].retain(place => place.id != victim.id)
    pass.count_in(withdrawal.host, victim.template.app)
  }
}
