// Searches the hosts for a new copy's place, and reserves it. src/choice.stet ranks the hosts.
part of planner

// Places an application's missing copies, or its replacements. Followers whose turn has passed get
// another as soon as there's news of a companion, or a lesser one could decide where that goes.
fn Cluster.place_with_followers(
  edit self,
  first: Demand,
  demands: Map<Text, Demand>,
  edit pass: Pass,
  edit ids: Ids,
) {
  claim frees_nothing(old @hosts, @hosts)

  // Each is an application, and whether it's the turn of its replacements.
  var due: List<(Text, Bool)> = [(first.template.app, first.is_replacement)]
  loop {
    invariant frees_nothing(old @hosts, @hosts)

    for app in all_followers(replace(edit pass.news, []), demands) {
      lead = @apps[app].priority - first.template.priority
      if (lead > 0 or (lead == 0 and first.is_replacement)) and @missing(app, pass) > 0 {
        due.push_unique((app, false))
      }

      if lead > 0 and pass.vacancies.free(app) > 0 { due.push_unique((app, true)) }
    }

    next = due.find_min_by(
      ((app, is_replacement)) => (-@apps[app].priority, is_replacement, turn(demands[app]))
    )
    (app, is_replacement) = due.swap_remove(next else return)
    @resume_needless_stops(app, edit pass, edit ids)
    if not is_replacement {
      @place_missing(demands[app], demands, edit pass, edit ids)
    } else if not @place_replacements(app, demands, edit pass, edit ids) {
      due.push((app, true))
    }
  }
}

fn Cluster.place_missing(
  edit self,
  demand: Demand,
  demands: Map<Text, Demand>,
  edit pass: Pass,
  edit ids: Ids,
) {
  claim frees_nothing(old @hosts, @hosts)

  app = demand.template.app
  missing = @missing(app, pass)
  if missing == 0 { return }
  var search = @search(demand, :displacing, demands, pass)
  for _ in 0..missing {
    invariant frees_nothing(old @hosts, @hosts)

    chosen = @choose(edit search, edit pass) else break
    id = @take_choice(demand, chosen, none, edit pass, edit ids)
    pass.reserved.get_or_insert(app, Map())[id] = chosen.host
    search.reconsider(chosen.host, @hosts[chosen.host])
  }

  if @missing(app, pass) < missing { pass.news.push(app) }
  pass.record_rejection(search)
}

// The hosts that could take a copy, in no worse a way than `worst`. Unless one has been ruled out
// for want of a companion, the others all reject it, whichever of the `tried` it brings.
data Search {
  demand: Demand,
  worst: Way,
  tried: List<Text>,
  choices: List<Choice> = [],
  has_ruled_out: Bool = false,
}

fn Cluster.search(
  self,
  demand: Demand,
  worst: Way,
  demands: Map<Text, Demand>,
  pass: Pass,
) -> Search {
  template = demand.template
  loose = @loose_companions(demand, demands, pass)

  // A host that has rejected the application will again, unless it has changed or there's another
  // companion to bring.
  var names = if pass.rejections.get(template.app) is some(last)
      and loose.all(name => last.tried.has(name)) {
    Set.of(pass.changed_hosts[last.at..]).keys()
  } else {
    @hosts.keys()
  }

  // A companion that has no place at all would have to come to any host.
  absent = loose.filter_map(name => {
    if (pass.placed.get(name) else 0) == 0 { copy demands[name].template } else { none }
  })

  if not loose.is_empty() {
    names.retain(name => not fit.is_plainly_full(@hosts[name], template, absent))
  }

  if names.is_empty() { return Search { demand, worst, tried: loose } }
  bringable = @bringable(loose, demand, demands, pass)
  tried = bringable.map(it => Text(it.template.app))
  var search = Search { demand: Demand { ..demand, bringable }, worst, tried }
  for name in names { search.consider(name, @hosts[name]) }
  search
}

fn Search.consider(edit self, name: Str, host: Host) {
  if @worst is :now and not host.offer.covers(host.load(_ => true).plus(@demand.template)) {
    return
  }

  var found = Choice.of(name, host, @demand) else return
  if @worst is :now and found.way is :after_stops {
    // Its companion may be a reservation that starts as soon as the plan ends.
    var started = copy host
    started.start_reserved()
    found = Choice.of(name, started, @demand) else return
  }

  if Int(found.way) <= Int(@worst) { @choices.push(found) }
}

// Call this when a host has changed.
fn Search.reconsider(edit self, name: Str, host: Host) {
  @choices.retain(it => it.host != name)
  @consider(name, host)
}

// Returns the best choice whose companions can be had. Those that it takes from other hosts are
// withdrawn, so the caller has to take it. There's none if that host has over `most_copies`
// already.
fn Cluster.choose(
  edit self,
  edit search: Search,
  edit pass: Pass,
  most_copies: Int? = none,
) -> Choice? {
  claim frees_nothing(old @hosts, @hosts)

  loop {
    chosen = copy search.choices[try choice.best(search.choices)]
    if most_copies is some(most) and chosen.rank.copies > most { return none }
    wanted = @to_withdraw(chosen, search.demand, pass)
    withdrawals = @withdrawals(wanted, search.demand.template.app, pass)
    if withdrawn_apps(withdrawals).size == wanted.size {
      for withdrawal in withdrawals {
        @withdraw(withdrawal, edit pass)
        search.reconsider(withdrawal.host, @hosts[withdrawal.host])
      }

      return chosen
    }

    search.choices.retain(it => @to_withdraw(it, search.demand, pass) != wanted)
    search.has_ruled_out = true
  }
}

// Reserves room on the chosen host, and returns the new copy's id. Only that host changes, so the
// other choices still stand. It has a `move` if it's a drain's replacement.
fn Cluster.take_choice(
  edit self,
  demand: Demand,
  chosen: Choice,
  move: MoveId?,
  edit pass: Pass,
  edit ids: Ids,
) -> ProcessId {
  claim frees_nothing(old @hosts, @hosts)

  for victim in chosen.victims {
    if @missing(victim.template.app, pass) == 0 { pass.news.push(victim.template.app) }
  }

  var brought = List<Process>()
  for template in chosen.brought {
    its_move: MoveId? = if @missing(template.app, pass) > 0 {
      none
    } else {
      pass.vacancies.for_companion(template.app, demand.template.app, move)
    }

    companion = Process { id: ids.next(), template, stage: :reserved, move: its_move }
    pass.count_in(chosen.host, template.app, its_move)
    pass.reserved.get_or_insert(template.app, Map())[companion.id] = chosen.host
    brought.push(companion)
  }

  edit host = @hosts[chosen.host]
  id = ids.next()

  // Whoever takes a reservation that this plan stopped something for displaces that too.
  var victims = chosen.victims.map(victim => copy victim.id)
  for victim in chosen.victims { victims += pass.victims_of(host, victim.id) }

  // allow(slow-guard): the host checks the choice of victims for itself, in one pass.
  host.reserve(id, demand.template, victims, brought)
  if move is not none { host.set_move(id, move) }
  if not victims.is_empty() { pass.displacers[id] = victims }
  if not brought.is_empty() { pass.brought[id] = brought.map(it => copy it.id) }
  pass.count_in(chosen.host, demand.template.app, move)
  for victim in chosen.victims { pass.forget(chosen.host, victim) }
  id
}
