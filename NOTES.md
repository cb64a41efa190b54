# Notes

## Open questions about the spec
- **Who may call?** The spec doesn't say, but whoever declares an application runs a command on
  the hosts. So every caller needs a token, as a host, a developer or an operator. It's one team, so
  any developer may change any application and choose any priority.
- **Is "must share a host" mutual?** It's taken as one-way: each copy of A needs a copy of B beside
  it, and B may run alone. Applications that name each other in a circle are refused.
- **Does "room" include an avoided neighbor?** It's taken to. Otherwise the least important
  application could keep the most important off every host, just by avoiding it.
- **May a lost host's copies be replaced before it confirms their stop?** They are, since a dead
  host never confirms. So a host that's only cut off runs extra copies until it's back.

## Rules that must always hold
1. A host is never assigned more memory or processor units than it offers.
2. My process is displaced only for one of strictly higher priority.
3. Nothing is displaced in vain: only if the more important copy then has all the room it needs.
4. A process's resources stay occupied until its own host confirms the stop.
5. A copy never starts beside one that it must avoid, or without one that it must share a host with.
6. If a host has room for my copy, it gets placed. If it waits, I'm told why for every host.
7. Trouble in the service itself, such as a restart or a full disk, never stops or moves a process.
