# Notes

## Rules that must always hold
1. My receivers are never overloaded, not even between two relay clicks.
2. An attenuator uses the nearest setting that it can make, and a tie goes to more loss.
3. Every loss that I'm told is the exact sum of the path's parts, with the relays as they really are.
   Every strength is the sender's power at that moment, less that loss.
4. When my request changes another path, I'm shown that path. Every other path that my walk changed
   is shown in the reply to `WALK` or to `WAIT`, with its exact loss.
5. A request is carried out whole or not at all, however many parts it has. So one that's refused
   moves no relay.
6. My walk passes through each room on time, its radios take every step together, and nobody else's
   request changes their paths meanwhile.
7. An accepted `LOSS` for just one path, with one shared attenuator, ends within 1.00 dB of what I
   asked for, or else on the nearest loss that any setting of the rack could give it, with a tie going
   to more.
8. Another path changes only if one that I asked for gains by it, which means that it ends nearer
   than its own attenuators could have brought it, or as near with more loss.
9. In an accepted request or step, no path ends over 1.00 dB further from what I wanted than its part
   alone would have brought it.
10. `POWER` moves no relay, and changes no other radio's power.
11. If I keep reading, a later request never costs me the reply to one that was carried out.
12. `WAIT` says `OK` only if my walk took the step into each of its rooms, and its count of held steps
    is exact. My walk is the radio's latest when the `WAIT` is read.

## Other rules
These are the ones that neither SPEC.md nor README.md gives.

### Choosing a setting
These go wherever a setting is chosen: for a `LOSS` or a `PLACE`, a `WALK`'s check of its rooms, each
step, and a part that's weighed alone.
- A path's attenuators are set from the most shared to the least. Each moves as little as it can
  while leaving the loss in range of the rest.
- If the paths that are asked for pull a shared attenuator both ways, it's first aimed midway between
  them.
- A shared attenuator stops short of that move, or stays put, if every path that's asked for then
  ends as near. A tie that goes to more loss counts as nearer.
- The second looks go in the reverse of the order in which the attenuators are set. One is skipped if
  every asked-for path through its attenuator is by now within 1.00 dB, exactly 1.00 included.
- A second look has the other shared attenuators as chosen so far, and the paths' own on their nearest.
  Of the settings with the smallest worst miss, it takes the most loss summed over the asked-for paths
  through it, then the least move in dB from before this request or step, and then the most loss of its
  own.
- After the second looks, all shared attenuators stay put if every path that's asked for then ends as
  near.
- A choice for the paths in range alone starts again from the same relay positions, and the other paths
  take the nearest that their own attenuators can give. Refusals are judged on the choice that stands.
- `PLACE` and `WALK` skip an access point that the radio has no path to, and need at least one.
- Switching takes no time.

### Refusals
- The first refusal that applies is given: `usage` for any part; `unknown_radio`, `unknown_room` or
  `no_path` for the leftmost part that has one; `twice`; `busy`; `conflict`; and `overload`. But
  `too_costly` is given as soon as a request passes a limit, so it can come in place of a later one.
- `twice` and `conflict` name the first such path, in the order and spelling of `PATHS`. `overload` names
  the first such receiver in the rack file, and `busy` names the oldest walk that's in the way.
- If the chosen setting has a conflict or an overload, no other is tried.
- To look for a `conflict`, a part is weighed alone from the same relay positions, ignoring overloads and
  walks. A path whose loss is out of range can be in conflict too, if it ends short of its range's end.
- Each signal's power is rounded up to a billionth of its receiver's limit. So a signal may be
  exactly at the limit only if the receiver has no other path.
- Two walks can't run at once if their paths share an attenuator. A `LOSS` or a `PLACE` is `busy` only
  if it names or would change a walking radio's path. A radio that has finished, or that stands still,
  counts as walking until its whole walk ends.

### Walks
- A walk's rooms are checked in order of time, each from the setting that the check before chose. The
  earliest conflict or overload refuses it.
- Between rooms, a loss that's halfway between two hundredths goes to more loss.
- A radio reaches a room at the end of each leg, even one on which it lingers, but not while it stands
  still or after it has finished.
- The step after a held one is chosen from the relays as they are.
- Steps that are due go before any request but `STOP`, `WAIT` and `WATCH`. So if the walks alone are
  more than the server can keep up with, replies get slow too.
- A late step is still taken, and doesn't delay the later ones. A walk outlives its connection.
- `WAIT` lists a path that a step changed even if it's back at the loss that it had. The first placing
  isn't a step.
- However a walk ended, each of its radios keeps its count, list and ending for any later `WAIT`, until
  its own next accepted `WALK`.
- `WAIT` gives `ERR failed` if a step hit a bug, and a shutdown closes its connection with no reply.

### The rack file, and what a request may say
- Nothing passes between a splitter's legs, and a port with no cable is terminated.
- A rack file is refused if a signal can reach a port by two routes, if a receiver is overloaded with
  every relay in, or if its rooms don't all name the same radios. It may leave its rooms out.
- A loss is 0 to 1,000 dB, a power in the rack file is -200 to 200 dBm, and a leg of a walk is 0.1 to
  86,400 s, in tenths. A name is 1 to 40 letters, digits, `-` or `_`, and a request is at most 4,096
  bytes.
- Commands ignore case and names don't. Blank lines, and anything after `#`, are ignored.

### Connections
- A connection may be silent for an hour, or forever if it watches or waits, even in the middle of a
  line.
- A watcher that falls 4 MiB behind is `too_slow`, and its unanswered requests aren't carried out.
- A client that reads nothing for a minute while output is waiting for it is disconnected.
- A request that hits a bug changes nothing, and its connection is closed with no reply to it.
- Once the server has closed a connection, it ignores whatever the script still sends, for up to an
  hour of silence or four hours in all, and only then resets it.
- A refusal may reach a watcher ahead of the notices of changes that came just before it.
- A script that closes only its sending side still gets its replies. One that leaves during a `WAIT`
  is dropped within a few minutes, with any requests that it sent after the `WAIT`.
