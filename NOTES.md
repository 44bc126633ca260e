# Notes

## Rules that must always hold
1. My receivers are never overloaded, not even between two relay clicks.
2. An attenuator uses the nearest setting that it can make, and a tie goes to more loss.
3. Every loss that I'm told is the exact sum of the path's parts, with the relays as they really are.
   Every strength is the sender's power at that moment, less that loss.
4. When my request changes another path, I'm shown that path. Every other path that my walk changed
   is shown in the reply to `WALK` or to `WAIT`, with its exact loss.
5. A request is carried out whole or not at all, however many parts it has. So one that's refused
   moves no relay.
6. My walk passes through each room on time, its radios take every step together, and nobody else's
   request changes their paths meanwhile.
7. An accepted `LOSS` for just one path, with one shared attenuator, ends within 1.00 dB of what I
   asked for, or else on the nearest loss that any setting of the rack could give it, with a tie going
   to more.
8. Another path changes only if one that I asked for gains by it, which means that it ends nearer
   than its own attenuators could have brought it, or as near with more loss.
9. In an accepted request or step, no path ends over 1.00 dB further from what I wanted than its part
   alone would have brought it.
10. `POWER` moves no relay, and changes no other radio's power.
11. If I keep reading, a later request never costs me the reply to one that was carried out.
12. `WAIT` says `OK` only if my walk took the step into each of its rooms, and its count of held steps
    is exact. My walk is the radio's latest when the `WAIT` is read.

## Other rules
- An overload is the combined power of every radio that a receiver hears, all sending at once. So two
  signals that are each 2 dB under the limit are an overload.
- A chosen setting that would overload a receiver is refused, and no other is tried.
- A `POWER` is refused if it would overload a receiver with the relays as they are, and the refusal
  names the first such receiver in the rack file. That comes after `usage` and `unknown_radio`. A
  `POWER` is never `busy`, and turning a radio down is never refused. One that's only unsafe later in a
  walk is accepted.
- Each signal's power is rounded up to a billionth of its receiver's limit. So a signal may be
  exactly at the limit only if the receiver has no other path.
- Attenuators that are on exactly the same paths act as one, and are set together.
- A path's attenuators are set from the most shared to the least. Each moves as little as it can
  while leaving the loss in reach of the rest, and the last takes the nearest setting to what's left.
- All the paths of a request or a step are chosen together, whichever parts ask for them. If they pull
  a shared attenuator both ways, it's first aimed midway between them.
- A shared attenuator stops short of that move, or stays put, if every path that's asked for then
  ends as near. A tie that goes to more loss counts as nearer.
- That first choice stands if every path that's asked for ends within 1.00 dB, exactly 1.00 included.
  Otherwise each shared attenuator on those paths gets one second look, in the reverse of the order in
  which they're set, unless every asked-for path through it is by now within 1.00 dB. That goes for
  `LOSS`, `PLACE`, a `WALK`'s check of its rooms, and each step.
- A second look weighs each setting, with the other shared attenuators as chosen so far and the paths'
  own on their nearest. It takes the smallest worst miss among the asked-for paths through it, then
  the most loss summed over them, then the least move in dB from before this request or step, and then
  the most loss of its own.
- There's no third look, even if a later move has made an earlier one needless.
- Last, all shared attenuators stay put if every path that's asked for then ends as near.
- If some wanted loss is out of range, and that choice leaves a path that's in range over 1.00 dB off,
  it's all chosen again from the same relay positions, as if only the paths in range were asked for. The
  others then take the nearest that their own attenuators can give. That second choice stands only if
  its worst miss among the paths in range is smaller, and refusals are judged on the one that stands.
  This goes wherever a setting is chosen, also for a part that's weighed alone.
- A path is in `conflict` if it would miss by over 1.00 dB more than if its part were asked alone, from
  the same relay positions and ignoring overloads and walks. No other setting is tried.
- The first refusal that applies is given: `usage` for any part; `unknown_radio`, `unknown_room` or
  `no_path` for the leftmost part that has one; `twice`; `busy`; `conflict`; and `overload`. `twice`
  and `conflict` name the first such path, in the order and spelling of `PATHS`.
- A path's range runs from every relay out to every relay in, ends included. A loss that's out of it
  isn't an error, but a path that ends short of its range's end can still be in `conflict`.
- Other paths aren't corrected when a shared attenuator moves. They're only reported.
- If the relays already make the chosen loss, none switches. Switching takes no time.
- Between rooms, each loss changes evenly in dB, rounded to 0.01 dB with a tie going to more loss.
- A joined walk lasts as long as its longest route. A radio that has finished, or that stands still,
  counts as walking until then, and every step asks for its last room's losses.
- A walk is checked at time 0, and then once at each time that any of its radios reaches a room, each
  time from the setting that the check before chose. The earliest conflict or overload refuses it, a
  conflict first.
- A step that has a conflict or an overload all the same is held, and the next is chosen from the relays
  as they are. But if a radio reaches a room at that step, the walk ends before it, and it isn't counted
  as held. A radio reaches a room at the end of each leg, even one on which it lingers, but not while it
  stands still or after it has finished.
- A `WALK`'s rooms are checked in one go, while the steps of every walk wait, even its own first ones.
- A late step is still taken, and doesn't delay the later ones. A walk outlives its connection.
- Steps that are due go before any request but `STOP`, `WAIT` and `WATCH`. So if the walks alone are
  more than the server can keep up with, replies get slow too.
- Two walks can't run at once if their paths share an attenuator. Any other request is `busy` only
  if it names or would change a walking radio's path. `busy` names the first radio of the oldest walk
  that's in the way.
- `WAIT` on a radio that has finished gives the ending of its last walk. It gives `ERR failed` if a
  step hit a bug, and a shutdown closes the connection with no reply.
- However a walk ended, each `WAIT` gives its count of held steps, if there were any. It then lists the
  paths that the walk didn't ask for and that any of its steps changed, once each and in the order of
  `PATHS`. Each has its loss when the reply is made, and its loss just before the first step that
  changed it, even if they're equal. The first placing isn't a step. All of a walk's radios get the same
  count, list and ending, and each keeps them until its own next accepted `WALK`.
- `PLACE` and `WALK` skip an access point that the radio has no path to, and need at least one.
- Nothing passes between a splitter's legs, and a port with no cable is terminated.
- A rack file is refused if a signal can reach a port by two routes, if a receiver is overloaded with
  every relay in, or if its rooms don't all name the same radios.
- A loss is 0 to 1,000 dB, a power is -200 to 200 dBm, and a leg of a walk is 0.1 to 86,400 s, in
  tenths. A name is 1 to 40 letters, digits, `-` or `_`, and a request is at most 4,096 bytes.
- Commands ignore case and names don't. Blank lines, and anything after `#`, are ignored.
- A connection may be silent for an hour, or forever if it watches or waits, even in the middle of a
  line. A watcher that falls 4 MiB behind is disconnected, and its unanswered requests aren't carried
  out.
- A client that reads nothing for a minute while output is waiting for it is disconnected.
- `too_costly` is given as soon as a request passes a limit, so it can come in place of a later refusal.
- A request that hits a bug changes nothing, and its connection is closed with no reply to it.
- Once the server has closed a connection, it ignores whatever the script still sends, for up to an
  hour of silence or four hours in all, and only then resets it.
- A refusal may reach a watcher ahead of the notices of changes that came just before it.
- A script that closes only its sending side still gets its replies. One that leaves during a `WAIT`
  is dropped within a few minutes, with any requests that it sent after the `WAIT`.
