# Notes

## Open questions about the spec
- **What overloads a receiver?** The spec doesn't say. Here it's the combined power of every radio
  that it hears, all sending at once, which is the safer reading. So two signals that are each 2 dB
  under the limit are an overload.
- **What if the nearest setting would overload a receiver?** Both rules are kept: the request is
  refused and no relay moves. The rack doesn't quietly pick a setting that's further away.
- **Which attenuator moves when a path has several?** A shared one moves only when the loss is
  outside the range of the less shared ones. So a path can miss a loss that the rack could make, by
  up to half of its own widest gap. With a shared 1, 2, 4 and 8 all in and its own 16 and 32, asking
  for 39 gives 47. The alternative is the nearest setting of the whole path, which would change other
  paths on most requests and steps.
- **Should a script see what its walk's later steps do to other paths?** It only does if it has sent
  `WATCH`. The alternative is to list those paths in the reply to `WAIT`.
- **May checking a `WALK` make steps late?** Its rooms are checked in one go, while the steps of
  every walk wait, including its own first ones. README.md has the times. The alternative is to check
  them in the background, against a rack that may have changed by the time that the walk starts.

## Rules that must always hold
1. My receivers are never overloaded, not even between two relay clicks.
2. An attenuator uses the nearest setting that it can make, and a tie goes to more loss.
3. The loss that I'm told is the exact sum of the path's parts, with the relays as they really are.
4. When my request changes another path, I'm shown that path. For a walk's steps, I have to watch.
5. A request that's refused moves no relay.
6. My walk passes through each room on time, and nobody else's request changes its paths meanwhile.

## Other rules
- Each signal's power is rounded up to a billionth of its receiver's limit. So a signal may be
  exactly at the limit only if the receiver has no other path.
- Attenuators that are on exactly the same paths act as one, and are set together.
- A path's attenuators are set from the most shared to the least. Each moves as little as it can
  while leaving the loss in reach of the rest, and the last takes the nearest setting to what's left.
- A shared attenuator stops short of that move, or stays put, if every path that's asked for then
  ends as near. A tie that goes to more loss counts as nearer.
- A loss that's out of a path's range isn't an error. It gets the nearer end of the range.
- If a room's losses pull a shared attenuator both ways, it's aimed midway between them.
- Other paths aren't corrected when a shared attenuator moves. They're only reported.
- If the relays already make the chosen loss, none switches. Switching takes no time.
- Between rooms, each loss changes evenly in dB, rounded to 0.01 dB with a tie going to more loss.
- A walk is refused if it would overload a receiver in any of its rooms. If a later step would
  overload one all the same, the walk ends before that step.
- A late step is still taken, and doesn't delay the later ones. A walk outlives its connection.
- Steps that are due go before any request but `STOP`, `WAIT` and `WATCH`. So if the walks alone are
  more than the server can keep up with, replies get slow too.
- Two walks can't run at once if their paths share an attenuator. Any other request is `busy` only
  if it names or would change a walking radio's path.
- `WAIT` on a radio that has finished gives the ending of its last walk. It gives `ERR failed` if a
  step hit a bug, and a shutdown closes the connection with no reply.
- `PLACE` and `WALK` skip an access point that the radio has no path to, and need at least one.
- Nothing passes between a splitter's legs, and a port with no cable is terminated.
- A rack file is refused if a signal can reach a port by two routes, if a receiver is overloaded with
  every relay in, or if its rooms don't all name the same radios.
- A loss is 0 to 1,000 dB, a power is -200 to 200 dBm, and a leg of a walk is 0.1 to 86,400 s, in
  tenths. A name is 1 to 40 letters, digits, `-` or `_`, and a request is at most 4,096 bytes.
- Commands ignore case and names don't. Blank lines, and anything after `#`, are ignored.
- A connection may be silent for an hour, or forever if it watches or waits. A watcher that falls
  4 MiB behind is disconnected, and its unanswered requests aren't carried out.
- A client that reads nothing for a minute while output is waiting for it is disconnected.
- A refusal may reach a watcher ahead of the notices of changes that came just before it.
- A script that closes only its sending side still gets its replies. One that leaves during a `WAIT`
  is dropped within a few minutes, with any requests that it sent after the `WAIT`.
