# Wireless roaming test rack

A router maker tests roaming by cabling radios together through attenuators, which are parts that
weaken a signal by switchable amounts. Changing those amounts makes a shielded device seem to walk
through a house. This program is a TCP server that plays such a rack, with its splitters, cable losses
and unequal relay steps.

A script asks for a loss between two radios, or for a timed walk between rooms. The rack chooses the
relay settings, shows the other paths that they change, and reports the strength that each receiver
would see.

## A first roaming test
Build the server, and start it on the sample house. That has two access points, `router` and `mesh`,
and two devices, `phone` and `laptop`.

    stet build
    tmp/main --listen 127.0.0.1:5025 --rack racks/house.json

Connect with any TCP client, such as `nc 127.0.0.1 5025`. This test puts the phone in the garden, walks
it to the hall in 3 seconds, and waits for it to arrive. Type each line that's marked with `>`, without
that mark.

```session
> PLACE phone garden
SWITCH a1 2 out
SWITCH a1 3 out
SWITCH a1 4 out
SWITCH a3 1 out
SWITCH a3 6 out
PATH router phone 97.20 was 104.20 wanted 97.00
SIGNAL router -82.20 from phone
SIGNAL phone -77.20 from router
PATH mesh phone 88.10 was 104.45 wanted 88.00
SIGNAL mesh -73.10 from phone
SIGNAL phone -71.10 from mesh
OK
> WALK phone garden 3 hall
PATH router phone 97.20 was 97.20 wanted 97.00
SIGNAL router -82.20 from phone
SIGNAL phone -77.20 from router
PATH mesh phone 88.10 was 88.10 wanted 88.00
SIGNAL mesh -73.10 from phone
SIGNAL phone -71.10 from mesh
OK
> WAIT phone
OK
```

Each `SWITCH` is a relay that moved. A `PATH` gives the loss between two radios in dB, and a `SIGNAL`
gives the strength at one end in dBm. The garden is 97 dB from the router, and 97.20 is the nearest that
the relays can make. `WALK` replies as the walk begins, and `WAIT` replies when it ends. `PATHS` would
then show the phone in the hall, 62.10 dB from the router and 62.95 dB from the mesh.

All connections share one rack. There's no sign-in, so listen only where you trust every caller.
Nothing is saved, and the rack starts with every relay in and with the powers in its file.

## How the rack chooses a setting
A *path* is the route that the cables make between two radios. Each relay of an attenuator adds its step
to the path's loss while it's switched in. So a path's *range* runs from every relay out to every relay
in, ends included.

An attenuator is a path's *own* if it's on no other path. One that's on several paths is *shared*, and
moving it changes them all. Attenuators that are on exactly the same paths count as one. In the sample
house, `trunk` is shared by the router's paths to the phone and to the laptop.

A path's own attenuators take the nearest setting that they can make, with a tie going to more loss. A
shared attenuator stays put while they can cover the loss. If it has to move, the other paths through it
are reported as `shared`, and aren't corrected. Here the session above goes on, and asks for less loss
than the laptop's own attenuator can give. So the trunk moves, and the phone's path loses 10 dB less.

```session
> LOSS router laptop 40.2
SWITCH trunk 1 out
SWITCH a2 2 out
SWITCH a2 5 out
SWITCH a2 6 out
SWITCH a2 7 out
PATH router phone 52.10 was 62.10 shared
SIGNAL router -37.10 from phone
SIGNAL phone -32.10 from router
PATH router laptop 40.10 was 102.10 wanted 40.20
SIGNAL router -22.10 from laptop
SIGNAL laptop -20.10 from router
OK
> LOSS router phone 30
ERR overload router
```

The last request is refused as an *overload*, because the signals that the router hears would add up to
more than its limit. That counts every radio as sending at once, so two signals that are each 2 dB under
the limit are an overload.

The steps of a path's own attenuators can leave wide gaps. If the first choice would miss a loss by more
than 1.00 dB, each shared attenuator on that path gets a *second look*. That weighs all of its settings,
and takes the one with the smallest worst miss among the paths that were asked for. So a `LOSS` on a path
with one shared attenuator ends within 1.00 dB, or else on the nearest loss that the rack can make. **A
path through several shared attenuators may still miss a loss that needs them to move together.** Each
gets just one second look, so it may also miss a loss that needs one of them to go back after another
has moved. [NOTES.md](NOTES.md) has the finer rules.

You may ask for a loss that's out of range, such as 1000 dB to mean out of reach. If going after it would
leave a path that's in range over 1.00 dB off, the shared attenuators are chosen for the paths in range
alone, provided that their worst miss is then smaller. **So an out-of-range loss may end short of its
range's end.** And **a room that the rack can't make gets a compromise,** with `OK`, as when its losses
are each in range but pull a shared attenuator both ways. Compare each path's loss with its `wanted`.

## Requests
A request is one line, and a last line with no line end is dropped. Its reply is any number of lines,
and then `OK` or `ERR reason`. Losses are in dB and strengths in dBm, to two places.

| Request | What it does |
|-|-|
| `LOSS radio radio dB` | Sets the loss between two radios, as nearly as the steps allow. |
| `PLACE radio room` | Sets the radio's loss to each access point to that of the room. |
| `WALK radio room seconds room [seconds room]...` | Places the radio in the first room and replies. The walk then goes on by itself, with a step every 0.1 s. Name a room twice to linger in it. |
| `WAIT radio` | Replies when the radio's walk ends: `OK` if it arrived, or else `ERR stopped`, `ERR conflict a b` or `ERR overload receiver`. It begins with `HELD count` if any step was held, and then lists the other paths that the walk's steps changed. |
| `STOP radio` | Ends the radio's walk where it has got to. |
| `POWER radio dBm` | Sets the power at which the radio sends, from -200 to 200. It moves no relay. |
| `WATCH` | From now on, sends this connection the notices below. |
| `PATHS` | Lists each path as `PATH a b loss`, with a `SIGNAL receiver dBm from sender` for each end. |
| `PARTS radio radio` | Gives the same for one path, after a `PART kind name loss` for each of its parts. |
| `RELAYS` | Lists each relay as `RELAY attenuator number in/out step`. |
| `RADIOS`, `ROOMS` | List the radios, with the powers that they have now, and the rooms in the rack file. |

`LOSS`, `PLACE` and `WALK` reply with each `SWITCH` in the order that it was made, and then each path
that was asked for (`wanted`) or that changed with it (`shared`). `WAIT` gives each other path that a
step changed as `PATH a b NOW was THEN shared`, with its `SIGNAL` lines. NOW is its loss when the reply
is made, and THEN is its loss just before the first step that changed it.

**`WAIT` is about the radio's latest walk when the `WAIT` is read.** So if another script has stopped
your walk and started its own by then, you get that walk's ending, which may be `OK`.

`POWER` replies with the radio's `RADIO` line, and then a `SIGNAL` line for each radio that has a path
to it. **It's refused if it would overload a receiver with the relays as they are,** so add loss before
you turn a radio far up. It may be sent during a walk, which goes on with the same losses, even if the
new power makes a later step an overload.

A step is *held* if it has an overload, or a conflict between radios that walk together, as the next
section explains. It moves no relay, and the walk goes on, on time. **But if any of the walk's radios
reaches a room at that step, the walk ends there,** and that step isn't counted as held.

A notice begins with `* `, and is `CHANGE` (another connection's request) or `STEP radio seconds`,
followed by the lines of that change, or `END radio arrived`, which has the reason in place of
`arrived` if the walk was cut short. In place of a held step's notice there's the one line
`HELD radios seconds reason`.

A request can be refused with `overload receiver`, `busy radio` (that radio's walk is in the way),
`twice a b`, `conflict a b`, `unknown_radio`, `unknown_room`, `no_path`, `not_walking` or `usage`. The
connection is closed after `unknown_command`, `too_long`, `too_costly`, `too_slow` and `full`. The
replies to the requests before that one still arrive, and those after it aren't carried out.

## Several radios in one request
`LOSS`, `PLACE` and `WALK` take any number of parts, joined by `&` as a word of its own.

    LOSS router laptop 40.2 & router phone 48
    PLACE phone hall & laptop lounge
    WALK phone lounge 2 bedroom & laptop bedroom 1 hall
    WALK phone hall 1 garden & laptop lounge

All the parts' paths are chosen together, switched as one change, and reported in the order of
`PATHS`. The whole request is refused with `twice a b` if two parts ask for one path, and with
`conflict a b` if a path would miss by over 1.00 dB more than if its part were asked alone.

A joined `WALK` is one walk, and lasts as long as its longest route. A part with no time stands still,
but at least one part needs a time. A radio that stands still or has finished is kept in its room at
every step. The walk is checked at time 0 and whenever any radio reaches a room. A step that's held is
held for all of its radios, and `STOP` and `WAIT` take any of them. Notices name them all, as in
`* STEP phone,laptop 0.1`, and `busy` names the first.

## The rack file
[racks/house.json](racks/house.json) has two access points, two devices and five rooms. This is a
smaller one:

```json
{
  "radios": [
    {"name": "router", "transmit_dbm": 20, "max_input_dbm": -20},
    {"name": "phone", "transmit_dbm": 15, "max_input_dbm": -25}
  ],
  "splitters": [{"name": "split", "leg_loss_db": [3.2, 3.3]}],
  "attenuators": [{"name": "a1", "insertion_loss_db": 1.5, "steps_db": [2.1, 3.9, 8, 16.2, 31.5]}],
  "cables": [
    {"from": "router", "to": "split.common", "loss_db": 0.45},
    {"from": "split.1", "to": "a1.a", "loss_db": 0.25},
    {"from": "a1.b", "to": "phone", "loss_db": 0.85}
  ],
  "rooms": [{"name": "lounge", "loss_db": {"router": 48}}]
}
```

A cable joins two ports. A radio's port is its name, an attenuator has `.a` and `.b`, and a splitter
has `.common` and a numbered leg for each loss. An attenuator has a relay for each step. A room gives
the loss from there to each access point. The server finds the paths by following the cables, and
exits with 2 if the file is wrong.

## What's proved
`stet prove` shows that these rules hold for every rack and every input. They're proved for the code
that carries a request out, and the next section lists what that leaves to the tests. They also leave
out a client that's `too_slow`, a request that's `too_costly`, and a request or step that fails one of
the server's run-time checks on sums and indexes. None of those changes a relay or a power.

**The rack.** If a rack file is accepted, the server has just its radios, rooms and relays. Its paths
are just the routes that the cables make between radios, with every part on the way.

**Overloads.** No receiver is overloaded, at rest or after any single switch in a request or a walk's
step, whatever powers have been set. Each signal counts for at least its real power, so rounding never
hides an overload.

**The nearest setting.** The first two points are about a `LOSS` without `&`.
- A `LOSS` on a path that shares no attenuator ends on the nearest loss that any setting of the rack
  could give it, with a tie going to more, and changes no other path. It's refused only if that loss
  is an overload or the path is a walk's.
- An accepted `LOSS` on a path with one shared attenuator ends within 1.00 dB, or else on the nearest
  loss that any setting of the rack could give it, with a tie going to more. This rests on no path
  going through a relay twice, which is checked as the server starts.
- On any path that a `LOSS`, a `PLACE` or a walk asks for, its own attenuators end on the nearest
  setting to what the rest of the path leaves.
- Only relays on those paths move, and none does unless one of those paths gets a different loss.
  No relay switches there and back on the way.
- Another path changes only if one of those paths ends nearer than its own attenuators could have
  brought it, or as near with more loss. That's said of the whole change, and not of each attenuator.
- In the setting that's chosen, each path that's in range is within 1.00 dB, or else no further off than
  the worst of them would be if only they were asked for. So an out-of-range loss doesn't spoil them.

**Joined requests.** All of a request's parts are set in one change, or no relay moves. In an accepted
request or step, no path ends over 1.00 dB further off than if its part had been asked alone. If a part
is one path with one shared attenuator, it ends within 2.00 dB, or else within 1.00 dB of the nearest
that any setting of the rack could give it.

**Refusals.** A request that's refused, or a step that's refused or held, moves no relay and starts
nothing. If a request's radios, rooms and paths all exist:
- A `LOSS` or a `PLACE` is accepted exactly when no path is asked for twice, and the setting that's
  chosen for it is safe, has no conflict and disturbs no walk. It may be refused though another setting
  would do.
- A `WALK` is refused only if a path is asked for twice, if another walk has one of its radios, paths
  or attenuators, or if some setting of the shared attenuators has a conflict or an overload as a radio
  reaches a room.
- A step is refused or held only if some setting of them has a conflict or an overload at that step.

**Powers.** Each radio starts with the power in the rack file, and only `POWER` changes it. An accepted
`POWER` gives that radio the power that was asked for. It moves no relay, changes no other radio's
power, and leaves every walk where it was. For a known radio, it's refused exactly when it would
overload a receiver, and then no power changes. Turning a radio down is never an overload.

**Reports.** In the replies to `PATHS`, `PARTS`, `LOSS`, `PLACE`, `WALK` and `POWER`, and in a step's
notice, each loss is the exact sum of the path's parts, and each strength is the sender's power at that
moment less that loss. `RADIOS` shows those powers, and `POWER` lists just its radio's paths, in order.
A change lists every path whose loss it changed, and its switches lead to the relays' new positions,
which `RELAYS` shows. This is proved of the text that's handed over for sending.

The reply to `WAIT` lists just the paths that the walk didn't ask for and that one of its steps
changed, once each and in order. Each has its exact loss and strengths now, and its loss before the
first such step. Only the radio's next walk replaces that list.

**Walks.** A walk asks for each room's losses at that room's time, and between rooms for those on the
straight line, to the nearest hundredth. Each step is one change for all of its radios, and asks for
the last room of any that has finished. Its steps fall due every 0.1 s from its start, whether or not
any is held, and a step ends it only by being refused as a radio reaches a room or by finishing its
longest route. No other request or walk changes the loss of its paths.

A step into a room is never held, and `WAIT` says `OK` only if the radio's latest walk got to its end.
So that walk took the step into each of its rooms. `WAIT`'s count is just the number of its steps that
were held, and all of a walk's radios get the same count, list and ending.

**An accepted walk may still not arrive.** It's proved that each of its rooms had some safe setting when
it was accepted. But the step into a room is chosen from wherever the steps before it left the relays,
and at the powers of that moment, so it can be refused all the same.

## What's only tested
- **Reading.** The tests cover reading the rack file's JSON, which files are refused, and reading
  requests. They alone show that a request reaches the proved code just as it was sent.
- **Shared attenuators.** How they're set is only tested, beyond the points above. No bound in dB is
  proved on how far a path with a shared attenuator can miss in a room with several access points, or
  on how far a path with two or more can miss in any request.
- **Refusals.** It's only tested that the conflict or overload that refuses a `WALK`, or refuses or holds
  a step, is that of the chosen setting. So is which refusal is given when several apply.
- **Rounding.** It's only tested that a signal's power is rounded up no further than the next billionth
  of the receiver's limit.
- **Timing.** It's only tested that the timer takes each step when it's due, and ahead of requests.
- **Other requests and words.** `ROOMS`, `STOP` and `WATCH` are only tested. So are the words of a
  refusal, the names in a notice, and the words of a `HELD` notice.
- **Connections.** The tests cover queuing a reply and writing it, which connections are waiting, the
  limits on a request, that no reply is lost when a connection ends, and shutting down.

`stet test` runs the tests in src/. Those in src/scenes/ run the whole server on a simulated network and
clock, and one of them plays the sessions on this page. `stet test --scripts` also runs these seven
scripts on the built server:
- test/any_shape.py cables racks at random, with cascades, loops and dead ends, and others that
  need many second looks or have conflicts. The plain model in test/support/model.py traces the cables
  itself. It predicts each reply, each step of a walk that's taken or held, with and without `&`, and
  which files are refused. The script also changes powers.
- test/replay.py replays the replies switch by switch, also with several scripts at once that change
  powers during their walks.
- test/large.py walks 16 devices among 16 access points with 100 watchers, sends the longest request,
  leaves a watcher behind, and checks that busy scripts don't get ahead of steps that are due. It
  also stops a walk that has 300 waiters, where each shared attenuator has thousands of settings.
- test/together.py walks 32 devices among 32 access points in one request, checks that the steps keep
  time, and sends the longest joined `WALK`. It also sets every radio's power during such a walk.
- test/slots.py fills the server, and checks that scripts that have gone give up their connections.
- test/hanging_up.py passes the limit on memory at 96 by 96, and checks that quick and slow readers get
  every reply, and then the reason, when a request ends their connection.
- test/time_limit.py passes the limit on time, and shuts the server down during a long request.

## What it costs
With 32 access points and 32 devices (1,024 attenuators), a change for one radio takes about 1 ms.
Every device can walk at once, in one walk or, if they share no attenuator, in separate ones. A walk of
them all keeps time on each rack below. Its steps take 10 to 30 ms, or up to about 90 ms if every part
has to be planned alone to look for a conflict, and each sends a watcher some 200 KB.

A `WALK` is checked before its reply. The longest for one radio has 509 rooms. The longest for all 32
has about 900 times at which one of them reaches a room, and each of those plans all 1,024 paths.

| Shared attenuator at each radio | Longest `WALK` of one | Longest `WALK` of all 32 |
|-|-|-|
| None | 0.3 s | 2 s |
| 2 relays | 0.4 s | 3.5 s |
| 9 relays | 0.6 s | 5 s |
| 18 relays | 1 to 6 s, by its steps | 8 s or more |

The steps of every walk, even its own, are late by that much for each connection that sends one at
that moment, and then catch up. Radios that reach their rooms at the same times share those checks, so
such a walk costs far less. A loss that's out of range can have each setting chosen twice. Fine
attenuators in a row are costly too: 256 paths with 27 relays each take 12 s to start, and 1.3 GB.

**A request that needs over 10 s of the processor, or over 16 MiB of memory, gets `ERR too_costly`.** It
changes nothing, and its connection is closed. The longest joined `WALK` is at about the limit on time
with 18 shared relays, and passes it with 9 if every part has to be planned alone or its rooms have a
loss that's out of range. With 9 relays on each path, a `WALK` of every device reaches the limit on
memory at about 92 access points by 92 devices, and even a `LOSS` or `RELAYS` does at about 128 by 128.
