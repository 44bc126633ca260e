# Wireless roaming test rack

A TCP server that plays a rack of programmable attenuators, with its splitters, cable losses and
unequal relay steps. A script asks for a loss between two radios, or for a timed walk between rooms.
The rack chooses the relay settings, shows the other paths that they change, and reports the
strength that each receiver would see.

    stet build
    tmp/main --listen 127.0.0.1:5025 --rack racks/house.json

Connect with any TCP client. Here `>` marks what's sent. The second request needs less loss than
the laptop's own attenuator can give, so the trunk moves, and the phone shares the trunk.

    > LOSS router laptop 41.1
    ...
    OK
    > LOSS router laptop 40.2
    SWITCH a2 1 in
    SWITCH a2 3 in
    SWITCH a2 4 in
    SWITCH trunk 1 out
    PATH router phone 94.20 was 104.20 shared
    SIGNAL router -79.20 from phone
    SIGNAL phone -74.20 from router
    PATH router laptop 40.10 was 41.10 wanted 40.20
    SIGNAL router -22.10 from laptop
    SIGNAL laptop -20.10 from router
    OK
    > LOSS router phone 30
    ERR overload router
    > WALK phone lounge 3 hall 2 bedroom
    ...
    OK
    > WAIT phone
    OK

All connections share one rack. There's no sign-in, so listen only where you trust every caller.
Nothing is saved, and the rack starts with every relay in.

## Requests
A request is one line. Its reply is any number of lines, and then `OK` or `ERR reason`. Losses are
in dB and strengths in dBm, to two places.

| Request | What it does |
|-|-|
| `LOSS radio radio dB` | Sets the loss between two radios, as nearly as the steps allow. |
| `PLACE radio room` | Sets the radio's loss to each access point to that of the room. |
| `WALK radio room seconds room [seconds room]...` | Places the radio in the first room and replies. The walk then goes on by itself, with a step every 0.1 s. Name a room twice to linger in it. |
| `WAIT radio` | Replies when the radio's walk ends: `OK` if it arrived, or else `ERR stopped` or `ERR overload receiver`. |
| `STOP radio` | Ends the radio's walk where it has got to. |
| `WATCH` | From now on, sends this connection the notices below. |
| `PATHS` | Each path's `PATH a b loss`, with a `SIGNAL receiver dBm from sender` for each end. |
| `PARTS radio radio` | The same for one path, after a `PART kind name loss` for each of its parts. |
| `RELAYS` | `RELAY attenuator number in/out step` for each relay. |
| `RADIOS`, `ROOMS` | The radios and the rooms in the rack file. |

`LOSS`, `PLACE` and `WALK` reply with each `SWITCH` in the order that it was made, and then each path
that was asked for (`wanted`) or that changed with it (`shared`). A notice begins with `* `, and is
`CHANGE` (another connection's request) or `STEP radio seconds`, followed by those same lines, or
`END radio arrived`, which has the reason in place of `arrived` if the walk was cut short.

A request can be refused with `overload receiver`, `busy radio` (that radio's walk is in the way),
`unknown_radio`, `unknown_room`, `no_path`, `not_walking` or `usage`. The connection is closed after
`unknown_command`, `too_long`, `too_slow` and `full`.

## The rack file
[racks/house.json](racks/house.json) has two access points, two devices and five rooms. This is a
smaller one:

```json
{
  "radios": [
    {"name": "router", "transmit_dbm": 20, "max_input_dbm": -20},
    {"name": "phone", "transmit_dbm": 15, "max_input_dbm": -25}
  ],
  "splitters": [{"name": "split", "leg_loss_db": [3.2, 3.3]}],
  "attenuators": [{"name": "a1", "insertion_loss_db": 1.5, "steps_db": [2.1, 3.9, 8, 16.2, 31.5]}],
  "cables": [
    {"from": "router", "to": "split.common", "loss_db": 0.45},
    {"from": "split.1", "to": "a1.a", "loss_db": 0.25},
    {"from": "a1.b", "to": "phone", "loss_db": 0.85}
  ],
  "rooms": [{"name": "lounge", "loss_db": {"router": 48}}]
}
```

A cable joins two ports. A radio's port is its name, an attenuator has `.a` and `.b`, and a splitter
has `.common` and a numbered leg for each loss. An attenuator has a relay for each step. A room gives
the loss from there to each access point. The server finds the paths by following the cables, and
exits with 2 if the file is wrong.

## What's proved
- No receiver is overloaded, at rest or after any single switch in a request or a walk's step, and
  so no one signal ever exceeds a receiver's limit. A setting is refused as an overload only if it
  is one. The table that turns decibels into power, for adding up several signals, is only tested.
- An attenuator that's asked for a loss takes the nearest that its relays can make, and a tie goes
  to more loss. Working out what to ask of each attenuator on a path is only tested.
- A path's loss is the exact sum of its parts. Finding those parts from the cables is only tested.
- A change lists every path whose loss it changed, with its new loss, and its switches lead to the
  relays' new positions. A change that's refused moves no relay.
- While a radio walks, no other request or walk changes the loss of its paths.
- Between two rooms, the loss that a walk asks for never goes beyond either room's.

The rest is only tested, including the timing of walks, waiting and watching, reading requests and
writing replies. test/model.py replays the built server's replies against a plain model on random
racks, and test/large.py walks 16 devices among 16 access points with 100 watchers.

With 32 access points and 32 devices (1,024 attenuators), a change takes about 1 ms, and every device
can walk at once. There the longest `WALK`, of 509 rooms, takes 0.4 s to check, and other walks'
steps are late by that much.
