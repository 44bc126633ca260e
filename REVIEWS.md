# Reviews

## 2027-01-07, of 504a0d1
**No bug found.** There are seven things below for the owner to decide.

### What was tried
All of it was against the built server.
- Odd numbers, spaces and line ends, lines of 4,096 and 4,097 bytes, an HTTP request, half a line from
  a watcher during a walk, half-closed connections, and a shutdown during a `WAIT`.
- Rack files that were cut short, doubled or empty, or had a repeated or misspelled key, three
  decimals, a byte order mark, or an attenuator with no steps.
- 384 single and joined walks between the sample house's rooms, which all arrived.
- About 9,000 `PLACE`s on 365 random racks, checked for exact sums, overloads and unreported changes.
  Each accepted one was sent six more times, and none kept the relays switching.
- Twelve scripts at once, with 74,000 `WALK`, `STOP`, `WAIT`, `PLACE`, `LOSS` and `POWER` requests. A
  replay of a watcher's notices had no overload and no wrong strength, and ended on the real relays.
- 600,000 pipelined requests on one connection, racks of 64 by 64 and 8 by 200, the longest `WALK`s,
  and watchers that fall behind. The 10 s limit on a request and the hour's idle limit weren't reached.

### For the owner to decide
Each could hurt a script, worst first. README.md or NOTES.md allows the first six. They begin on a fresh
server with the sample house. "With `body`" means that the phone's cable first goes through an
attenuator with those steps and no insertion loss, by way of an extra cable with no loss.

1. **A path through several shared attenuators can miss by far, or be refused, though the rack can make
   the loss.** With `body` [10, 20, 40] and a room `far` (router 48, mesh 124), `PLACE phone far` gives
   `OK` with the mesh at 114.45. The same request again gives 123.90. With `body` [15, 30] and a1's
   steps cut to [1, 2], `LOSS router phone 47` gives `ERR overload phone`, though 47.00 can be made and
   is safe. Should the shared attenuators be searched together?
2. **A loss that's out of range can spoil the request's other paths.** With `body` [10, 20, 40] and a
   room `shed` (router 48, mesh 1000, to mean out of reach), `PLACE phone shed` gives `OK` with the
   router at 80.80, which is 32.80 off. With router 60 and mesh 200, they end at 70.80 and 164.45, though
   the mesh's range ends at 174.45. That follows NOTES.md's second look, but not its line that such a
   loss "gets the nearer end of the range". Which should hold?
3. **Whether a safe loss is an overload depends on earlier requests.** `LOSS router phone 45.2` gives
   45.40. After `LOSS router laptop 40.2`, it gives `ERR overload phone`, and so does a `WALK` to a room
   with that loss. Should a safe setting within 1.00 dB be tried before refusing?
4. **An accepted `POWER` can end a running walk.** After `WALK phone hall 2 lounge`, `POWER router 30`
   gives `OK`. The walk stops at 55.50 in place of 48.00, and `WAIT phone` gives `ERR overload phone`.
   The ticket says that the walk goes on. This is NOTES.md's second open question.
5. **`WAIT` can give `OK` for a walk that was stopped.** One script sends `WALK phone hall 5 garden`.
   Another sends `STOP phone` and `WALK phone hall 0.1 hall`. The first script's `WAIT phone` then gives
   `OK`, which is the other's ending, though the phone never reached the garden.
6. **One script's long `WALK` makes other walks late.** At 32 by 32 with nothing shared, a 3,929-byte
   `WALK` of 31 devices left 0.6 s between two steps of the other device's walk. It still ended as
   usual, and only a watcher could tell.
7. **A last request with no line end is dropped without a word.** Sending `LOSS mesh laptop 60` and
   closing the sending side gives no reply and changes nothing. That's safe if the line was cut short,
   but neither README.md nor NOTES.md says so.

## 2027-01-07, a second review, of 54cfdb1
**One bug found,** which needs a large rack. There are also three more things for the owner to decide.

### The bug
**A request is carried out but never answered, if the next one runs into the 10 s limit.**
- **Input.** The rack is test/together.py's `big_rack(shared_steps=lambda: fine_steps() * 2)`, which is
  README.md's 32 by 32 with 18 shared relays. On a fresh server, send these two lines in one write:

      "LOSS ap0 device0 60\n"
      + "WALK " + " & ".join(f"device{i} a {(11 + i) / 10} b" + " 9 a 9 b" * 12 for i in range(32)) + "\n"

- **The right answer** is the `LOSS`'s 228 lines and `OK`, and then a closed connection. That's what
  comes if the script reads the reply before it sends the `WALK`. README.md gives every request a reply,
  and has only the slow one dropped. NOTES.md's rule 4 says that I'm shown each path that I changed.
- **What it did,** three times out of three: it sent nothing, and reset the connection after 10 s. Yet
  `PATHS` on another connection shows that the `LOSS` was carried out, and changed 63 paths. The script
  sees just what it would if the `LOSS` had been too slow and had changed nothing. A `POWER` in place
  of the `LOSS` also took effect with no reply.

### What was tried
All of it was against the built server, and where the first review didn't look.
- The 10 s limit, which left the relays as they were. Ten 3 s `WALK`s sent at once were all answered.
- The hour's idle limit, in real time. Silent scripts were closed at 3,600 s, and a watcher and two
  waiters weren't. A 61-minute walk took all 36,600 steps and arrived on time.
- Replies that were owed before `too_long`, `unknown_command` or half a line, which all came. Batches
  that were sent before any reading, scripts that left without reading, and replies sent back as requests.
- Quick watchers during bursts of 100 MB and while late steps caught up, and 14 stuck ones at once.
- A walk that the server couldn't keep up with. A newcomer's `STOP` and a SIGTERM still worked.
- 6,000 walks on 600 random racks. No relay kept switching while a walk lingered in a room.
- 18,900 single and joined `LOSS`es on small racks with fine shared attenuators. None took 10 ms.
- Racks of up to 128 by 128, and a `STOP` with a waiter on each of 32 radios.
- A rack file behind a link, in a pipe, replaced while in use, or with odd numbers and ports, and a
  restart on the same port during a walk.

### For the owner to decide
Worst first. README.md allows the first, and nothing mentions the other two.

1. **A walk that nobody disturbs can end early.** The first review couldn't make this happen.
   - Add the rooms `desk` (router 50, mesh 44) and `sofa` (router 48, mesh 45) to the sample house.
     `WALK phone desk 2 sofa` gives `OK`, takes 17 of its 20 steps, and ends with `overload phone`.
     Both rooms are safe, and `PLACE phone sofa` then gives `OK`.
   - Give the sample house's trunk the steps [1, 2, 4, 8, 16], and a1 and a2 [4, 16, 32].
     `WALK phone lounge 2 hall & laptop hall` gives `OK`, and ends with `conflict router phone`.

   On random racks with wide gaps between their steps, 396 of the 1,230 accepted joined walks ended
   in a conflict. Should such a step take the nearest safe setting, or hold, so that the walk goes on?
2. **A connection has a memory limit of 16 MiB, and a request that passes it gets no reason.** At 96 by
   96 with two shared relays at each radio, a 1,624-byte `WALK` of every device resets the connection in
   0.1 s, with no `ERR`. It changes nothing. At 90 by 90 it's accepted. Should README.md give a largest
   rack, or the limit grow with the rack?
3. **A minute's pause in the middle of a line closes the connection without a word, even a watcher's.**
   Send `WATCH`, and then two spaces with no line end. Someone at a terminal that sends each key could
   do that. NOTES.md says that a connection may be silent for an hour, or forever if it watches.
