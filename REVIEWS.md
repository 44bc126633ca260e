# Reviews

## 2027-01-07, of 504a0d1
**No bug found.** There are seven things below for the owner to decide.

### What was tried
All of it was against the built server.
- Odd numbers, spaces and line ends, lines of 4,096 and 4,097 bytes, an HTTP request, half a line from
  a watcher during a walk, half-closed connections, and a shutdown during a `WAIT`.
- Rack files that were cut short, doubled or empty, or had a repeated or misspelled key, three
  decimals, a byte order mark, or an attenuator with no steps.
- 384 single and joined walks between the sample house's rooms, which all arrived.
- About 9,000 `PLACE`s on 365 random racks, checked for exact sums, overloads and unreported changes.
  Each accepted one was sent six more times, and none kept the relays switching.
- Twelve scripts at once, with 74,000 `WALK`, `STOP`, `WAIT`, `PLACE`, `LOSS` and `POWER` requests. A
  replay of a watcher's notices had no overload and no wrong strength, and ended on the real relays.
- 600,000 pipelined requests on one connection, racks of 64 by 64 and 8 by 200, the longest `WALK`s,
  and watchers that fall behind. The 10 s limit on a request and the hour's idle limit weren't reached.

### For the owner to decide
Each could hurt a script, worst first. README.md or NOTES.md allows the first six. They begin on a fresh
server with the sample house. "With `body`" means that the phone's cable first goes through an
attenuator with those steps and no insertion loss, by way of an extra cable with no loss.

1. **A path through several shared attenuators can miss by far, or be refused, though the rack can make
   the loss.** With `body` [10, 20, 40] and a room `far` (router 48, mesh 124), `PLACE phone far` gives
   `OK` with the mesh at 114.45. The same request again gives 123.90. With `body` [15, 30] and a1's
   steps cut to [1, 2], `LOSS router phone 47` gives `ERR overload phone`, though 47.00 can be made and
   is safe. Should the shared attenuators be searched together?
2. **A loss that's out of range can spoil the request's other paths.** With `body` [10, 20, 40] and a
   room `shed` (router 48, mesh 1000, to mean out of reach), `PLACE phone shed` gives `OK` with the
   router at 80.80, which is 32.80 off. With router 60 and mesh 200, they end at 70.80 and 164.45, though
   the mesh's range ends at 174.45. That follows NOTES.md's second look, but not its line that such a
   loss "gets the nearer end of the range". Which should hold?
3. **Whether a safe loss is an overload depends on earlier requests.** `LOSS router phone 45.2` gives
   45.40. After `LOSS router laptop 40.2`, it gives `ERR overload phone`, and so does a `WALK` to a room
   with that loss. Should a safe setting within 1.00 dB be tried before refusing?
4. **An accepted `POWER` can end a running walk.** After `WALK phone hall 2 lounge`, `POWER router 30`
   gives `OK`. The walk stops at 55.50 in place of 48.00, and `WAIT phone` gives `ERR overload phone`.
   The ticket says that the walk goes on. This is NOTES.md's second open question.
5. **`WAIT` can give `OK` for a walk that was stopped.** One script sends `WALK phone hall 5 garden`.
   Another sends `STOP phone` and `WALK phone hall 0.1 hall`. The first script's `WAIT phone` then gives
   `OK`, which is the other's ending, though the phone never reached the garden.
6. **One script's long `WALK` makes other walks late.** At 32 by 32 with nothing shared, a 3,929-byte
   `WALK` of 31 devices left 0.6 s between two steps of the other device's walk. It still ended as
   usual, and only a watcher could tell.
7. **A last request with no line end is dropped without a word.** Sending `LOSS mesh laptop 60` and
   closing the sending side gives no reply and changes nothing. That's safe if the line was cut short,
   but neither README.md nor NOTES.md says so.
