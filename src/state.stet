// The state that all connections share. A change runs on a draft, so if it's refused or panics, the
// state stays as it was and the other connections carry on.
import shared_state { SharedState, Table, Tx, Visitor }
import tasks
import ./bench { Bench, is_done }
import ./change { Change, Disturbed }
import ./clients { ClientId, Clients }
import ./joining { all_of }
import ./layout { Target }
import ./loss { path_total }
import ./protocol { Action, Move, Request }
import ./rack { Rack, is_power_set }
import ./refusal { Refusal }
import ./report
import ./route { Seconds }
import ./sharing { changes }
import ./wording

pub const walk_started = tasks.Notify.new()

pub shared port Shared = SharedState<State>

// `failed` means that a step hit a bug.
pub type Ending = arrived | stopped | refused(Refusal) | failed

fn Ending.words(self) -> Text {
  match self {
    :arrived => "arrived"
    :stopped => "stopped"
    :refused(reason) => reason.words()
    :failed => "failed"
  }
}

// The last line of the reply to a WAIT.
fn Ending.last_line(self) -> Text {
  claim if self is :arrived { result == "OK\n" } else { result.starts_with("ERR ") }

  if self is :arrived { "OK\n" } else { "ERR {@words()}\n" }
}

// How a walk ended, and how many of its steps were held.
data Outcome { ending: Ending, held: Int }

pub type State {
  pub readonly bench: Bench,
  pub clients: Clients = Clients.new(),
  outcomes: Map<Text, Outcome> = Map(),         // Of each radio's last walk.
  disturbed: Table<Text, Disturbed> = Table(),  // By each radio's latest walk.
}

fn State.visit_tables(edit self, edit visitor: Visitor) {
  @clients.visit_tables(edit visitor)
  @disturbed.visit(edit visitor)
}

pub fn new(take rack: Rack) -> SharedState<State> {
  shared_state.new(State { bench: Bench.new(rack) }, State.visit_tables)
}

// Puts the reply in the client's outbox, unless the request is refused or has to wait.
pub fn State.carry_out(
  edit self,
  edit tx: Tx,
  client: ClientId,
  request: Request,
  now: MonotonicTime,
) {
  claim if fails { identical(@bench, old @bench) }
  claim request is :action(_) or identical(@bench.rack, old @bench.rack)

  // A client that's too far behind to be sent a reply changes nothing.
  spec is_too_slow = (old @clients).is_too_slow(client)
  claim if is_too_slow { identical(@bench, old @bench) }

  // The reply to a query or an action is its report, and goes to the client that asked.
  claim if succeeds and not is_too_slow {
    match request {
      :query(query) => any Clients.send(_, _, to, text) returned _ {
        to == client and text == report.answer(@bench.rack, query) + "OK\n"
      }
      :action(action) => any Clients.send(_, _, to, text) returned _ {
        to == client
          and text.ends_with("OK\n")
          and tells(text.bytes[..text.size - 3], action, old @bench.rack, @bench.rack)
      }
      else => true
    }
  }

  // A WAIT after a walk's end gets its list, and only the radio's next accepted WALK clears that.
  claim if succeeds and not is_too_slow and request is :wait(radio) {
    @bench.is_walking(radio)
      or any Clients.send(_, _, to, text) returned _ {
        to == client
          and @outcomes.get(radio) is some(outcome)
          and @answers_wait(radio, outcome, text)
      }
  }

  claim every radio: Text {
    if succeeds and not is_too_slow and request is :action(action) and starts_walk(action, radio) {
      @disturbed.get(radio) is some(listed) and listed.is_empty()
    } else {
      identical(@disturbed.get(radio), (old @disturbed).get(radio))
    }
  }

  // A request can only end a walk as stopped, and never rewrites how one ended.
  claim if succeeds {
    every radio: Text {
      if (old @bench).is_walking(radio) and not @bench.is_walking(radio) {
        @outcomes.get(radio) == Outcome { ending: :stopped, held: (old @bench).held_steps(radio) }
      } else {
        @outcomes.get(radio) == (old @outcomes).get(radio)
      }
    }
  }

  if @clients.is_too_slow(client) { return @clients.cut_off(edit tx, client) }
  reply = match request {
    :query(query) => report.answer(@bench.rack, query) + "OK\n"
    :action(action) => {
      lines = @act(edit tx, action, now)
      @clients.announce(edit tx, "CHANGE\n" + lines, except: client)
      lines + "OK\n"
    }
    :stop(radio) => {
      @refuse_unknown(radio)
      if not @bench.is_walking(radio) { fail Refusal.not_walking(radio) }
      @end_walk(edit tx, radio, :stopped)
      "OK\n"
    }
    :wait(radio) => {
      @refuse_unknown(radio)
      if @bench.is_walking(radio) { return @clients.await_walk(client, radio) }
      outcome = @outcomes.get(radio) else fail Refusal.not_walking(radio)
      @wait_reply(radio, outcome)
    }
    :watch => {
      @clients.watch(client)
      "OK\n"
    }
  }

  @clients.send(edit tx, client, reply)
}

spec fn starts_walk(action: Action, radio: Str) -> Bool {
  action is :move(:walk(parts)) and parts.any(part => part.radio == radio)
}

spec fn State.answers_wait(self, radio: Str, outcome: Outcome, reply: [u8]) -> Bool {
  listed = @disturbed.get(radio) else return false
  current = @bench.rack
  reply
    == wording.held_text(outcome.held)
      + wording.disturbed_text(current.hardware.paths, current.powers, listed, current.inserted)
      + outcome.ending.last_line().bytes
}

fn State.wait_reply(self, radio: Str, outcome: Outcome) -> Text {
  claim @answers_wait(radio, outcome, result)

  report.held_line(outcome.held)
    + report.disturbed_lines(@bench.rack, @disturbed.at(radio))
    + outcome.ending.last_line()
}

fn State.refuse_unknown(self, radio: Str) { _ = @bench.rack.hardware.radio(radio) }

// Whether the lines are a true and full account of how the action made one rack the other.
spec fn tells(lines: [u8], action: Action, before: Rack, after: Rack) -> Bool {
  match action {
    :move(_) => any parts: List<List<Target>>, made: Change {
      is_done(before, after, all_of(parts), made)
        and lines == wording.change_text(after.hardware.value, after.powers, made)
    }
    :power(name, transmit) => is_power_set(before, after, name, transmit)
      and after.hardware.radio(name) returns sender
      and lines == wording.power_text(after.hardware.paths, sender, after.powers, after.inserted)
  }
}

fn State.act(edit self, edit tx: Tx, action: Action, now: MonotonicTime) -> Text {
  claim if fails { identical(@bench, old @bench) }
  claim if succeeds { tells(result, action, old @bench.rack, @bench.rack) }

  // The bench is asked for just what the script asked for, and only the bench can refuse it.
  claim match action {
    :move(:loss(parts)) => succeeds == any Bench.set_loss(_, asked) returned _ { asked == parts }
    :move(:place(parts)) => succeeds == any Bench.place(_, asked) returned _ { asked == parts }
    :move(:walk(parts)) => succeeds
      == any Bench.start_walk(_, asked, start) returned _ { asked == parts and start == now }
    :power(radio, transmit) => succeeds
      == any Bench.set_power(_, named, asked) returned _ { named == radio and asked == transmit }
  }

  match action {
    :move(asked) => {
      made = @move_relays(edit tx, asked, now)
      report.change_lines(@bench.rack, made)
    }
    :power(radio, transmit) => {
      @bench.set_power(radio, transmit)
      report.power_lines(@bench.rack, @bench.rack.hardware.radio(radio))
    }
  }
}

fn State.move_relays(edit self, edit tx: Tx, asked: Move, now: MonotonicTime) -> Change {
  match asked {
    :loss(parts) => @bench.set_loss(parts)
    :place(parts) => @bench.place(parts)
    :walk(parts) => {
      tx.wake_all(walk_started)

      // allow(slow-guard): it only looks at each part of one request.
      placing = @bench.start_walk(parts, now)
      for part in parts { @disturbed.put(part.radio, Map()) }
      placing
    }
  }
}

// Takes or holds the next step of the walk that this radio is on.
pub fn State.step_walk(edit self, edit tx: Tx, radio: Str) {
  spec walkers = (old @bench).radios_with(radio)

  // A walk ends when it arrives or its step is refused, and not before.
  claim @bench.is_walking(radio)
    == any Bench.step_walk(_, _) returned progress { not progress.has_arrived }

  // Its radios are then told that it arrived exactly if it did. The last step is never held.
  claim every walker in walkers {
    @bench.is_walking(radio)
      or (@outcomes.get(walker) is some(outcome)
        and outcome.held == (old @bench).held_steps(radio)
        and (outcome.ending is :arrived) == Bench.step_walk returned _)
  }

  // The watchers are told of each step that's taken or held.
  claim after Bench.step_walk(_, _) returned progress {
    any Clients.announce(_, _, lines, skipped) returned _ {
      skipped is none and match progress.step {
        :taken(made) => lines
          == step_heading(walkers, progress.at).bytes
            + wording.change_text(@bench.rack.hardware.value, @bench.rack.powers, made)
        :held(reason) => lines == held_notice(walkers, progress.at, reason)
      }
    }
  }

  // Each radio's list gets each other path that it changes, with its loss before the first step
  // that did.
  spec paths = old @bench.rack.hardware.paths
  spec before = old @bench
  claim every walker in walkers {
    every index, path in paths {
      earlier = (old @disturbed).get(walker)?.get(index)
      listed = @disturbed.get(walker)?.get(index)
      has_changed = changes(paths, index, before.rack.inserted, @bench.rack.inserted)
      if earlier is none and has_changed and not before.walk_asks_for(radio, index) {
        listed?.units == path_total(path, before.rack.inserted)
      } else {
        listed == earlier
      }
    }
  }

  claim every other: Text {
    walkers.has(other) or identical(@disturbed.get(other), (old @disturbed).get(other))
  }

  radios = @bench.radios_with(radio)
  progress = @bench.step_walk(radio) catch reason {
    return @end_walk(edit tx, radio, :refused(reason))
  }

  lines = match progress.step {
    :taken(made) => {
      note_disturbed(edit @disturbed, radios, made)
      step_heading(radios, progress.at) + report.change_lines(@bench.rack, made)
    }
    :held(reason) => held_notice(radios, progress.at, reason)
  }

  @clients.announce(edit tx, lines)
  if progress.has_arrived { @end_walk(edit tx, radio, :arrived) }
}

fn note_disturbed(edit lists: Table<Text, Disturbed>, radios: [Text], step: Change) {
  claim every radio in radios { is_noted(old lists, lists, radio, step) }
  claim every other: Text {
    radios.has(other) or identical(lists.get(other), (old lists).get(other))
  }

  for at, radio in radios {
    invariant every done in radios[..at] { is_noted(old lists, lists, done, step) }
    invariant every other: Text {
      radios[..at].has(other) or identical(lists.get(other), (old lists).get(other))
    }

    change.note_disturbed(edit lists.at_to_edit(radio), step)
  }
}

spec fn is_noted(
  before: Table<Text, Disturbed>,
  after: Table<Text, Disturbed>,
  radio: Str,
  step: Change,
) -> Bool {
  every index: Int {
    after.get(radio)?.get(index) == (before.get(radio)?.get(index) else step.shared_was(index))
  }
}

fn step_heading(radios: [Text], at: Seconds) -> Text { "STEP {radios.join(",")} {at}\n" }

fn held_notice(radios: [Text], at: Seconds, reason: Refusal) -> Text {
  "HELD {radios.join(",")} {at} {reason.words()}\n"
}

// Ends the walk that this radio is on, for all of its radios.
pub fn State.end_walk(edit self, edit tx: Tx, radio: Str, ending: Ending) {
  // A step into a room is never held, so a walk that has got to its end has been in each of them.
  proved require ending is not :arrived or @bench.has_arrived(radio)

  // However it ends, each radio's waiters get its count and list, which are kept for a later WAIT.
  spec walkers = (old @bench).radios_with(radio)
  claim identical(@disturbed, old @disturbed)
  claim every walker in walkers {
    any Clients.answer_waiters(_, _, awaited, reply) returned _ {
      awaited == walker
        and @outcomes.get(walker) is some(outcome)
        and @answers_wait(walker, outcome, reply)
    }
  }

  claim every other: Text {
    if walkers.has(other) {
      @outcomes.get(other) == Outcome { ending, held: (old @bench).held_steps(radio) }
    } else {
      @outcomes.get(other) == (old @outcomes).get(other)
    }
  }

  radios = @bench.radios_with(radio)
  if radios.is_empty() { return }  // A STOP may have got in just after a step that failed.

  outcome = Outcome { ending, held: @bench.held_steps(radio) }
  @bench.end_walk(radio)
  @clients.announce(edit tx, "END {radios.join(",")} {ending.words()}\n")
  for walker in radios {
    @outcomes[walker] = outcome
    @clients.answer_waiters(edit tx, walker, @wait_reply(walker, outcome))
  }
}
