// The state that all connections share. A change runs on a draft, so if it's refused or panics, the
// state stays as it was and the other connections carry on.
import shared_state { SharedState, Table, Tx, Visitor }
import tasks
import ./bench { Bench, Walk, is_done }
import ./change { Change }
import ./clients { ClientId, Clients }
import ./joining { all_of }
import ./layout { Target }
import ./outcome { Ending, Outcome }
import ./protocol { Action, Move, Request }
import ./rack { Rack, is_power_set }
import ./refusal { Refusal }
import ./report
import ./wording

pub const walk_started = tasks.Notify.new()

pub shared port Shared = SharedState<State>

pub type State {
  pub readonly bench: Bench,
  pub clients: Clients = Clients.new(),
  outcomes: Table<Text, Outcome> = Table(),  // Of each radio's last walk to have ended.
}

fn State.visit_tables(edit self, edit visitor: Visitor) {
  @clients.visit_tables(edit visitor)
  @outcomes.visit(edit visitor)
}

pub fn new(take rack: Rack) -> SharedState<State> {
  shared_state.new(State { bench: Bench.new(rack) }, State.visit_tables)
}

// Puts the reply in the client's outbox, unless the request is refused or has to wait.
pub fn State.carry_out(
  edit self,
  edit tx: Tx,
  client: ClientId,
  request: Request,
  now: MonotonicTime,
) {
  claim if fails { identical(@bench, old @bench) }
  claim request is :action(_) or identical(@bench.rack, old @bench.rack)

  // A client that's too far behind to be sent a reply changes nothing.
  spec is_too_slow = (old @clients).is_too_slow(client)
  claim if is_too_slow { identical(@bench, old @bench) }

  // The reply to a query or an action is its report, and goes to the client that asked.
  claim if succeeds and not is_too_slow {
    match request {
      :query(query) => any Clients.send(_, _, to, text) returned _ {
        to == client and text == report.answer(@bench.rack, query) + "OK\n"
      }
      :action(action) => any Clients.send(_, _, to, text) returned _ {
        to == client
          and text.ends_with("OK\n")
          and tells(text.bytes[..text.size - 3], action, old @bench.rack, @bench.rack)
      }
      else => true
    }
  }

  // A WAIT after a walk's end gets its outcome.
  claim if succeeds and not is_too_slow and request is :wait(radio) {
    @bench.is_walking(radio)
      or any Clients.send(_, _, to, text) returned _ {
        to == client and @outcomes.get(radio) is some(outcome) and @answers_wait(outcome, text)
      }
  }

  // An accepted WALK begins with an empty list, and no request adds to a list or clears one.
  claim every radio: Text {
    if succeeds and not is_too_slow and request is :action(action) and starts_walk(action, radio) {
      @bench.walk_of(radio) is some(walk) and walk.disturbed.is_empty()
    } else {
      not @bench.is_walking(radio) or identical(@bench.walk_of(radio), (old @bench).walk_of(radio))
    }
  }

  // A request can only end a walk as stopped, and never rewrites how one ended.
  claim every radio: Text {
    if (old @bench).walk_of(radio) is some(walk) and not @bench.is_walking(radio) {
      @has_outcome(radio, walk, :stopped)
    } else {
      identical(@outcomes.get(radio), (old @outcomes).get(radio))
    }
  }

  if @clients.is_too_slow(client) { return @clients.cut_off(edit tx, client) }
  reply = match request {
    :query(query) => report.answer(@bench.rack, query) + report.ok_line
    :action(action) => {
      lines = @act(edit tx, action, now)
      @clients.announce(edit tx, report.change_heading + lines, except: client)
      lines + report.ok_line
    }
    :stop(radio) => {
      @refuse_unknown(radio)
      if not @bench.is_walking(radio) { fail Refusal.not_walking(radio) }
      @end_walk(edit tx, radio, :stopped)
      report.ok_line
    }
    :wait(radio) => {
      @refuse_unknown(radio)
      if @bench.is_walking(radio) { return @clients.await_walk(client, radio) }
      outcome = @outcomes.get(radio) else fail Refusal.not_walking(radio)
      report.wait_reply(@bench.rack, outcome)
    }
    :watch => {
      @clients.watch(client)
      report.ok_line
    }
  }

  @clients.send(edit tx, client, reply)
}

spec fn starts_walk(action: Action, radio: Str) -> Bool {
  action is :move(:walk(parts)) and parts.any(part => part.radio == radio)
}

// Whether the radio's outcome is that this walk ended in this way, with its count and its list.
spec fn State.has_outcome(self, radio: Str, walk: Walk, ending: Ending) -> Bool {
  @outcomes.get(radio) is some(kept)
    and kept.ending == ending
    and kept.held == walk.held
    and identical(kept.disturbed, walk.disturbed)
}

spec fn State.answers_wait(self, outcome: Outcome, reply: [u8]) -> Bool {
  current = @bench.rack
  reply
    == wording.outcome_text(current.hardware.paths, current.powers, outcome, current.inserted)
      + report.ending_line(outcome.ending).bytes
}

fn State.refuse_unknown(self, radio: Str) { _ = @bench.rack.hardware.radio(radio) }

// Whether the lines are a true and full account of how the action made one rack the other.
spec fn tells(lines: [u8], action: Action, before: Rack, after: Rack) -> Bool {
  match action {
    :move(_) => any parts: List<List<Target>>, made: Change {
      is_done(before, after, all_of(parts), made)
        and lines == wording.change_text(after.hardware.value, after.powers, made)
    }
    :power(name, transmit) => is_power_set(before, after, name, transmit)
      and after.hardware.radio(name) returns sender
      and lines == wording.power_text(after.hardware.paths, sender, after.powers, after.inserted)
  }
}

fn State.act(edit self, edit tx: Tx, action: Action, now: MonotonicTime) -> Text {
  claim if fails { identical(@bench, old @bench) }
  claim if succeeds { tells(result, action, old @bench.rack, @bench.rack) }

  // A WALK's radios begin with an empty list, and every other walk is left as it was.
  claim every radio: Text {
    if succeeds and starts_walk(action, radio) {
      @bench.walk_of(radio) is some(walk) and walk.disturbed.is_empty()
    } else {
      identical(@bench.walk_of(radio), (old @bench).walk_of(radio))
    }
  }

  // The bench is asked for just what the script asked for, and only the bench can refuse it.
  claim match action {
    :move(:loss(parts)) => succeeds == any Bench.set_loss(_, asked) returned _ { asked == parts }
    :move(:place(parts)) => succeeds == any Bench.place(_, asked) returned _ { asked == parts }
    :move(:walk(parts)) => succeeds
      == any Bench.start_walk(_, asked, start) returned _ { asked == parts and start == now }
    :power(radio, transmit) => succeeds
      == any Bench.set_power(_, named, asked) returned _ { named == radio and asked == transmit }
  }

  match action {
    :move(asked) => {
      made = @move_relays(edit tx, asked, now)
      report.change_lines(@bench.rack, made)
    }
    :power(radio, transmit) => {
      @bench.set_power(radio, transmit)
      report.power_lines(@bench.rack, @bench.rack.hardware.radio(radio))
    }
  }
}

fn State.move_relays(edit self, edit tx: Tx, asked: Move, now: MonotonicTime) -> Change {
  match asked {
    :loss(parts) => @bench.set_loss(parts)
    :place(parts) => @bench.place(parts)
    :walk(parts) => {
      tx.wake_all(walk_started)

      // allow(slow-guard): it only looks at each part of one request.
      @bench.start_walk(parts, now)
    }
  }
}

// Takes or holds the next step of the walk that this radio is on.
pub fn State.step_walk(edit self, edit tx: Tx, radio: Str) {
  spec walkers = (old @bench).walk_of(radio)?.radios else []

  // A walk ends when it arrives or its step is refused, and not before.
  claim @bench.is_walking(radio)
    == any Bench.step_walk(_, _) returned progress { not progress.has_arrived }

  // Its radios are then told that it arrived exactly if it did. The last step is never held.
  claim (old @bench).walk_of(radio) is some(walk) and every walker in walkers {
    @bench.is_walking(radio)
      or (@outcomes.get(walker) is some(outcome)
        and outcome.held == walk.held
        and (outcome.ending is :arrived) == Bench.step_walk returned _)
  }

  // The watchers are told of each step that's taken or held.
  claim after Bench.step_walk(_, _) returned progress {
    any Clients.announce(_, _, lines, skipped) returned _ {
      skipped is none and match progress.step {
        :taken(made) => lines
          == report.step_heading(walkers, progress.at).bytes
            + wording.change_text(@bench.rack.hardware.value, @bench.rack.powers, made)
        :held(reason) => lines == report.held_notice(walkers, progress.at, reason)
      }
    }
  }

  // The walk's list gets each other path that the step changes, whether or not the walk ends here.
  claim (old @bench).walk_of(radio) is some(walk)
    and if @bench.walk_of(radio) is some(next) {
      walk.notes_step(old @bench.rack, @bench.rack, next.disturbed.value)
    } else {
      every walker in walkers {
        @outcomes.get(walker) is some(outcome)
          and walk.notes_step(old @bench.rack, @bench.rack, outcome.disturbed.value)
      }
    }

  claim every other: Text {
    walkers.has(other)
      or (identical(@bench.walk_of(other), (old @bench).walk_of(other))
        and identical(@outcomes.get(other), (old @outcomes).get(other)))
  }

  radios = (@bench.walk_of(radio) else panic("the radio is walking")).radios
  progress = @bench.step_walk(radio) catch reason {
    return @end_walk(edit tx, radio, :refused(reason))
  }

  lines = match progress.step {
    :taken(made) =>
      report.step_heading(radios, progress.at) + report.change_lines(@bench.rack, made)
    :held(reason) => report.held_notice(radios, progress.at, reason)
  }

  @clients.announce(edit tx, lines)
  if progress.has_arrived { @end_walk(edit tx, radio, :arrived) }
}

// Ends the walk that this radio is on, for all of its radios.
pub fn State.end_walk(edit self, edit tx: Tx, radio: Str, ending: Ending) {
  // A step into a room is never held, so a walk that has got to its end has been in each of them.
  proved require ending is not :arrived or @bench.has_arrived(radio)

  // However it ends, each radio's waiters get its count and list, which are kept for a later WAIT.
  spec walkers = (old @bench).walk_of(radio)?.radios else []
  claim every walker in walkers {
    any Clients.answer_waiters(_, _, awaited, reply) returned _ {
      awaited == walker and @outcomes.get(walker) is some(kept) and @answers_wait(kept, reply)
    }
  }

  claim every other: Text {
    if (old @bench).walk_of(radio) is some(ended) and walkers.has(other) {
      @has_outcome(other, ended, ending) and not @bench.is_walking(other)
    } else {
      identical(@outcomes.get(other), (old @outcomes).get(other))
        and identical(@bench.walk_of(other), (old @bench).walk_of(other))
    }
  }

  // A STOP may have got in just after a step that failed.
  Walk { radios, held, disturbed, .. } = copy @bench.walk_of(radio) else return
  outcome = Outcome { ending, held, disturbed }
  @bench.end_walk(radio)
  @clients.announce(edit tx, report.end_notice(radios, ending))
  reply = report.wait_reply(@bench.rack, outcome)
  for at, walker in radios {
    // The proof takes a long and unsteady search without these.
    invariant every done in radios[..at] { identical(@outcomes.get(done), some(outcome)) }
    invariant every other: Text {
      radios[..at].has(other) or identical(@outcomes.get(other), (old @outcomes).get(other))
    }

    @outcomes.put(walker, outcome)
    @clients.answer_waiters(edit tx, walker, reply)
  }
}
