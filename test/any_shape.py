#!/usr/bin/env python3
"""Predicts the built server's replies with a plain model, on racks that are cabled at random."""
import collections
import itertools
import random
from decimal import ROUND_HALF_UP, Decimal

from support.harness import Client, exit_code_for, notices_so_far, relays_in, running_server
from support.model import Model, TwoRoutes
from support.racks import coarse_file, crowded_file, hundredths, random_file

seen = collections.Counter()


def signal_line(rack, receiver, sender, inserted):
    # Adding 0 turns a -0 into a 0.
    return f"SIGNAL {receiver} {rack.strength(receiver, sender, inserted) + 0:.2f} from {sender}"


def path_lines(rack, ends, inserted, remark=""):
    return [f"PATH {ends[0]} {ends[1]} {rack.loss(ends, inserted):.2f}{remark}"] + [
        signal_line(rack, receiver, sender, inserted) for receiver, sender in (ends, ends[::-1])]


def ask(client, request):
    lines, status = client.ask(request)
    return [" ".join(words) for words in lines], status


def radio_line(radio):
    return f"RADIO {radio['name']} transmit {radio['transmit_dbm']:.2f} max_input {radio['max_input_dbm']:.2f}"


def check_queries(rack, client, inserted):
    assert relays_in(client) == inserted
    assert ask(client, "RADIOS") == (list(map(radio_line, rack.radios.values())), "OK")
    paths = [line for ends in rack.paths for line in path_lines(rack, ends, inserted)]
    assert ask(client, "PATHS") == (paths, "OK")
    for a, b in itertools.product(rack.radios, repeat=2):
        expected = [], f"ERR no_path {a} {b}"
        if (a, b) in rack.routes:
            parts = [f"PART {part[0]} {part[1]} {rack.part_loss(part, inserted):.2f}"
                     for part in rack.routes[a, b]]
            expected = parts + path_lines(rack, (a, b) if (a, b) in rack.paths else (b, a), inserted), "OK"
        assert ask(client, f"PARTS {a} {b}") == expected, (a, b)


def shared_groups(rack, ends):
    return sum(len(paths) > 1 and ends in paths for paths, _ in rack.groups)


def check_is_close_or_nearest(rack, after, ends, wanted):
    """This tries every setting of the path's relays, and uses no plan."""
    made = rack.loss(ends, after)
    losses = [rack.loss(ends, set()) + added for added in rack.settings(rack.relays_on[ends])]
    assert abs(made - wanted) <= 1 or made == min(losses, key=lambda it: (abs(it - wanted), -it))


def check_moves_were_needed(rack, before, after, ends, wanted):
    """No shared attenuator could have moved less and served the path as well. This uses no plan."""
    def rank(loss):
        return abs(loss - wanted), -loss

    own = dict(rack.groups).get((ends,), [])
    for paths, relays in rack.groups:
        was, now = rack.added(before & set(relays)), rack.added(after & set(relays))
        if len(paths) > 1 and was != now:
            rest = rack.loss(ends, after - set(relays + own))
            for less, rival in itertools.product(rack.settings(relays), rack.settings(own)):
                if was <= less < now or now < less <= was:
                    assert rank(rack.loss(ends, after)) < rank(rest + less + rival), (relays, was, less, now)


def check_change(rack, before, targets, lines):
    """Checks the report of one change, and returns the relays that are in after it."""
    planned, inserted = rack.plan(before, targets), set(before)
    switches = list(itertools.takewhile(lambda line: line.startswith("SWITCH "), lines))
    for line in switches:
        _, attenuator, number, position = line.split()
        relay = (attenuator, int(number))
        assert (relay in inserted) == (position == "out"), line
        inserted ^= {relay}
        assert not rack.overloaded(inserted), line

    # Two patterns can make the same loss, so it's each group's loss that has to be as planned.
    for paths, relays in rack.groups:
        was, now = before & set(relays), inserted & set(relays)
        assert rack.added(now) == rack.added(planned & set(relays)), (targets, relays, lines)
        assert now == was or rack.added(now) != rack.added(was), lines
        seen["a shared attenuator moves"] += now != was and len(paths) > 1
    assert not switches or any(rack.loss(ends, inserted) != rack.loss(ends, before) for ends in targets)

    first = rack.first_choice(before, targets)
    first_stands = all(rack.added(first & set(relays)) == rack.added(inserted & set(relays))
                       for _, relays in rack.groups)
    most_shared = max(shared_groups(rack, ends) for ends in targets)
    if planned != rack.plan_once(before, targets):
        seen["only the paths in range are weighed"] += 1
    elif not first_stands:
        seen[f"a second look for {'several paths' if len(targets) > 1 else 'one path'}"] += 1
        seen[f"a second look at {'several groups' if most_shared > 1 else 'one group'}"] += 1
    if len(targets) == 1:
        [(ends, wanted)] = targets.items()
        if most_shared <= 1:
            check_is_close_or_nearest(rack, inserted, ends, wanted)
        # Each group gets one second look, so a later one can make an earlier one's move needless.
        if most_shared <= 1 or first_stands:
            check_moves_were_needed(rack, before, inserted, ends, wanted)

    expected = []
    for ends in rack.paths:
        was = rack.loss(ends, before)
        if ends in targets or was != rack.loss(ends, inserted):
            cause = f"wanted {targets[ends]:.2f}" if ends in targets else "shared"
            expected += path_lines(rack, ends, inserted, f" was {was:.2f} {cause}")
    assert lines[len(switches):] == expected, (lines, expected)
    return inserted


def together(parts):
    return {ends: wanted for part in parts for ends, wanted in part.items()}


def conflicts(rack, before, parts, after):
    """The paths that miss by over 1 dB more than they would if their part were asked alone."""
    dragged = set()
    for part in parts:
        alone = rack.plan(before, part)
        for ends, wanted in part.items():
            extra = abs(rack.loss(ends, after) - wanted) - abs(rack.loss(ends, alone) - wanted)
            seen["a path gives way to another part"] += 0 < extra <= 1
            if extra > 1:
                dragged.add(ends)
    return [ends for ends in rack.paths if ends in dragged]


def refusal(rack, inserted, stops):
    """The reason why the rack can't be set to the parts of each stop in turn, if there is one."""
    for ends in rack.paths:
        if sum(ends in part for part in stops[0]) > 1:
            return f"twice {' '.join(ends)}"
    for parts in stops:
        before, inserted = inserted, rack.plan(inserted, together(parts))
        if dragged := conflicts(rack, before, parts, inserted):
            return f"conflict {' '.join(dragged[0])}"
        if overloaded := rack.overloaded(inserted):
            return f"overload {overloaded[0]}"


def check_request(rack, client, inserted, command, texts, stops):
    """Returns the relays that are in afterward, and whether the request was accepted."""
    request = f"{command} {' & '.join(texts)}"
    lines, status = ask(client, request)
    pathless = [text.split() for text, part in zip(texts, stops[0]) if not part]
    reason = f"no_path {' '.join(pathless[0][:2])}" if pathless else refusal(rack, inserted, stops)
    assert status == (f"ERR {reason}" if reason else "OK"), (request, status, reason)
    seen[f"{'joined ' * (len(texts) > 1)}{command} {reason.split()[0] if reason else 'OK'}"] += 1
    if reason:
        assert not lines
        return inserted, False
    return check_change(rack, inserted, together(stops[0]), lines), True


def targets_at(rack, radio, route, step):
    """A route lists each room with the step at which the radio is in it."""
    for (left, start), (reached, end) in itertools.pairwise(route):
        if left <= step < reached:
            start, end = rack.targets_in(radio, start), rack.targets_in(radio, end)
            return {ends: (start[ends] + (end[ends] - start[ends]) * (step - left) / (reached - left))
                    .quantize(Decimal("0.01"), ROUND_HALF_UP) for ends in start}
    return rack.targets_in(radio, route[-1][1])


def check_walk(rack, client, inserted, routes):
    def parts_at(step):
        return [targets_at(rack, radio, route, step) for radio, route in routes]

    texts = [f"{radio} {route[0][1]}" + "".join(f" {(reached - left) / 10} {room}"
                                                for (left, _), (reached, room) in itertools.pairwise(route))
             for radio, route in routes]
    times = sorted({step for _, route in routes for step, _ in route})
    watcher = Client()
    watcher.ask("WATCH")
    inserted, has_started = check_request(rack, client, inserted, "WALK", texts, list(map(parts_at, times)))
    if not has_started:
        return inserted

    radios = [radio for radio, _ in routes]
    listed, status = ask(client, f"WAIT {radios[-1]}")
    notices = [[" ".join(words) for words in notice] for notice in notices_so_far(watcher)]
    assert notices.pop(0)[0] == "CHANGE"

    disturbed, held = {}, 0
    for step in range(1, times[-1] + 1):
        if reason := refusal(rack, inserted, [parts_at(step)]):
            seen[f"a step's {reason.split()[0]}"] += 1
            if step in times:
                seen["a step into a room ends its walk"] += 1
                break
            assert notices.pop(0) == [f"HELD {','.join(radios)} {step / 10} {reason}"]
            held += 1
            continue
        heading, *lines = notices.pop(0)
        assert heading == f"STEP {','.join(radios)} {step / 10}"
        targets = together(parts_at(step))
        before, inserted = inserted, check_change(rack, inserted, targets, lines)
        for ends in rack.paths:
            if ends not in targets and rack.loss(ends, before) != rack.loss(ends, inserted):
                disturbed.setdefault(ends, rack.loss(ends, before))
    assert notices == [[f"END {','.join(radios)} {reason or 'arrived'}"]]
    assert status == (f"ERR {reason}" if reason else "OK")
    assert listed == [f"HELD {held}"] * (held > 0) + [
        line for ends in rack.paths if ends in disturbed
        for line in path_lines(rack, ends, inserted, f" was {disturbed[ends]:.2f} shared")]
    for radio in radios:
        assert ask(client, f"WAIT {radio}") == (listed, status)
    seen["a walk arrives after a held step"] += held > 0 and not reason
    seen["WAIT lists several paths"] += len(disturbed) > 1
    seen["WAIT lists a path for several radios"] += len(disturbed) > 0 and len(radios) > 1
    return inserted


def check_power(rng, rack, client, inserted):
    """Turns a radio up or down, and the model's too if that's safe."""
    sender = rng.choice(list(rack.radios))
    radio = rack.radios[sender]
    was, radio["transmit_dbm"] = radio["transmit_dbm"], hundredths(rng, -20, 50)
    reply = ask(client, f"POWER {sender} {radio['transmit_dbm']}")
    if overloaded := rack.overloaded(inserted):
        assert reply == ([], f"ERR overload {overloaded[0]}"), reply
        radio["transmit_dbm"] = was
    else:
        receivers = [b if a == sender else a for a, b in rack.paths if sender in (a, b)]
        signals = [signal_line(rack, receiver, sender, inserted) for receiver in receivers]
        assert reply == ([radio_line(radio)] + signals, "OK"), reply
        seen["POWER for a radio with no path"] += not receivers
    seen[f"POWER {'overload' if overloaded else 'OK'}"] += 1


def random_setting(rng, rack):
    return {relay for relay in rack.steps if rng.random() < 0.5}


def loss_near(rng, rack, ends, setting):
    """The rack can make this loss, or one that's close to it or ties with it."""
    return max(rack.loss(ends, setting) + Decimal(rng.randint(-5, 5)) / 2, 0)


def loss_part(rng, rack, ends, setting):
    """Returns the words of one part of a LOSS, with its radios in either order, and its targets."""
    wanted = loss_near(rng, rack, ends, setting)
    return f"{' '.join(rng.sample(ends, 2))} {wanted}", {ends: wanted}


def place_part(rack, radio, room):
    return f"{radio} {room}", rack.targets_in(radio, room)


def check_parts(rack, client, inserted, command, parts):
    texts, targets = zip(*parts)
    return check_request(rack, client, inserted, command, texts, [targets])[0]


# Each of these trials draws its requests, checks them, and returns the relays that are in afterward.

def try_single_request(rng, rack, client, inserted):
    ends, room = rng.choice(rack.paths), rng.choice(list(rack.rooms))
    if rng.random() < 0.25:
        return check_parts(rack, client, inserted, "PLACE", [place_part(rack, rng.choice(ends), room)])
    return check_parts(rack, client, inserted, "LOSS", [loss_part(rng, rack, ends, random_setting(rng, rack))])


def try_joined_request(rng, rack, client, inserted):
    command, setting = rng.choice(["LOSS", "PLACE"]), random_setting(rng, rack)
    parts = [place_part(rack, rng.choice([*ends, ends[1]]), rng.choice(list(rack.rooms)))
             if command == "PLACE" else loss_part(rng, rack, ends, setting)
             for ends in rng.choices(rack.paths, k=rng.choice([2, 2, 3]))]
    return check_parts(rack, client, inserted, command, parts)


def try_loss_at_a_new_power(rng, rack, client, inserted):
    check_power(rng, rack, client, inserted)
    ends = rng.choice(rack.paths)
    wanted = loss_near(rng, rack, ends, random_setting(rng, rack))
    return check_parts(rack, client, inserted, "LOSS", [(f"{' '.join(ends)} {wanted}", {ends: wanted})])


def try_single_walk(rng, rack, client, inserted):
    """Each leg takes two steps, so half of the steps are midway between rooms."""
    radio = rng.choice(rng.choice(rack.paths))
    route = list(zip([0, 2, 4], rng.choices(list(rack.rooms), k=3)))
    return check_walk(rack, client, inserted, [(radio, route)])


def try_joined_walk(rng, rack, client, inserted):
    """Two radios whose legs take one to three steps. One of them may stand still."""
    radios = [radio for radio in rack.radios if rack.targets_in(radio, "room0")]
    routes = []
    for radio, legs in zip(rng.sample(radios, min(2, len(radios))), [rng.randint(1, 2), rng.randint(0, 2)]):
        steps = itertools.accumulate(rng.choices([1, 2, 3], k=legs), initial=0)
        routes.append((radio, [(step, rng.choice(list(rack.rooms))) for step in steps]))
    routes = rng.sample(routes, len(routes))
    return check_walk(rack, client, inserted, routes) if len(routes) > 1 else inserted


def try_one_step_walk_sometimes(rng, rack, client, inserted):
    if rng.random() >= 0.3:
        return inserted
    route = list(zip([0, 1], rng.choices(list(rack.rooms), k=2)))
    return check_walk(rack, client, inserted, [(rng.choice(rng.choice(rack.paths)), route)])


def trials_for(rack, has_walks, joined_walks):
    """Each trial starts from the relays and powers that those before it left."""
    if not rack.paths:
        return []
    counts = [(try_single_request, 30),
              (try_single_walk, 1 if has_walks else 0),
              (try_joined_request, 20 if len(rack.paths) > 1 else 0),
              (try_joined_walk, joined_walks if has_walks else 0),
              (try_loss_at_a_new_power, 10),
              (try_one_step_walk_sometimes, 1 if has_walks else 0)]
    return [trial for trial, count in counts for _ in range(count)]


def check_rack(rng, make_file, has_walks, joined_walks):
    file = make_file(rng)
    try:
        rack = Model(file)
        problem = "overloaded at rest" if rack.overloaded(set(rack.steps)) else None
    except TwoRoutes:
        problem = "two routes"
    if problem:
        seen[problem] += 1
        assert exit_code_for(file) == 2, problem
        return

    with running_server(rack):
        client, inserted = Client(), set(rack.steps)
        check_queries(rack, client, inserted)
        for trial in trials_for(rack, has_walks, joined_walks):
            inserted = trial(rng, rack, client, inserted)
        check_queries(rack, client, inserted)


# Walks take real time, so only the first racks of each kind get them.
for make_file, racks, walks, joined_walks in [(random_file, 160, 100, 1), (coarse_file, 12, 8, 2),
                                              (crowded_file, 8, 8, 8)]:
    for seed in range(racks):
        try:
            check_rack(random.Random(seed), make_file, seed < walks, joined_walks)
        except AssertionError as error:
            raise AssertionError(f"with {make_file.__name__} and seed {seed}") from error

print(dict(seen))
for outcome in ["two routes", "overloaded at rest", "a shared attenuator moves", "LOSS OK",
                "LOSS overload", "PLACE OK", "PLACE overload", "PLACE no_path", "WALK OK",
                "WALK overload", "WALK no_path", "a second look for one path",
                "a second look for several paths", "a second look at one group",
                "a second look at several groups", "WAIT lists several paths",
                "a path gives way to another part", "a step's conflict", "a walk arrives after a held step",
                "only the paths in range are weighed",
                "WAIT lists a path for several radios", "POWER OK", "POWER overload",
                "POWER for a radio with no path",
                *(f"joined {command} {outcome}" for command in ("LOSS", "PLACE", "WALK")
                  for outcome in ("OK", "twice", "conflict", "overload"))]:
    assert seen[outcome] >= 3, f"{outcome} was hardly tried"
