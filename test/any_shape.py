#!/usr/bin/env python3
"""Predicts the built server's replies with a plain model, on racks that are cabled at random."""
import collections
import itertools
import random
from decimal import ROUND_HALF_UP, Decimal

from support.harness import Client, exit_code_for, relays_in, running_server
from support.shapes import Model, TwoRoutes, coarse_file, random_file

seen = collections.Counter()


def path_lines(rack, ends, inserted, remark=""):
    return [f"PATH {ends[0]} {ends[1]} {rack.loss(ends, inserted):.2f}{remark}"] + [
        # Adding 0 turns a -0 into a 0.
        f"SIGNAL {receiver} {rack.strength(receiver, sender, inserted) + 0:.2f} from {sender}"
        for receiver, sender in (ends, ends[::-1])]


def ask(client, request):
    lines, status = client.ask(request)
    return [" ".join(words) for words in lines], status


def check_queries(rack, client, inserted):
    assert relays_in(client) == inserted
    paths = [line for ends in rack.paths for line in path_lines(rack, ends, inserted)]
    assert ask(client, "PATHS") == (paths, "OK")
    for a, b in itertools.product(rack.radios, repeat=2):
        expected = [], f"ERR no_path {a} {b}"
        if (a, b) in rack.routes:
            parts = [f"PART {part[0]} {part[1]} {rack.part_loss(part, inserted):.2f}"
                     for part in rack.routes[a, b]]
            expected = parts + path_lines(rack, (a, b) if (a, b) in rack.paths else (b, a), inserted), "OK"
        assert ask(client, f"PARTS {a} {b}") == expected, (a, b)


def shared_groups(rack, ends):
    return sum(len(paths) > 1 and ends in paths for paths, _ in rack.groups)


def check_is_close_or_nearest(rack, after, ends, wanted):
    """This tries every setting of the path's relays, and uses no plan."""
    made = rack.loss(ends, after)
    losses = [rack.loss(ends, set()) + added for added in rack.settings(rack.relays_on[ends])]
    assert abs(made - wanted) <= 1 or made == min(losses, key=lambda it: (abs(it - wanted), -it))


def check_moves_were_needed(rack, before, after, ends, wanted):
    """No shared attenuator could have moved less and served the path as well. This uses no plan."""
    def rank(loss):
        return abs(loss - wanted), -loss

    own = dict(rack.groups).get((ends,), [])
    for paths, relays in rack.groups:
        was, now = rack.added(before & set(relays)), rack.added(after & set(relays))
        if len(paths) > 1 and was != now:
            rest = rack.loss(ends, after - set(relays + own))
            for less, rival in itertools.product(rack.settings(relays), rack.settings(own)):
                if was <= less < now or now < less <= was:
                    assert rank(rack.loss(ends, after)) < rank(rest + less + rival), (relays, was, less, now)


def check_change(rack, before, targets, lines):
    """Checks the report of one change, and returns the relays that are in after it."""
    planned, inserted = rack.plan(before, targets), set(before)
    switches = list(itertools.takewhile(lambda line: line.startswith("SWITCH "), lines))
    for line in switches:
        _, attenuator, number, position = line.split()
        relay = (attenuator, int(number))
        assert (relay in inserted) == (position == "out"), line
        inserted ^= {relay}
        assert not rack.overloaded(inserted), line

    # Two patterns can make the same loss, so it's each group's loss that has to be as planned.
    for paths, relays in rack.groups:
        was, now = before & set(relays), inserted & set(relays)
        assert rack.added(now) == rack.added(planned & set(relays)), (targets, relays, lines)
        assert now == was or rack.added(now) != rack.added(was), lines
        seen["a shared attenuator moves"] += now != was and len(paths) > 1
    assert not switches or any(rack.loss(ends, inserted) != rack.loss(ends, before) for ends in targets)

    first = rack.first_choice(before, targets)
    first_stands = all(rack.added(first & set(relays)) == rack.added(inserted & set(relays))
                       for _, relays in rack.groups)
    most_shared = max(shared_groups(rack, ends) for ends in targets)
    if not first_stands:
        seen[f"a second look for {'several paths' if len(targets) > 1 else 'one path'}"] += 1
        seen[f"a second look at {'several groups' if most_shared > 1 else 'one group'}"] += 1
    if len(targets) == 1:
        [(ends, wanted)] = targets.items()
        if most_shared <= 1:
            check_is_close_or_nearest(rack, inserted, ends, wanted)
        # Each group gets one second look, so a later one can make an earlier one's move needless.
        if most_shared <= 1 or first_stands:
            check_moves_were_needed(rack, before, inserted, ends, wanted)

    expected = []
    for ends in rack.paths:
        was = rack.loss(ends, before)
        if ends in targets or was != rack.loss(ends, inserted):
            cause = f"wanted {targets[ends]:.2f}" if ends in targets else "shared"
            expected += path_lines(rack, ends, inserted, f" was {was:.2f} {cause}")
    assert lines[len(switches):] == expected, (lines, expected)
    return inserted


def refusal(rack, inserted, stops):
    """The reason why the rack can't be set to each of these targets in turn, if there is one."""
    for targets in stops:
        inserted = rack.plan(inserted, targets)
        if overloaded := rack.overloaded(inserted):
            return f"overload {overloaded[0]}"


def check_request(rack, client, inserted, request, stops):
    """Returns the relays that are in afterward, and whether the request was accepted."""
    lines, status = ask(client, request)
    command, *words = request.split()
    reason = refusal(rack, inserted, stops) if stops[0] else f"no_path {words[0]} {words[1]}"
    assert status == (f"ERR {reason}" if reason else "OK"), (request, status, reason)
    seen[f"{command} {reason.split()[0] if reason else 'OK'}"] += 1
    if reason:
        assert not lines
        return inserted, False
    return check_change(rack, inserted, stops[0], lines), True


def check_walk(rack, client, inserted, radio, rooms):
    """Each leg takes two steps, so half of the steps are midway between rooms."""
    stops = [rack.targets_in(radio, room) for room in rooms]
    watcher = Client()
    watcher.ask("WATCH")
    request = f"WALK {radio} {' 0.2 '.join(rooms)}"
    inserted, has_started = check_request(rack, client, inserted, request, stops)
    if not has_started:
        return inserted

    listed, status = ask(client, f"WAIT {radio}")
    notices = []
    for line in ask(watcher, "WATCH")[0]:
        if line.split()[1] in ("CHANGE", "STEP", "END"):
            notices.append([])
        notices[-1].append(line.removeprefix("* "))
    assert notices.pop(0)[0] == "CHANGE"

    disturbed = {}
    for step in range(1, 2 * len(rooms) - 1):
        start, end = stops[step // 2], stops[(step + 1) // 2]
        targets = {ends: ((start[ends] + end[ends]) / 2).quantize(Decimal("0.01"), ROUND_HALF_UP)
                   for ends in start}
        if reason := refusal(rack, inserted, [targets]):
            break
        heading, *lines = notices.pop(0)
        assert heading == f"STEP {radio} {step / 10}"
        before, inserted = inserted, check_change(rack, inserted, targets, lines)
        for ends in rack.paths:
            if ends not in targets and rack.loss(ends, before) != rack.loss(ends, inserted):
                disturbed.setdefault(ends, rack.loss(ends, before))
    assert notices == [[f"END {radio} {reason or 'arrived'}"]]
    assert status == (f"ERR {reason}" if reason else "OK")
    assert listed == [line for ends in rack.paths if ends in disturbed
                      for line in path_lines(rack, ends, inserted, f" was {disturbed[ends]:.2f} shared")]
    assert ask(client, f"WAIT {radio}") == (listed, status)
    seen["WAIT lists several paths"] += len(disturbed) > 1
    return inserted


def check_rack(rng, make_file, has_walk):
    file = make_file(rng)
    try:
        rack = Model(file)
        problem = "overloaded at rest" if rack.overloaded(set(rack.steps)) else None
    except TwoRoutes:
        problem = "two routes"
    if problem:
        seen[problem] += 1
        assert exit_code_for(file) == 2, problem
        return

    with running_server(rack):
        client, inserted = Client(), set(rack.steps)
        check_queries(rack, client, inserted)
        for _ in range(30 if rack.paths else 0):
            ends, room = rng.choice(rack.paths), rng.choice(list(rack.rooms))
            if rng.random() < 0.25:
                radio = rng.choice(ends)
                request, targets = f"PLACE {radio} {room}", rack.targets_in(radio, room)
            else:
                # The rack can make this loss, or one that's close to it or ties with it.
                setting = {relay for relay in rack.steps if rng.random() < 0.5}
                wanted = max(rack.loss(ends, setting) + Decimal(rng.randint(-5, 5)) / 2, 0)
                request, targets = f"LOSS {' '.join(rng.sample(ends, 2))} {wanted}", {ends: wanted}
            inserted, _ = check_request(rack, client, inserted, request, [targets])
        if has_walk and rack.paths:
            radio = rng.choice(rng.choice(rack.paths))
            inserted = check_walk(rack, client, inserted, radio, rng.choices(list(rack.rooms), k=3))
        check_queries(rack, client, inserted)


for make_file, racks, walks in (random_file, 160, 100), (coarse_file, 12, 8):
    for seed in range(racks):
        try:
            check_rack(random.Random(seed), make_file, has_walk=seed < walks)
        except AssertionError as error:
            raise AssertionError(f"with {make_file.__name__} and seed {seed}") from error

print(dict(seen))
for outcome in ["two routes", "overloaded at rest", "a shared attenuator moves", "LOSS OK",
                "LOSS overload", "PLACE OK", "PLACE overload", "PLACE no_path", "WALK OK",
                "WALK overload", "WALK no_path", "a second look for one path",
                "a second look for several paths", "a second look at one group",
                "a second look at several groups", "WAIT lists several paths"]:
    assert seen[outcome] >= 3, f"{outcome} was hardly tried"
