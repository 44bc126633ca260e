"""A plain model that predicts the server's choices, from a rack file and the written rules alone."""
import itertools


class TwoRoutes(Exception):
    pass


class Model:
    """A part is (kind, name, fixed loss), and a relay is (attenuator, number)."""

    def __init__(self, file):
        self.file = file
        self.radios = {radio["name"]: radio for radio in file["radios"]}
        self.rooms = {room["name"]: room["loss_db"] for room in file["rooms"]}
        self.steps = {(it["name"], number): step for it in file["attenuators"]
                      for number, step in enumerate(it["steps_db"], 1)}
        self.routes = {(source, end): parts for source in self.radios
                       for end, parts in self.trace(source, set()) if end in self.radios}
        self.paths = [ends for ends in itertools.combinations(self.radios, 2) if ends in self.routes]
        self.relays_on = {ends: {relay for relay in self.steps for part in parts if part[1] == relay[0]}
                          for ends, parts in self.routes.items()}

        self.fixed = {ends: sum(part[2] for part in parts) for ends, parts in self.routes.items()}
        self.tables = {}

        # Attenuators that are on exactly the same paths act as one.
        groups = {}
        for relay in self.steps:
            paths = tuple(ends for ends in self.paths if relay in self.relays_on[ends])
            groups.setdefault(paths, []).append(relay)
        self.groups = sorted(groups.items(),
                             key=lambda it: (-len(it[0]), -min(self.steps[relay] for relay in it[1])))

    def trace(self, port, reached):
        """Yields each port that a signal enters after it leaves by this one, with the parts between."""
        for cable in self.file["cables"]:
            if port in (cable["from"], cable["to"]):
                entry = cable["to"] if port == cable["from"] else cable["from"]
                if entry in reached:
                    raise TwoRoutes
                reached.add(entry)
                passed = [("cable", f"{cable['from']}~{cable['to']}", cable["loss_db"])]
                yield entry, passed
                for way_out, part in self.ways_through(entry):
                    for end, parts in self.trace(way_out, reached):
                        yield end, passed + [part] + parts

    def ways_through(self, port):
        name, _, side = port.partition(".")
        for it in self.file["attenuators"]:
            if it["name"] == name:
                yield f"{name}.{'b' if side == 'a' else 'a'}", ("attenuator", name, it["insertion_loss_db"])
        for it in self.file["splitters"]:
            for number, loss in enumerate(it["leg_loss_db"] if it["name"] == name else [], 1):
                if side in ("common", str(number)):
                    way_out = f"{name}.{number if side == 'common' else 'common'}"
                    yield way_out, ("splitter", f"{name}.{number}", loss)

    def added(self, relays):
        return sum(self.steps[relay] for relay in relays)

    def settings(self, relays):
        """Each loss that these relays can make, with the ones that are in for it."""
        key = tuple(relays)
        if key not in self.tables:
            settings = {0: set()}
            for relay in relays:
                settings |= {made + self.steps[relay]: it | {relay} for made, it in settings.items()}
            self.tables[key] = settings
        return self.tables[key]

    def part_loss(self, part, inserted):
        return part[2] + self.added(relay for relay in inserted if relay[0] == part[1])

    def loss(self, ends, inserted):
        return self.fixed[ends] + self.added(inserted & self.relays_on[ends])

    def strength(self, receiver, sender, inserted):
        return self.radios[sender]["transmit_dbm"] - self.loss((sender, receiver), inserted)

    def overloaded(self, inserted):
        """The receivers that hear more milliwatts in all than they can take."""
        return [name for name, radio in self.radios.items() if 1 < sum(
            10 ** (float(self.strength(name, sender, inserted) - radio["max_input_dbm"]) / 10)
            for sender, receiver in self.routes if receiver == name)]

    def targets_in(self, radio, room):
        return {ends: wanted for ends in self.paths for name, wanted in self.rooms[room].items()
                if set(ends) == {radio, name}}

    def plan(self, before, targets):
        after = self.plan_once(before, targets)
        in_range = {ends: wanted for ends, wanted in targets.items()
                    if self.loss(ends, set()) <= wanted <= self.loss(ends, set(self.steps))}
        if in_range == targets or self.is_close(after, in_range):
            return after
        again = self.set_own(self.plan_once(before, in_range), targets)
        return again if self.worst_miss(again, in_range) < self.worst_miss(after, in_range) else after

    def worst_miss(self, inserted, targets):
        return max(abs(self.loss(ends, inserted) - wanted) for ends, wanted in targets.items())

    def plan_once(self, before, targets):
        first = self.first_choice(before, targets)
        if self.is_close(first, targets):
            return first
        after = first
        for paths, relays in reversed(self.groups):
            asked = {ends: targets[ends] for ends in paths if ends in targets}
            if len(paths) > 1 and not self.is_close(after, asked):
                after = self.second_look(before, after, relays, asked)
        return self.unless_worse(before, after, targets)

    def is_close(self, inserted, targets):
        return all(abs(self.loss(ends, inserted) - wanted) <= 1 for ends, wanted in targets.items())

    def second_look(self, before, after, relays, asked):
        def rank(setting):
            made, was = self.added(setting & set(relays)), self.added(before & set(relays))
            return (self.worst_miss(setting, asked),
                    -sum(self.loss(ends, setting) for ends in asked), abs(made - was), -made)

        return min((self.set_own(after - set(relays) | setting, asked)
                    for setting in self.settings(relays).values()), key=rank)

    def first_choice(self, before, targets):
        after = self.set_groups(before, targets, self.groups)
        while (eased := self.ease_back(before, after, targets)) != after:
            after = eased
        return self.unless_worse(before, after, targets)

    def ease_back(self, before, after, targets):
        """Tries each shared group one setting nearer to where it was."""
        for paths, relays in self.groups:
            was, now = self.added(before & set(relays)), self.added(after & set(relays))
            if len(paths) > 1 and was != now:
                settings = self.settings(relays)
                losses = sorted(settings)
                back = settings[losses[losses.index(now) + (1 if was > now else -1)]]
                after = self.unless_worse(after - set(relays) | back, after, targets)
        return after

    def unless_worse(self, shared, rival, targets):
        """Sets the paths' own groups to suit `shared`, but returns the rival if a target prefers it."""
        setting = self.set_own(shared, targets)
        for ends, wanted in targets.items():
            made, other = self.loss(ends, setting), self.loss(ends, rival)
            if (abs(other - wanted), -other) < (abs(made - wanted), -made):
                return rival
        return setting

    def set_own(self, shared, targets):
        return self.set_groups(shared, targets, [it for it in self.groups if len(it[0]) == 1])

    def set_groups(self, before, targets, groups):
        """Sets each group in turn, from the most shared, by trying every loss that it can make."""
        after = set(before)
        for index, (paths, relays) in enumerate(groups):
            asked = [ends for ends in paths if ends in targets]
            if not asked:
                continue

            # What this group would have to add to each path, with the later groups all out or all in.
            later = {relay for _, others in groups[index + 1:] for relay in others}
            rest, present = after - set(relays), self.added(after & set(relays))
            most = min(targets[ends] - self.loss(ends, rest - later) for ends in asked)
            least = max(targets[ends] - self.loss(ends, rest | later) for ends in asked)

            def rank(made):
                miss = max(0, least - made, made - most)
                return miss, 0 if miss else abs(made - present), -made

            settings = self.settings(relays)
            after = rest | settings[min(settings, key=rank)]
        return after
