"""Replays a trace with Python's own fractions, to find what the report should say."""
import re
from collections import Counter, defaultdict, deque, namedtuple
from fractions import Fraction
from math import inf

Message = namedtuple("Message", "sender recipient is_work shares fate notice", defaults=[None] * 2)


class Job(dict):
    """Each order's share in a job. `hops` has the length of each one's own chain."""

    def __init__(self, shares, hops):
        super().__init__(shares)
        self.hops = hops


class Ledger:
    """Follows every share through a trace. Each method takes one kind of line, as in EVENTS."""

    def __init__(self, scenario):
        self.origins = {order["name"]: order["origin"] for order in scenario["orders"]}
        self.queues = defaultdict(deque)  # the shares in each job at each service
        self.messages = {}  # all that were ever sent, by label
        self.accepted, self.moved = set(), set()
        self.returned, self.ended_at, self.announced = {}, {}, set()
        self.down = set()
        self.batch = set()  # the orders that go on from the batch that finished last
        self.hops = Counter()  # the longest chain of each order in that batch
        self.unsent = Counter()  # what that batch has yet to pass on
        self.services = {service["name"]: service for service in scenario["services"]}
        self.heard_at = defaultdict(dict)  # when each service heard of each cancelled order
        self.notified = set()  # each service and order for which a notice was accepted
        self.word = {}  # the cancelled orders that each message's latest copy has word of
        self.may_hear = set()  # each service and order that the last copy accepted may have told of
        self.shortfalls = defaultdict(Counter)  # by order, what each service declined or dropped

    def read(self, line):
        tick, text = re.fullmatch(r"\[(\d+)\] (.*)", line).groups()
        self.now = int(tick)
        [(handle, found)] = [
            (handle, found) for form, handle in EVENTS if (found := re.fullmatch(form, text))
        ]
        if handle is not Ledger.send:
            assert not any(self.unsent.values()), f"credit was created or lost before: {line}"
            self.may_hear = set()
        handle(self, *found.groups())

    def start(self, service, order):
        assert service == self.origins[order] and order not in self.returned
        self.queues[service].append(Job({order: 1}, {order: 0}))
        self.returned[order] = 0

    def finish(self, service, count):
        self.unsent, self.hops = Counter(), Counter()
        for _ in range(int(count)):
            job = self.queues[service].popleft()
            self.unsent.update(job)
            self.hops |= Counter({order: job.hops[order] for order in job})
        started_at = self.now - self.services[service].get("work_ticks", 1)
        heard_at = self.heard_at[service]
        assert all(heard_at.get(order, started_at) >= started_at for order in self.unsent)
        self.batch = set(self.unsent) - heard_at.keys() - self.declined_by(service)

    def takers(self, route):
        return {order for order in self.batch if self.hops[order] < route.get("max_hops", inf)}

    def declined_by(self, service):
        return set(self.services[service].get("declines", []))

    def cancel(self, service, order):
        assert service == self.origins[order] and self.returned[order] < 1
        assert order not in self.heard_at[service]
        self.heard_at[service][order] = self.now

    def notify(self, label, sender, recipient, order):
        assert sender == self.origins[order] != recipient and label not in self.messages
        assert self.heard_at[sender][order] == self.now
        self.messages[label] = Message(sender, recipient, False, {}, notice=order)

    def drop_waiting(self, service, order, amount):
        """The jobs that wait are the newest, so their shares have to add up to the amount."""
        for job in reversed(self.queues[service]):
            if amount > 0:
                amount -= job.pop(order, 0)
        assert amount == 0
        self.queues[service] = deque(job for job in self.queues[service] if job)

    def send(self, label, sender, recipient, kind, contents, fate):
        pairs = (share.split(" of ") for share in contents.split(", "))
        shares = {order: Fraction(amount) for amount, order in pairs}
        assert all(amount > 0 for amount in shares.values()) and label not in self.messages
        is_work = kind == "work with"
        job = Job(shares, {order: self.hops[order] + 1 for order in shares})
        self.messages[label] = Message(sender, recipient, is_work, job, fate)
        if is_work:
            routes = [way for way in self.services[sender]["sends"] if way["to"] == recipient]
            assert shares.keys() in map(self.takers, routes) and not fate
        else:
            [(order, amount)] = shares.items()
            assert self.origins[order] == recipient
            if (sender, order) in self.may_hear:
                self.heard_at[sender].setdefault(order, self.now)
            assert fate != "dropped" or order in self.heard_at[sender]
            if fate == "dropped" and not self.unsent[order]:
                return self.drop_waiting(sender, order, amount)
            assert (fate == "declined") == (order in self.declined_by(sender))
        self.unsent.subtract(shares)

    def accept(self, service, label):
        message = self.messages[label]
        assert service == message.recipient and label not in self.accepted
        self.accepted.add(label)
        if message.is_work:
            self.queues[service].append(Job(message.shares, message.shares.hops))
            # The trace doesn't say which copy this was. If it had word, a drop comes next.
            self.may_hear = {(service, order) for order in self.word.get(label, [])}
            return
        if message.notice:
            assert (service, message.notice) not in self.notified
            self.notified.add((service, message.notice))
            self.heard_at[service].setdefault(message.notice, self.now)
        for order, amount in message.shares.items():
            self.returned[order] += amount
            if message.fate:
                self.shortfalls[order][message.sender, message.fate] += amount
            if self.returned[order] == 1:
                self.ended_at[order] = self.now

    def ignore(self, service, label):
        assert service == self.messages[label].recipient and label in self.accepted

    def announce(self, service, order):
        assert service == self.origins[order] and self.ended_at[order] == self.now
        assert order not in self.announced
        self.announced.add(order)

    def send_again(self, label):
        message = self.messages[label]
        self.word[label] = message.shares.keys() & self.heard_at[message.sender].keys()

    def move(self, label, standby):
        message = self.messages[label]
        assert message.is_work and label not in self.accepted and label not in self.moved
        assert message.recipient in self.down and not {message.sender, standby} & self.down
        routes = self.services[message.sender]["sends"]
        assert (message.recipient, standby) in [(way["to"], way.get("standby")) for way in routes]
        self.messages[label] = message._replace(recipient=standby)
        self.moved.add(label)
        self.send_again(label)

    def lose(self, label):
        assert label in self.messages

    def lose_acknowledgment(self, label):
        assert label in self.accepted

    def crash(self, service):
        assert service not in self.down
        self.down.add(service)

    def restart(self, service):
        self.down.remove(service)

    def load(self):
        """The number of unfinished jobs, and of messages that are still to be accepted."""
        return sum(map(len, self.queues.values())) + len(self.messages) - len(self.accepted)

    def status(self, order):
        if order not in self.returned:
            return "not placed"
        if self.returned[order] == 1:
            ending = "cancelled" if self.shortfalls[order] else "complete"
            return f"{ending} at tick {self.ended_at[order]}"
        mark = "cancelling, " if order in self.heard_at[self.origins[order]] else ""
        return f"{mark}{1 - self.returned[order]} outstanding"

    def shortfall_lines(self, order):
        """The lines that should give an order's declined and dropped totals so far, in sequence."""
        return [
            f"  {self.shortfalls[order][service, fate]} {fate} by {service}"
            for service in self.services
            for fate in ("declined", "dropped")
            if (service, fate) in self.shortfalls[order]
        ]

    def places(self, order):
        """The lines that should say where the order's credit is, sorted."""
        amounts = Counter()
        for service, queue in self.queues.items():
            amounts[f"held by {self.name(service)}"] += sum(job.get(order, 0) for job in queue)
        for label, message in self.messages.items():
            if label not in self.accepted:
                verb = "going" if message.is_work else "returning"
                place = f"{verb} from {self.name(message.sender)} to {self.name(message.recipient)}"
                amounts[place] += message.shares.get(order, 0)

        assert sum(amounts.values()) == 1 - self.returned.get(order, 1), order
        return sorted(f"  {amount} {place}" for place, amount in amounts.items() if amount)

    def name(self, service):
        return f"{service} (down)" if service in self.down else service


EVENTS = [
    (r"(\S+) starts (\S+)", Ledger.start),
    (r"(\S+) finishes (\d+) jobs?", Ledger.finish),
    (r"((\S+)#\d+) goes to (\S+): (work with|return of) (.*?)(?:, (declined|dropped))?", Ledger.send),
    (r"(\S+) cancels (\S+)", Ledger.cancel),
    (r"((\S+)#\d+) goes to (\S+): notice that (\S+) is cancelled", Ledger.notify),
    (r"(\S+) accepts (\S+)", Ledger.accept),
    (r"(\S+) ignores a repeat of (\S+)", Ledger.ignore),
    (r"(\S+) has all of (\S+) back", Ledger.announce),
    (r"(\S+) is sent again", Ledger.send_again),
    (r"(\S+) goes to (\S+) instead", Ledger.move),
    (r"(\S+) is lost", Ledger.lose),
    (r"the acknowledgment of (\S+) is lost", Ledger.lose_acknowledgment),
    (r"(\S+) crashes", Ledger.crash),
    (r"(\S+) restarts", Ledger.restart),
]
