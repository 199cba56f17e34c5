# What the scripts share. The test runner sets PROGRAM and PORT.
import contextlib, datetime, os, socket, subprocess, time

PORT = int(os.environ["PORT"])
ACCOUNTS = ["coordinator"] + [f"driver-v{van}" for van in range(6)]
TOKENS = ",".join(f"{account}:secret-token-of-{account}" for account in ACCOUNTS)
# Far enough ahead that the real clock has no effect on the plan.
DAY = datetime.date.today() + datetime.timedelta(days=7)
WRONG_DAY = DAY - datetime.timedelta(days=7 * 365)


class Client:
    def __init__(self, account):
        self.socket = socket.create_connection(("127.0.0.1", PORT), timeout=30)
        self.file = self.socket.makefile("r")
        self.mirror = {}
        self.slowest = (0, "")
        self.send(f"AUTH secret-token-of-{account}")

    def send(self, request):
        """Returns the reply's rows by their keys, and applies any pushes to the mirror."""
        start = time.monotonic()
        self.socket.sendall(f"{request}\n".encode())
        rows = {}
        while (words := self.file.readline().split()) != ["OK"]:
            assert words and words[0] != "ERR", (request, words)
            if words[0] == "+":
                self.mirror[words[1], words[2]] = words[3:]
            elif words[0] == "-":
                del self.mirror[words[1], words[2]]
            elif words != ["SYNC"]:
                rows[words[0], words[1]] = words[2:]
        self.slowest = max(self.slowest, (time.monotonic() - start, request))
        return rows


@contextlib.contextmanager
def server(data):
    """Runs the server for the length of a `with` block, and then kills it."""
    command = [os.environ["PROGRAM"], "--listen", f"127.0.0.1:{PORT}", "--data", data]
    process = subprocess.Popen(command, env={**os.environ, "TOKENS": TOKENS}, stdout=subprocess.PIPE)
    try:
        assert process.stdout.readline().startswith(b"listening")
        yield Client("coordinator")
    finally:
        process.kill()
        process.wait()


def clock(minutes):
    return f"{minutes // 60:02}:{minutes % 60:02}"


def count(rows, flag):
    return sum(flag in details for details in rows.values())


def plan(coordinator, rng, vans, flights, delegates, day=DAY):
    """Enters a day and plans it. Returns when each flight is due."""
    coordinator.send(f"DAY {day} +01:00 40")
    for van, details in enumerate(vans):
        coordinator.send(f"VAN v{van} {details}")
    due = [rng.randrange(7 * 60, 22 * 60) for _ in range(flights)]
    for flight in range(flights):
        coordinator.send(f"FLIGHT f{flight} {clock(due[flight])}")
    for delegate in range(delegates):
        place = "wheelchair" if delegate % 40 == 0 else "seat"
        coordinator.send(f"DELEGATE d{delegate} f{delegate % flights} {rng.randrange(3)} {place}")
    coordinator.send("PLAN")
    return due


def slip(coordinator, rng, due, times):
    for _ in range(times):
        flight = rng.randrange(len(due))
        due[flight] += rng.choice([5, 10, 20, 45, 120])
        coordinator.send(f"DELAY f{flight} {clock(due[flight])}")
