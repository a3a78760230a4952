"""Runs the built server for a script, on an empty database of its own, and talks to both."""
import contextlib, json, os, subprocess, time, urllib.error, urllib.request

TOKEN = "a token for the script's admin"
PSQL = ["psql", "-qAt", "-v", "ON_ERROR_STOP=1", os.environ["DATABASE_URL"]]


def tcp_port(copy):
    """The copies of the server are numbered from 0."""
    return int(os.environ["PORT"]) + copy


def url(copy):
    return f"http://127.0.0.1:{tcp_port(copy)}"


def send(method, path, body=None, copy=0):
    request = urllib.request.Request(
        url(copy) + path,
        data=None if body is None else json.dumps(body).encode(),
        method=method,
        headers={"authorization": f"Bearer {TOKEN}", "content-type": "application/json"},
    )
    try:
        reply = urllib.request.urlopen(request)
    except urllib.error.HTTPError as refusal:
        reply = refusal
    return reply.status, json.loads(reply.read() or "null")


def report(seconds, label):
    print(f"{seconds:6.2f} s  {label}", flush=True)


def time_since(began, label=None):
    seconds = time.monotonic() - began
    if label:
        report(seconds, label)
    return seconds


def ok(method, path, body=None, label=None):
    began = time.monotonic()
    status, reply = send(method, path, body)
    assert status < 300, (method, path, status, reply)
    time_since(began, label)
    return reply


def wait_until(is_done):
    deadline = time.monotonic() + 60
    while not is_done():
        assert time.monotonic() < deadline, "gave up waiting"
        time.sleep(0.1)


def is_up(copy):
    try:
        return urllib.request.urlopen(url(copy) + "/healthz").status == 200
    except OSError:
        return False


def sql(statements):
    return subprocess.check_output([*PSQL, "-c", statements], text=True).strip()


@contextlib.contextmanager
def lines_locked(ship):
    """A replan of the ship then reads and plans, and waits where it would replace a line."""
    with subprocess.Popen(PSQL, stdin=subprocess.PIPE, stdout=subprocess.PIPE, text=True) as holder:
        locked = f"select from line where ship_id = {ship.id} for update"
        print(f"begin; select count(*) from ({locked}) locked;", file=holder.stdin, flush=True)
        assert int(holder.stdout.readline()) > 0
        yield


def wait_until_held_up():
    """Waits until a transaction is waiting for a lock, and returns its id."""
    waiting = "from pg_stat_activity where datname = current_database() and wait_event_type = 'Lock'"
    wait_until(lambda: sql(f"select count(*) {waiting}") != "0")
    return sql(f"select backend_xid {waiting}")


def with_server(scene, copy=0):
    settings = {"ADMIN_TOKEN": TOKEN, "PORT": str(tcp_port(copy))}
    server = subprocess.Popen([os.environ["PROGRAM"]], env={**os.environ, **settings})
    try:
        wait_until(lambda: is_up(copy))
        scene()
    finally:
        server.terminate()
        server.wait()
