"""What the scripts share. Each runs the built server on an empty database of its own."""
import json, os, subprocess, time, urllib.error, urllib.request

TOKEN = "a token for the script's admin"
PSQL = ["psql", "-qAt", "-v", "ON_ERROR_STOP=1", os.environ["DATABASE_URL"]]


def url(port):
    return os.environ["URL"] if port is None else f"http://127.0.0.1:{port}"


def send(method, path, body=None, port=None):
    request = urllib.request.Request(
        url(port) + path,
        data=None if body is None else json.dumps(body).encode(),
        method=method,
        headers={"authorization": f"Bearer {TOKEN}", "content-type": "application/json"},
    )
    try:
        reply = urllib.request.urlopen(request)
    except urllib.error.HTTPError as refusal:
        reply = refusal
    return reply.status, json.loads(reply.read() or "null")


def ok(method, path, body=None, label=None):
    began = time.monotonic()
    status, reply = send(method, path, body)
    assert status < 300, (method, path, status, reply)
    if label:
        print(f"{time.monotonic() - began:6.2f} s  {label}", flush=True)
    return reply


def wait_until(is_done):
    deadline = time.monotonic() + 60
    while not is_done():
        assert time.monotonic() < deadline, "gave up waiting"
        time.sleep(0.1)


def is_up(port):
    try:
        return urllib.request.urlopen(url(port) + "/healthz").status == 200
    except OSError:
        return False


def sql(statements):
    return subprocess.check_output([*PSQL, "-c", statements], text=True).strip()


def with_server(scene, port=None):
    settings = {"ADMIN_TOKEN": TOKEN, "PORT": str(port or os.environ["PORT"])}
    server = subprocess.Popen([os.environ["PROGRAM"]], env={**os.environ, **settings})
    try:
        wait_until(lambda: is_up(port))
        scene()
    finally:
        server.terminate()
        server.wait()
