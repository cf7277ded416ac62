"""What the scripts in this folder share: starting the built server, and calling it as the page would."""
import contextlib, http.client, json, os, re, subprocess, tempfile, time

PORT = int(os.environ["PORT"])
ADMIN = {"email": "admin@example.com", "password": "a-password"}
slowest = {}  # The seconds that each route's slowest call took.


class Person:
    """Each number has a loopback address of its own, since the server limits how many join from one."""

    def __init__(self, number):
        self.headers = {"content-type": "application/json"}
        self.source = (f"127.0.{number}.1", 0)

    def call(self, route, **arguments):
        connection = http.client.HTTPConnection("127.0.0.1", PORT, 60, self.source)
        started = time.monotonic()
        connection.request("POST", f"/_calls/{route}", json.dumps(arguments), self.headers)
        reply = connection.getresponse()
        body = reply.read()
        slowest[route] = max(slowest.get(route, 0), time.monotonic() - started)
        assert reply.status == 200, (route, reply.status, body)
        if cookies := reply.headers.get_all("set-cookie"):
            self.headers["cookie"] = "; ".join(cookie.split(";")[0] for cookie in cookies)
        return json.loads(body)


def set_up_school(zone):
    """Returns the admin."""
    admin = Person(0)
    admin.call("account/sign_in", **ADMIN)
    admin.call("school/update", change={"was": None, "now": {"name": "Maple", "zone": zone}})
    return admin


def wait_for(log, pattern):
    for _ in range(3000):
        log.seek(0)
        if found := re.search(pattern, log.read()):
            return found
        time.sleep(0.01)
    raise TimeoutError(pattern)


@contextlib.contextmanager
def running(**mail_settings):
    """Runs the server with no data, and gives its log."""
    with tempfile.TemporaryDirectory() as folder, open(f"{folder}/log", "a") as output:
        settings = {"DATA": f"{folder}/data", "ADMIN_EMAIL": ADMIN["email"], "ADMIN_PASSWORD": ADMIN["password"]}
        environment = os.environ | settings | mail_settings
        server = subprocess.Popen(os.environ["PROGRAM"], env=environment, stdout=output, stderr=output)
        try:
            with open(output.name) as log:
                wait_for(log, "listening on")
                yield log
        finally:
            server.terminate()
            server.wait()
