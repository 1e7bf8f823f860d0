"""Starts the built server for a script, and calls it as the page would."""
import json, os, random, re, socket, subprocess, tempfile, time, urllib.error, urllib.request, uuid

PASSWORD = "a-long-password"
slowest = {}


class Refused(Exception):
    pass


class Client:
    def __init__(self, site):
        self.site, self.cookie = site, ""

    def call(self, route, **arguments):
        headers = {"content-type": "application/json", "origin": self.site, "cookie": self.cookie,
                   "idempotency-key": str(uuid.uuid4())}
        body, began = json.dumps(arguments).encode(), time.monotonic()
        request = urllib.request.Request(f"{self.site}/_calls/{route}", body, headers)
        try:
            reply = urllib.request.urlopen(request, timeout=60)
        except urllib.error.HTTPError as error:
            raise Refused(f"{route}: {error.code} {error.read()}") from None
        self.cookie = reply.headers.get("set-cookie", self.cookie).split(";")[0]
        slowest[route] = max(slowest.get(route, 0), time.monotonic() - began)
        return json.loads(reply.read() or "null")


def wait_for(find):
    for _ in range(300):
        if found := find():
            return found
        time.sleep(0.1)
    raise SystemExit("gave up waiting for the server")


def made_up_names(count):
    rng, names = random.Random(1), {}
    while len(names) < count:
        word = "".join(rng.choice("bcdfghklmnprstvw") + rng.choice("aeiou") for _ in range(4))
        direction = rng.choice(["", "North ", "S ", "N.W. "])
        ending = rng.choice(["Road", "Lane", "Street", "Hill Court"])
        names[f"{direction}{word.title()} {ending}"] = True
    return list(names)


def join(site, log, name):
    client, start = Client(site), len(log())
    details = {"name": name, "email": f"{name}@example.com", "password": PASSWORD}
    client.call("account/join", **details)
    code = wait_for(lambda: re.search(r"mail: +(\w+-\w+-\w+)\n", log()[start:]))
    client.call("account/join", code=code[1], **details)
    return client


def gather(site, log):
    """Returns a registrar, a developer and a dispatcher."""
    registrar, ann, dee = Client(site), join(site, log, "ann"), join(site, log, "dee")
    registrar.call("account/sign_in", email="registrar@example.com", password=PASSWORD)
    dee_id = next(it["id"] for it in registrar.call("people/list") if it["name"] == "dee")
    registrar.call("people/set_role", id=dee_id, role="dispatcher")
    return registrar, ann, dee


def is_listening(port):
    with socket.socket() as probe:
        return probe.connect_ex(("127.0.0.1", port)) == 0


def play(scene):
    """Runs a scene on a new server, and prints how long each kind of call took at worst."""
    slowest.clear()
    with tempfile.TemporaryDirectory() as folder, open(f"{folder}/log", "w") as output:
        port = int(os.environ["PORT"])
        settings = {"DATA": f"{folder}/data", "SMTP": "log",
                    "ADMIN_EMAIL": "registrar@example.com", "ADMIN_PASSWORD": PASSWORD}
        server = subprocess.Popen([os.environ["PROGRAM"]], env=os.environ | settings,
                                  stdout=output, stderr=output)
        try:
            wait_for(lambda: is_listening(port))
            scene(*gather(f"http://127.0.0.1:{port}", lambda: open(f"{folder}/log").read()))
        except BaseException:
            print(open(f"{folder}/log").read()[-2000:])
            raise
        finally:
            server.terminate()
            server.wait()

    for route, seconds in slowest.items():
        print(f"{route}: {seconds * 1000:.0f} ms")
