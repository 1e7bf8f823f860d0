"""Drives the built server with far more than a town would have: 5,000 streets in one dispatch
area, and 300 open proposals. It prints how long each kind of call took at worst."""
import json, os, random, re, socket, subprocess, tempfile, time, urllib.error, urllib.request, uuid

STREETS, PROPOSALS, PASSWORD = 5000, 300, "a-long-password"
slowest = {}


class Client:
    def __init__(self, site):
        self.site, self.cookie = site, ""

    def call(self, route, **arguments):
        headers = {"content-type": "application/json", "origin": self.site, "cookie": self.cookie,
                   "idempotency-key": str(uuid.uuid4())}
        body, began = json.dumps(arguments).encode(), time.monotonic()
        request = urllib.request.Request(f"{self.site}/_calls/{route}", body, headers)
        try:
            reply = urllib.request.urlopen(request, timeout=60)
        except urllib.error.HTTPError as error:
            raise SystemExit(f"{route}: {error.code} {error.read()}")
        self.cookie = reply.headers.get("set-cookie", self.cookie).split(";")[0]
        slowest[route] = max(slowest.get(route, 0), time.monotonic() - began)
        return json.loads(reply.read() or "null")


def wait_for(find):
    for _ in range(300):
        if found := find():
            return found
        time.sleep(0.1)
    raise SystemExit("gave up waiting for the server")


def made_up_names(count):
    rng, names = random.Random(1), {}
    while len(names) < count:
        word = "".join(rng.choice("bcdfghklmnprstvw") + rng.choice("aeiou") for _ in range(4))
        direction = rng.choice(["", "North ", "S ", "N.W. "])
        ending = rng.choice(["Road", "Lane", "Street", "Hill Court"])
        names[f"{direction}{word.title()} {ending}"] = True
    return list(names)


def join(site, log, name):
    client, start = Client(site), len(log())
    details = {"name": name, "email": f"{name}@example.com", "password": PASSWORD}
    client.call("account/join", **details)
    code = wait_for(lambda: re.search(r"mail: +(\w+-\w+-\w+)\n", log()[start:]))
    client.call("account/join", code=code[1], **details)
    return client


def run_town(site, log):
    registrar, ann, dee = Client(site), join(site, log, "ann"), join(site, log, "dee")
    registrar.call("account/sign_in", email="registrar@example.com", password=PASSWORD)
    dee_id = next(it["id"] for it in registrar.call("people/list") if it["name"] == "dee")
    registrar.call("people/set_role", id=dee_id, role="dispatcher")

    area, names = registrar.call("areas/add", name="Metro"), made_up_names(STREETS + PROPOSALS)
    for at in range(0, STREETS, 1000):
        batch = names[at:at + 1000]
        registrar.call("pasted_lists/preview", area_id=area, text="\n".join(batch))
        registrar.call("streets/record", area_id=area, names=batch)

    plans = {"development": "Sprawl", "location": "Everywhere", "meaning": ""}
    for name in names[STREETS:]:
        ann.call("proposals/propose", area_id=area, name=name, plans=plans)

    assert ann.call("name_check/check", area_id=area, text=names[0])["refusal"]
    assert len(dee.call("desk/load")["open"]) == PROPOSALS
    ready = next(it for it in registrar.call("proposals/list") if it["stage"] == "ready")
    docket = registrar.call("case_files/open", id=ready["id"])["docket"]
    registrar.call("decisions/approve", seen=docket, note="")
    assert len(ann.call("streets/register", area_id=area)["streets"]) == STREETS + 1


def is_listening(port):
    with socket.socket() as probe:
        return probe.connect_ex(("127.0.0.1", port)) == 0


with tempfile.TemporaryDirectory() as folder, open(f"{folder}/log", "w") as output:
    port = int(os.environ["PORT"])
    settings = {"DATA": f"{folder}/data", "SMTP": "log",
                "ADMIN_EMAIL": "registrar@example.com", "ADMIN_PASSWORD": PASSWORD}
    server = subprocess.Popen([os.environ["PROGRAM"]], env=os.environ | settings,
                              stdout=output, stderr=output)
    try:
        wait_for(lambda: is_listening(port))
        run_town(f"http://127.0.0.1:{port}", lambda: open(f"{folder}/log").read())
    except BaseException:
        print(open(f"{folder}/log").read()[-2000:])
        raise
    finally:
        server.terminate()
        server.wait()

for route, seconds in slowest.items():
    print(f"{route}: {seconds * 1000:.0f} ms")
