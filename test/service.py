"""Starts the built server for a script, and calls it. Prints how long each slow request takes."""
import copy, http.client, json, os, subprocess, time, urllib.parse

OPERATOR_TOKEN = "the-operator-token-for-this-script"
MAX_ENTRIES, MAX_DEPTH, MAX_HOPS = 200_000, 100, 40
ITSELF = object()


def call(token, method, path, body=None):
    connection = http.client.HTTPConnection("127.0.0.1", int(os.environ["PORT"]), timeout=200)
    headers = {"authorization": f"Bearer {token}", "content-type": "application/json"}
    connection.request(method, path, None if body is None else json.dumps(body), headers)
    response = connection.getresponse()
    text = response.read()
    connection.close()
    return response.status, json.loads(text) if text else None


def execute(script):
    """Sends SQL to the server's database, and returns what it prints."""
    command = ["psql", "-qAt", os.environ["DATABASE_URL"], "-c", script]
    return subprocess.run(command, check=True, timeout=180, stdout=subprocess.PIPE, text=True).stdout


def within(seconds, action):
    start = time.monotonic()
    result = action()
    taken = time.monotonic() - start
    assert taken < seconds, f"it took {taken:.1f} s, and not under {seconds:.1f}"
    return result


class Team:
    def __init__(self, name):
        self.token = call(OPERATOR_TOKEN, "POST", "/accounts", {"name": name})[1]["token"]
        team = call(self.token, "POST", "/teams", {"name": name})[1]
        self.id, self.root = team["id"], team["root_id"]

    def send(self, expected, method, path, body=None):
        start = time.monotonic()
        status, reply = call(self.token, method, f"/teams/{self.id}{path}", body)
        seconds = time.monotonic() - start
        if seconds > 0.1:
            print(f"{seconds:5.1f} s  {method} {path[:50]}", flush=True)
        assert status == expected, (method, path[:50], status, reply)
        return reply

    def add(self, kind, parent_id, name, **more):
        return self.send(201, "POST", f"/{kind}", {"parent_id": parent_id, "name": name, **more})["id"]

    def double(self, id, times):
        """Copies a folder into itself, so many times over."""
        for _ in range(times):
            self.send(201, "POST", f"/entries/{id}/copy", {"parent_id": id})

    def branch(self, name, files, doublings, link_to=None):
        """Adds a folder to the root, with a file of one byte for each name, and then doubles it. Given
        `link_to`, which is an id or ITSELF, it also has a shortcut. So four files make 6 << doublings
        entries with that, and five do without."""
        top = self.add("folders", self.root, name)
        for file in files:
            self.add("files", top, file, size=1)
        if link_to is not None:
            self.add("shortcuts", top, "link", target_id=top if link_to is ITSELF else link_to)
        self.double(top, doublings)
        return top

    def purge(self, id):
        self.send(204, "POST", f"/entries/{id}/trash")
        self.send(204, "DELETE", f"/trash/{id}")

    def seed(self, statements):
        """Adds rows directly, for shapes that would take too many requests."""
        count = f"(select count(*) - 1 from entry where team_id = {self.id})"
        execute(f"{statements}; update team set entry_count = {count} where id = {self.id}")

    def fill(self, folder, files, name="seeded %s", first=1):
        """Seeds a folder that's directly in the root with files of one byte, numbered from `first`."""
        self.seed(f"""
            insert into entry (team_id, parent_id, kind, name, name_key, bytes)
            select {self.id}, {folder}, 'file', format('{name}', n), format('{name}', n), 1
            from generate_series({first}, {first + files - 1}) n;
            update entry set bytes = bytes + {files} where id in ({folder}, {self.root})""")

    def joined_by(self, name):
        """Adds a new account to the team, and returns its view."""
        member = copy.copy(self)
        member.token = call(OPERATOR_TOKEN, "POST", "/accounts", {"name": name})[1]["token"]
        self.send(204, "PUT", f"/members/{name}", {"role": "member"})
        return member

    def add_unless_busy(self, name):
        """Adds a file of one byte to the root, and says whether it did before its time ran out."""
        file = {"parent_id": self.root, "name": name, "size": 1}
        status, reply = call(self.token, "POST", f"/teams/{self.id}/files", file)
        assert status == 201 or (status, reply.get("code")) == (503, "team_busy"), (status, reply)
        return status == 201

    def point(self, expected, id, target_id):
        return self.send(expected, "PUT", f"/entries/{id}/target", {"target_id": target_id})

    def usage(self, id):
        return self.send(200, "GET", f"/entries/{id}")["usage"]

    def broken_pages(self):
        """The items of each page of the report of broken shortcuts."""
        pages, after = [], ""
        while after is not None:
            page = self.send(200, "GET", f"/broken-shortcuts?limit=100&after={after}")
            pages.append(page["items"])
            after = page.get("next")
        return pages

    def search_trash(self, text, after=""):
        return self.send(200, "GET", f"/trash/search?after={after}&name={urllib.parse.quote(text)}")

    def resolve(self, names):
        return self.send(200, "GET", "/resolve?path=" + urllib.parse.quote("/" + "/".join(names)))


def wait_until_ready():
    for _ in range(300):
        try:
            return call("", "POST", "/teams", {})
        except OSError:
            time.sleep(0.1)
    raise TimeoutError("the server didn't start")


def run(*scenes):
    settings = {**os.environ, "OPERATOR_TOKEN": OPERATOR_TOKEN}
    server = subprocess.Popen([os.environ["PROGRAM"]], env=settings)
    try:
        wait_until_ready()
        for scene in scenes:
            scene()
    finally:
        server.terminate()
        server.wait()
