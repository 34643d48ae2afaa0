#!/usr/bin/env python3
"""Runs the built server on manuscripts that are as large as its limits allow."""
import json
import os
import subprocess
import time
import urllib.error
import urllib.request

TOKEN = "the-historians-token-for-scripts"
LEAVES, PASSAGES, IMAGES, FOLLOW_UPS = 2000, 200, 20_000, 50
MAX_SECONDS = 10  # for any one request
NUMBERINGS = [letter * 32 for letter in "abcdefgh"]
CATALOG, LIBRARY = NUMBERINGS[0], NUMBERINGS[-1]


def call(method, path, body=None, status=200, token=TOKEN):
    headers = {"Authorization": f"Bearer {token}", "Content-Type": "application/json"}
    data = None if body is None else json.dumps(body).encode()
    request = urllib.request.Request(os.environ["URL"] + path, data, headers, method=method)
    began = time.monotonic()
    try:
        reply = urllib.request.urlopen(request, timeout=60)
    except urllib.error.HTTPError as refusal:
        reply = refusal
    text = reply.read()
    seconds = time.monotonic() - began
    print(f"{seconds:5.2f} s {len(text):8} bytes  {method} {path}")
    assert reply.status == status, (reply.status, text[:200])
    assert seconds < MAX_SECONDS, (path, seconds)
    return json.loads(text) if text else None


def psql(statements):
    command = ["psql", "-q", "-v", "ON_ERROR_STOP=1", os.environ["DATABASE_URL"]]
    subprocess.run(command, input=statements, text=True, check=True)


def wait_until_ready():
    for _ in range(300):
        try:
            return call("GET", "/libraries")
        except urllib.error.URLError:
            time.sleep(0.1)
    raise SystemExit("the server didn't start")


def fill(library_id, shelfmark, leaves, numbering, labels):
    """Adds a manuscript whose passages each ask for every number from 1 to 2000."""
    added = call("POST", "/manuscripts", {"library_id": library_id, "shelfmark": shelfmark}, 201)
    path = f"/manuscripts/{added['id']}"
    call("PUT", f"{path}/table", {"library_numbering": LIBRARY, "leaves": leaves}, 204)
    assert call("GET", f"{path}/table")["leaves"] == leaves

    ranges = [f"{first}r-{first + 99}v" for first in range(1, LEAVES, 100)]
    passages = [{"title": "ج" * 200, "ranges": ranges}] * PASSAGES
    order = {"reference": "all", "numbering": CATALOG, "passages": passages}
    passage_id = call("POST", f"{path}/orders", order, 201)["passage_ids"][0]
    assert len(call("GET", f"{path}/orders")["items"][0]["passages"]) == PASSAGES

    images = [{"file": f"{n:0200}", "label": labels[n % len(labels)]} for n in range(IMAGES)]
    delivery = {"reference": "all", "numbering": numbering, "images": images}
    call("POST", f"{path}/deliveries", delivery, 201)
    extra = {"reference": "one more", "images": images[:1]}
    assert call("POST", f"{path}/deliveries", extra, 409)["code"] == "too_many"
    assert len(call("GET", f"{path}/images")["items"]) == 200
    return path, passage_id


def statuses(path):
    return {passage["status"] for passage in call("GET", f"{path}/passages")["items"]}


def settle_alike(path, flags):
    """Chooses the last candidate of each flag, and of all that cite the same number or label.

    It writes the rows itself, since a request for each would take an hour.
    """
    manuscript = path.split("/")[-1]
    statements = []
    for flag in flags:
        positions = [candidate["position"] for candidate in flag["candidates"][-1:]]
        if "image_id" in flag:
            subjects = f"null, null, id from image where label = '{flag['cited']}' and"
        else:
            subjects = f"id, '{flag['cited']}', null from passage where"
        statements.append(f"""
            insert into settlement
              (manuscript_id, basis, positions, settled_by, passage_id, number, image_id)
            select manuscript_id, '{flag["basis"]}', array{positions}::bigint[], 1, {subjects}
              manuscript_id = {manuscript} on conflict do nothing;""")
    psql("".join(statements))


def record(path, reference, status=201):
    """Records the draft as it is now, and returns it with the reply."""
    draft = call("GET", f"{path}/follow-up")
    sent = {"reference": reference, "sent_on": "2027-01-08", "basis": draft["basis"]}
    return draft, call("POST", f"{path}/follow-ups", sent, status)


def lines_of(draft):
    return [line for line in draft["letter"].split("\n") if line.startswith("- ")]


def bound_backward(library_id):
    """The catalog counts from the other end, and only the first hundred openings have come."""
    leaves = [
        {name: str(LEAVES + 1 - n if name == CATALOG else n) for name in NUMBERINGS}
        for n in range(1, LEAVES + 1)
    ]
    labels = [f"{n}v-{n + 1}r" for n in range(1, 101)]
    path, passage_id = fill(library_id, "backward", leaves, LIBRARY, labels)
    assert statuses(path) == {"incomplete"}
    assert call("GET", f"{path}/flags")["total"] == 0
    assert len(call("GET", f"{path}/passages/{passage_id}/sides")["items"]) == 2 * LEAVES

    missing = ["1r", "101v"] + [f"{n}{face}" for n in range(102, LEAVES + 1) for face in "rv"]
    draft = call("GET", f"{path}/follow-up")
    assert [side["wording"] for side in draft["sides"]] == missing
    assert lines_of(draft) == ["- 1r", f"- 101v-{LEAVES}v"]


def all_in_doubt(library_id):
    """Each number is on a hundred leaves or on none, and the numberings all disagree."""
    leaves = [
        {name: str((n + shift) % 20 + 1) for shift, name in enumerate(NUMBERINGS)}
        for n in range(LEAVES)
    ]
    openings = [f"{n % 19 + 1}v-{n % 19 + 2}r" for n in range(50)]  # the largest page of flags
    singles = [f"{n}{face}" for n in range(1, 21) for face in "rv"]
    path, passage_id = fill(library_id, "in doubt", leaves, None, openings + singles)
    assert statuses(path) == {"flagged"}
    assert len(call("GET", f"{path}/follow-up")["flagged_images"]) == IMAGES

    flags = call("GET", f"{path}/flags?offset={PASSAGES * LEAVES}")
    assert flags["total"] == PASSAGES * LEAVES + IMAGES
    more_images = call("GET", f"{path}/flags?offset={PASSAGES * LEAVES + 50}")["items"]
    flag = flags["items"][0]
    answer = {"basis": flag["basis"], "position": flag["candidates"][0]["position"]}
    call("PUT", f"{path}/images/{flag['image_id']}/settlement", answer, 204)
    assert call("GET", f"{path}/flags?settled=true")["total"] == 1

    # Each number and label on the first pages is settled wherever it's used.
    numbers = call("GET", f"{path}/flags")["items"]
    settle_alike(path, numbers + flags["items"] + more_images)
    settled = len(numbers) * PASSAGES + IMAGES
    assert call("GET", f"{path}/flags?settled=true")["total"] == settled
    assert call("GET", f"{path}/follow-up")["flagged_images"] == []
    assert len(call("GET", f"{path}/passages/{passage_id}/sides")["items"]) == 2 * 20
    assert statuses(path) == {"flagged"}
    draft, _ = record(path, "not final")
    assert call("GET", f"{path}/follow-ups")["items"][0]["awaited"] == len(draft["sides"])

    # A leaf at the front moves all the others, so only the skipped numbers stay settled.
    moved = {"library_numbering": LIBRARY, "leaves": [{}] + leaves[:-1]}
    call("PUT", f"{path}/table", moved, 204)
    skipped = sum(not flag["candidates"] for flag in numbers) * PASSAGES
    assert call("GET", f"{path}/flags?settled=true")["total"] == skipped
    assert len(call("GET", f"{path}/follow-up")["flagged_images"]) == IMAGES

    call("PUT", f"{path}/table", {"library_numbering": LIBRARY, "leaves": leaves}, 204)
    delivery_id = call("GET", f"{path}/deliveries")["items"][0]["id"]
    call("DELETE", f"{path}/deliveries/{delivery_id}", status=204)
    assert call("GET", f"{path}/flags?settled=true")["total"] == settled - IMAGES


def mostly_missed(library_id):
    """The catalog counts only the first leaf and the last, so every passage passes over the rest."""
    leaves = [
        {name: str(n) for name in NUMBERINGS if name != CATALOG or n in (1, LEAVES)}
        for n in range(1, LEAVES + 1)
    ]
    path, _ = fill(library_id, "missed", leaves, LIBRARY, ["1v-2r"])
    listed = [passage["passed_over"] for passage in call("GET", f"{path}/passages")["items"]]
    assert listed == [list(range(2, LEAVES))] * PASSAGES


def single_sides(library_id):
    """Passage n wants the 20 rectos from n on, so most leaves are in no range of any passage."""
    added = call("POST", "/manuscripts", {"library_id": library_id, "shelfmark": "singles"}, 201)
    path = f"/manuscripts/{added['id']}"
    leaves = [{name: str(n) for name in NUMBERINGS} for n in range(1, LEAVES + 1)]
    call("PUT", f"{path}/table", {"library_numbering": LIBRARY, "leaves": leaves}, 204)
    passages = [
        {"title": str(n), "ranges": [f"{n + step}r" for step in range(20)]}
        for n in range(1, PASSAGES + 1)
    ]
    order = {"reference": "all", "numbering": LIBRARY, "passages": passages}
    call("POST", f"{path}/orders", order, 201)
    for kind in ["new", "reminder"]:
        draft, _ = record(path, kind)
        assert [side["kind"] for side in draft["sides"]] == [kind] * 219


def last_one_marked(library_id):
    """A librarian can't remove the largest delivery until the mark on its last image is lifted."""
    account = {"name": "Librarian", "role": "librarian", "library_id": library_id}
    account_id = call("POST", "/accounts", account, 201)["id"]
    token = call("POST", f"/accounts/{account_id}/token", status=201)["token"]
    added = call("POST", "/manuscripts", {"library_id": library_id, "shelfmark": "marked"}, 201)
    path = f"/manuscripts/{added['id']}"
    images = [{"file": f"{n:0200}", "label": "1r"} for n in range(IMAGES)]
    delivery = call("POST", f"{path}/deliveries", {"reference": "all", "images": images}, 201)

    mark = f"{path}/images/{delivery['image_ids'][-1]}/unreadable"
    removal = f"{path}/deliveries/{delivery['id']}"
    call("PUT", mark, {"reason": "blurred"}, 204)
    assert call("DELETE", removal, status=409, token=token)["code"] == "has_marks"
    call("DELETE", mark, status=204)
    call("DELETE", removal, status=204, token=token)


def never_answered(library_id):
    """Every image is unreadable and in a delivery of its own, and each follow-up has every side."""
    leaves = [{name: str(n) for name in NUMBERINGS} for n in range(1, LEAVES + 1)]
    labels = [f"{n}{face}" for n in range(1, LEAVES + 1) for face in "rv"]
    path, _ = fill(library_id, "never answered", leaves, LIBRARY, labels)
    manuscript = path.split("/")[-1]
    psql(f"""
        insert into delivery (id, manuscript_id, reference)
        select 1000000 + id, manuscript_id, repeat(chr(126464), 190) || id from image
        where manuscript_id = {manuscript};
        update image set delivery_id = 1000000 + id, file = repeat(chr(126464), 200),
          unreadable_because = 'blurred' where manuscript_id = {manuscript};""")

    retakes, first = record(path, "\U0001ee00" * 200)
    psql(f"""
        insert into follow_up (manuscript_id, reference, sent_on, letter, sides, counts, trail)
        select manuscript_id, n, sent_on, letter, sides, counts, trail
        from follow_up, generate_series(3, {FOLLOW_UPS}) n where id = {first["id"]}""")
    reminders, last = record(path, "last")
    assert record(path, "one more", 409)[1]["code"] == "too_many"
    assert {side["kind"] for side in retakes["sides"]} == {"retake"}
    assert {side["follow_up_id"] for side in reminders["sides"]} == {first["id"]}
    assert len(lines_of(retakes)) == 2 * LEAVES
    assert [line.split(":")[0] for line in lines_of(reminders)] == [f"- 1r-{LEAVES}v"]

    listed = call("GET", f"{path}/follow-ups")["items"]
    assert [each["awaited"] for each in listed] == [2 * LEAVES] * FOLLOW_UPS
    kept = call("GET", f"{path}/follow-ups/{first['id']}")
    assert kept["letter"] == retakes["letter"]
    assert kept["sides"] == [{**side, "state": "awaited"} for side in retakes["sides"]]

    # Every later follow-up becomes one of reminders, which name each of those before it in turn.
    psql(f"""
        update follow_up set sides = (
          select jsonb_agg(side || jsonb_build_object(
            'kind', 'reminder', 'follow_up_id', {first["id"]} + nth % (id - {first["id"]})) order by nth)
          from jsonb_array_elements(sides) with ordinality as listed (side, nth))
        where id > {first["id"]}""")
    assert call("GET", f"{path}/follow-ups")["items"] == listed
    assert call("GET", f"{path}/follow-ups/{last['id']}")["awaited"] == 2 * LEAVES
    assert call("GET", f"{path}/follow-up") == reminders

    psql(f"""
        insert into bill (manuscript_id, reference, issued_on, amount, currency, follow_up_id)
        select {manuscript}, n, '2027-02-01', 1, 'EUR', {first["id"]} from generate_series(1, 999) n""")
    bill = {"reference": "last", "issued_on": "2027-02-01", "amount": 1, "currency": "EUR"}
    call("POST", f"{path}/bills", {**bill, "follow_up_id": first["id"]}, 201)
    counts = {"new": 0, "retake": 2 * LEAVES, "reminder": 0}
    assert [each["counts"] for each in call("GET", f"{path}/bills")["items"]] == [counts] * 1000
    assert call("DELETE", f"{path}/follow-ups/{first['id']}", status=409)["code"] == "has_bills"
    call("DELETE", f"{path}/follow-ups/{last['id']}", status=204)


with subprocess.Popen([os.environ["PROGRAM"]], env={**os.environ, "ADMIN_TOKEN": TOKEN}) as server:
    try:
        wait_until_ready()
        library = call("POST", "/libraries", {"name": "Bodleian"}, 201)
        bound_backward(library["id"])
        all_in_doubt(library["id"])
        mostly_missed(library["id"])
        single_sides(library["id"])
        last_one_marked(library["id"])
        never_answered(library["id"])
    finally:
        server.terminate()
