#!/usr/bin/env python3
"""Takes the largest artwork that's allowed through a buyout, on the built server.

It has 50 owners, a million shares, the highest price and an 8 MB picture. 24 keepers pledge at the
same moment, for more shares than there are. On the way, the director tries to override the owners.
The keepers pay in hundreds of parts, and every seller is paid out. Then 50 owners who haven't accepted
their invitations are sent an offer.
"""
import json
import os
import re
import subprocess
import tempfile
import time
import urllib.error
import urllib.request
import uuid
from collections import Counter
from concurrent.futures import ThreadPoolExecutor
from datetime import datetime, timedelta, timezone
from decimal import Decimal

URL = os.environ["URL"]
PASSWORD = "a-password"
PRICE = "9999999999.99"
LABEL = dict(title="𝐿" * 120, artist="𝐴" * 120, year="𝑌" * 120, medium="𝑀" * 120)


class Client:
    def __init__(self):
        self.opener = urllib.request.build_opener(
            urllib.request.ProxyHandler({}), urllib.request.HTTPCookieProcessor()
        )

    def post(self, export, body, content_type):
        headers = {"content-type": content_type, "origin": URL, "idempotency-key": str(uuid.uuid4())}
        request = urllib.request.Request(f"{URL}/_calls/{export}", body, headers)
        with self.opener.open(request, timeout=30) as reply:
            return json.loads(reply.read() or "null", parse_float=Decimal)

    def call(self, export, **arguments):
        return self.post(export, json.dumps(arguments).encode(), "application/json")


def signed_in(email):
    client = Client()
    client.call("account/sign_in", email=email, password=PASSWORD)
    return client


def wait_for(find):
    for _ in range(600):
        if found := find():
            return found
        time.sleep(0.05)
    raise TimeoutError("the server's log never had what was expected")


def invite(director, log, number):
    """Adds a collector, who follows the link that the server logged."""
    email = f"owner{number}@example.com"
    director.call("people/invite", name=f"Owner {number}", email=email, role="collector")
    code = wait_for(lambda: re.findall(r"/reset#([\w-]+)", open(log).read())[number:])[0]
    Client().call("reset/set_password", code=code, password=PASSWORD)


def refusal_of(attempt):
    try:
        attempt()
    except urllib.error.HTTPError as refusal:
        assert refusal.code < 500
        return json.loads(refusal.read())["message"]
    raise AssertionError("it was accepted")


def add_artwork(director, people):
    owners = [{"owner_id": person["id"], "shares": 20_000} for person in people]
    return director.call("register/add", label=LABEL, owners=owners)


def upload(director, artwork_id, picture):
    arguments = json.dumps({"artwork_id": artwork_id, "upload": 1}).encode()
    body = (
        b'--edge\r\ncontent-disposition: form-data; name="arguments"\r\n\r\n' + arguments
        + b'\r\n--edge\r\ncontent-disposition: form-data; name="upload"; filename="a.png"\r\n'
        + b"content-type: image/png\r\n\r\n" + picture + b"\r\n--edge--\r\n"
    )
    director.post("pictures/set", body, "multipart/form-data; boundary=edge")


def enter_offer(director, artwork_id):
    now = datetime.now(timezone.utc)
    ends = [f"{now + timedelta(days=days):%Y-%m-%dT%H:%M:%SZ}" for days in (7, 14)]
    terms = dict(buyer="A museum", price=PRICE, currency="usd", voting_ends=ends[0], pledging_ends=ends[1])
    director.call("offers/enter", artwork_id=artwork_id, terms=terms)


def try_pledge(keeper, seen, count):
    try:
        keeper.call("answers/pledge", seen=seen, count=count)
        return True
    except urllib.error.HTTPError as refusal:
        assert "the pledges are final" in refusal.read().decode()
        return False


def enter_with_everyone_disabled(director, artwork_id, people):
    for person in people:
        director.call("people/set_disabled", id=person["id"], is_disabled=True)
    reason = refusal_of(lambda: enter_offer(director, artwork_id))
    for person in people:
        assert f"{person['email']} ({person['name']})" in reason
        director.call("people/set_disabled", id=person["id"], is_disabled=False)


def relabel(director, artwork_id):
    director.call("register/relabel", id=artwork_id, change=dict(was=LABEL, now={**LABEL, "title": "New"}))


def try_overriding(director, artwork_id, keeper):
    withdrawal = dict(artwork_id=artwork_id, number=1, outcome="withdrawn")
    assert "More than half" in refusal_of(lambda: director.call("offers/close", **withdrawal))
    disabling = dict(id=keeper["id"], is_disabled=True)
    assert LABEL["title"] in refusal_of(lambda: director.call("people/set_disabled", **disabling))
    assert "can't be edited" in refusal_of(lambda: relabel(director, artwork_id))


def transfer_largest_holding(director, artwork_id, log):
    seen = director.call("artworks/one", id=artwork_id)["owners"]
    giver, receiver = seen[0]["id"], seen[1]["id"]
    director.call("register/transfer", id=artwork_id, seen=seen, from_id=giver, to_id=receiver, count=60_000)
    wait_for(lambda: all(f"you hold {it}." in open(log).read() for it in ("none", "120,000 shares")))


def payments_of(director, artwork_id):
    return director.call("artworks/one", id=artwork_id)["offer"]["payments"]


def collect(director, artwork_id):
    """Calls for payment, and records all of it, after 500 one-cent receipts.

    100 of those are voided, 50 of which are restored. The first is then voided and restored 200 times more.
    """
    deadline = f"{datetime.now(timezone.utc) + timedelta(days=90):%Y-%m-%dT%H:%M:%SZ}"
    director.call("payments/call", seen=payments_of(director, artwork_id)["revision"], deadline=deadline)
    seen, dues = (payments_of(director, artwork_id)[it] for it in ("revision", "dues"))
    steps = [("receive", dict(payer=dues[number % 13]["payer"], amount="0.01")) for number in range(500)]
    steps += [("void", dict(index=index)) for index in range(100)]
    steps += [("restore", dict(index=index)) for index in range(50)]
    steps += [("void", dict(index=0)), ("restore", dict(index=0))] * 200
    for number, (export, arguments) in enumerate(steps):
        director.call(f"payments/{export}", seen={**seen, "steps": seen["steps"] + number}, **arguments)
    closing = dict(artwork_id=artwork_id, number=1, outcome="bought_out")
    assert "paid in full" in refusal_of(lambda: director.call("offers/close", **closing))
    seen = payments_of(director, artwork_id)["revision"]
    assert "before the call's" in refusal_of(lambda: director.call("payments/declare_default", seen=seen))
    for due in payments_of(director, artwork_id)["dues"]:
        seen = payments_of(director, artwork_id)["revision"]
        director.call("payments/receive", seen=seen, payer=due["payer"], amount=str(due["left"]))
    payments = payments_of(director, artwork_id)
    [charge] = [it["charge"] for it in payments["dues"] if it["payer"] == payments["receipts"][50]["receipt"]["payer"]]
    restoring = dict(seen=payments["revision"], index=50)
    figure = f"${Decimal(charge):,}".removesuffix(".00")
    assert f"above {figure}, the most" in refusal_of(lambda: director.call("payments/restore", **restoring))


def check_order_of_corrections(log):
    """The 550 mails about voids and restorations all go, and one keeper's last 400 take turns."""
    def told():
        found = re.findall(r'to "(\S+)": "A receipt of yours .* has been (\w+)"', open(log).read())
        return len(found) == 550 and found

    mails = wait_for(told)
    busiest = Counter(to for to, _ in mails).most_common(1)[0][0]
    assert [step for to, step in mails if to == busiest][-400:] == ["voided", "restored"] * 200


def offer_to_invitees(director, log):
    def links():
        return open(log).read().count("/reset#")

    for number in range(50):
        director.call("people/invite", name="Invitee", email=f"invitee{number}@example.com", role="collector")
    wait_for(lambda: links() == 100)
    enter_offer(director, add_artwork(director, [it for it in director.call("people/list") if it["is_invited"]]))
    wait_for(lambda: links() == 150)


def pay_out_all(director, artwork_id, seller, owed):
    statement = director.call("statements/one", artwork_id=artwork_id, number=1)
    receipts = [line["receipt"] for line in statement["offer"]["payments"]["receipts"]]
    assert sum(Decimal(it["amount"]) for it in receipts if not it.get("voided_at")) == owed
    assert [len(it["undone_voids"]) for it in receipts[:51]] == [201] + [1] * 49 + [0]
    [left] = director.call("collection/payouts_left")
    assert len(left["debts"]) == 26 and sum(Decimal(it["amount"]) for it in left["debts"]) == owed
    assert len(seller.call("collection/owed_to_me")) == 1
    for line in statement["debts"]:
        director.call("payments/pay_out", artwork_id=artwork_id, number=1, index=line["index"])
    assert director.call("collection/payouts_left") == seller.call("collection/owed_to_me") == []


def play(log):
    director = signed_in("director@example.com")
    for number in range(50):
        invite(director, log, number)
    people = [it for it in director.call("people/list") if it["role"] == "collector"]
    artwork_id = add_artwork(director, people)
    enter_with_everyone_disabled(director, artwork_id, people)
    owners = [signed_in(person["email"]) for person in people]

    picture = b"\x89PNG\r\n\x1a\n".ljust(8_000_000, b"\0")
    upload(director, artwork_id, picture)
    assert owners[0].opener.open(f"{URL}/pictures/{artwork_id}?version=1").read() == picture

    enter_offer(director, artwork_id)
    seen = dict(artwork_id=artwork_id, offer_number=1, pledged=0, has_passed=False)
    for number, owner in enumerate(owners):
        owner.call("answers/vote", seen=seen, vote="sell" if number < 26 else "keep")
        if number == 25:
            try_overriding(director, artwork_id, people[49])

    # 520,000 shares are on sale, so just 13 of these pledges fit.
    with ThreadPoolExecutor(24) as pool:
        taken = pool.map(lambda it: try_pledge(it, {**seen, "vote": "keep"}, 40_000), owners[26:])
    assert sum(taken) == 13

    assert director.call("artworks/addresses", id=artwork_id) == {it["id"]: it["email"] for it in people}
    assert owners[0].call("artworks/addresses", id=artwork_id) == {}
    collect(director, artwork_id)
    check_order_of_corrections(log)
    director.call("offers/close", artwork_id=artwork_id, number=1, outcome="bought_out")
    held = [owner["shares"] for owner in director.call("artworks/one", id=artwork_id)["owners"]]
    assert held == [60_000] * 13 + [20_000] * 11

    transfer_largest_holding(director, artwork_id, log)
    relabel(director, artwork_id)

    statement = owners[0].call("statements/one", artwork_id=artwork_id, number=1)
    assert statement["label"] == LABEL
    lines = statement["offer"]["lines"]
    assert sum(Decimal(line["proceeds"]) for line in lines) == Decimal(PRICE)
    owed = sum(Decimal(line["proceeds"]) for line in lines if line["vote"] == "sell")
    assert sum(Decimal(line["cost"]) for line in lines) == owed
    for line in lines:
        assert abs(Decimal(line["cost"]) - Decimal(PRICE) * line["pledged"] / 1_000_000) < Decimal("0.135")
    pay_out_all(director, artwork_id, owners[0], owed)
    offer_to_invitees(director, log)


def main():
    with tempfile.TemporaryDirectory() as folder:
        log = f"{folder}/log"
        settings = dict(
            os.environ,
            DATA=f"{folder}/data",
            SMTP="log",
            ADMIN_EMAIL="director@example.com",
            ADMIN_PASSWORD=PASSWORD,
        )
        with open(log, "w") as output:
            server = subprocess.Popen([os.environ["PROGRAM"]], env=settings, stdout=output, stderr=output)
        try:
            wait_for(lambda: "listening on" in open(log).read())
            play(log)
        finally:
            server.terminate()
            server.wait()


if __name__ == "__main__":
    main()
