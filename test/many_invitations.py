#!/usr/bin/env python3
"""Has a manager flood the cap on invitations, demotes them, and disables them as they send more."""
import time
from collections import Counter
from concurrent.futures import ThreadPoolExecutor
from urllib.error import HTTPError

from built_server import invite_and_join, run

INVITATION_COUNT = 5_000
CAP = 1_000


def check(lab):
    customer_id = lab("customers/add", name="North")
    bo = invite_and_join(lab, "Bo", role="manager")
    [bo_id] = [person["id"] for person in lab("people/list") if person["name"] == "Bo"]

    def invite(number, role):
        """Returns the reply's status."""
        email = f"{number:060}@example.com"
        try:
            bo("people/invite", role=role, name="X", email=email, customer_id=customer_id)
        except HTTPError as refusal:
            return refusal.code
        return 200

    def invite_until_signed_out(first):
        for number in range(first, first + INVITATION_COUNT):
            if (status := invite(number, "inspector")) not in (200, 409):
                return status

    def invited_roles():
        return [person["role"] for person in lab("people/list") if person["status"] == "invited"]

    half = CAP // 2
    with ThreadPoolExecutor(16) as pool:
        assert set(pool.map(invite, range(half), ["manager"] * half)) == {200}
        rest = range(half, INVITATION_COUNT)
        statuses = pool.map(invite, rest, ["inspector"] * len(rest))
        assert Counter(statuses) == {200: half, 409: INVITATION_COUNT - CAP}

        listed = lab("people/addresses_lost", sender_id=bo_id, loss="demotion")
        assert len(listed) == half
        lab("people/set_manager", id=bo_id, is_manager=False, confirmed=listed)
        assert invited_roles() == ["inspector"] * half

        refusals = pool.map(invite_until_signed_out, [n * INVITATION_COUNT for n in range(1, 9)])
        time.sleep(0.2)
        started = time.monotonic()
        lab("people/set_disabled", id=bo_id, is_disabled=True)
        print(f"Disabling took {time.monotonic() - started:.2f} s.")
        assert set(refusals) == {401}
        assert invited_roles() == []


run(check)
