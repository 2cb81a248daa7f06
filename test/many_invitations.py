#!/usr/bin/env python3
"""Has a manager send 5,000 invitations, demotes them, and disables them as they send more."""
import time
from concurrent.futures import ThreadPoolExecutor
from urllib.error import HTTPError

from built_server import invite_and_join, run

INVITATION_COUNT = 5_000


def check(lab):
    customer_id = lab("customers/add", name="North")
    bo = invite_and_join(lab, "Bo", role="manager")
    [bo_id] = [person["id"] for person in lab("people/list") if person["name"] == "Bo"]

    def invite(number, role):
        email = f"{number:060}@example.com"
        bo("people/invite", role=role, name="X", email=email, customer_id=customer_id)

    def invite_until_signed_out(first):
        for number in range(first, first + INVITATION_COUNT):
            try:
                invite(number, "inspector")
            except HTTPError as refusal:
                return refusal.code

    def invited_roles():
        return [person["role"] for person in lab("people/list") if person["status"] == "invited"]

    half = INVITATION_COUNT // 2
    with ThreadPoolExecutor(16) as pool:
        list(pool.map(invite, range(INVITATION_COUNT), ["manager", "inspector"] * half))

        listed = lab("people/addresses_lost", sender_id=bo_id, loss="demotion")
        assert len(listed) == half
        lab("people/set_manager", id=bo_id, is_manager=False, confirmed=listed)
        assert invited_roles() == ["inspector"] * half

        refusals = pool.map(invite_until_signed_out, [n * INVITATION_COUNT for n in range(1, 9)])
        time.sleep(0.2)
        started = time.monotonic()
        lab("people/set_disabled", id=bo_id, is_disabled=True)
        print(f"Disabling took {time.monotonic() - started:.2f} s.")
        assert set(refusals) == {401}
        assert invited_roles() == []


run(check)
