#!/usr/bin/env python3
"""Checks 10,000 lots on the built server while their tolerance changes, and reads them all back."""
import time
from concurrent.futures import ThreadPoolExecutor

from built_server import run

LOT_COUNT = 10_000
CODE_COUNT = LOT_COUNT * 9 // 10


def check(lab):
    customer_id = lab("customers/add", name="North")

    def adopt(limit):
        seen = lab("reports/for_customer", id=customer_id, family="red")["own_tolerance"]
        lab("tolerances/adopt", seen=seen, limit=limit)

    def check_lot(number):
        lot = {"code": f"{number % CODE_COUNT:024}", "hue": "red", "reading": number % 300 / 100}
        return lab("lots/check", customer_id=customer_id, lot=lot)

    def find(**query):
        return lab("lots/list", customer_id=customer_id, query=query)["found"]

    adopt(1.5)
    with ThreadPoolExecutor(16) as pool:
        replies = [pool.submit(check_lot, number) for number in range(LOT_COUNT)]
        for step in range(100):
            replies[step * LOT_COUNT // 100].result()
            adopt((100 + step) / 100)
        told = {reply.result()["id"]: reply.result() for reply in replies}

    started = time.monotonic()
    assert find()["total"] == LOT_COUNT and find(search=f"{7:024}")["total"] == 2
    history = lab("tolerances/history", customer_id=customer_id)
    print(f"A page, a search and the history took {time.monotonic() - started:.2f} s in all.")

    pages = range(1, LOT_COUNT // 100 + 1)
    listed = [row for page in pages for row in find(page=page, page_size=100)["rows"]]
    assert [row["id"] for row in listed] == sorted(told, reverse=True) and len(history) == 101

    # Ids sort in the order that they were saved, so the history says what was in force for each.
    later_codes = set()
    for row in listed:
        limit = next(entry["now"] for entry in history if entry["id"] < row["id"])
        answer = "ship" if float(row["lot"]["reading"]) <= float(limit) else "hold"
        assert (row["limit"], row["answer"]) == (limit, answer)
        assert row == told[row["id"]] | {"is_superseded": row["lot"]["code"] in later_codes}
        later_codes.add(row["lot"]["code"])

    started = time.monotonic()
    for row in listed[::100]:
        assert lab("lots/one", customer_id=customer_id, id=row["id"]) == row
    print(f"Asking for 100 checks, one at a time, took {time.monotonic() - started:.2f} s.")


run(check)
