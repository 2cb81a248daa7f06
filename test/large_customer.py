#!/usr/bin/env python3
"""Gives the built server 5,000 judged samples, checks their cutoffs, and corrects them all."""
import random
import time
from concurrent.futures import ThreadPoolExecutor

from built_server import invite_and_join, run

SAMPLE_COUNT = 5_000
HUES = "red orange yellow green teal blue purple pink brown white gray black".split()


def strictest_best(samples):
    """Tries every cutoff, and returns the number of disagreements and the cutoff in hundredths."""
    return min(
        (sum((reading <= cutoff) != passed for reading, passed in samples), cutoff)
        for cutoff in range(400)
    )


def check(lab):
    customer_id = lab("customers/add", name="North")
    ines = invite_and_join(lab, "Ines", role="inspector", customer_id=customer_id)
    dice = random.Random(1)
    readings = [dice.randrange(300) for _ in range(SAMPLE_COUNT)]
    samples = [(reading, dice.gauss(reading, 30) < 120) for reading in readings]

    def record_and_judge(number):
        reading, passed = samples[number]
        hue = HUES[number % len(HUES)]
        label = {"code": f"N-{number}", "shade": "Navy", "fabric": "Twill", "hue": hue}
        details = {**label, "reading": reading / 100}
        sample_id = lab("samples/record", customer_id=customer_id, details=details)
        seen = {"id": sample_id, "label": label}
        ines("inspection/judge", seen=seen, mark="passed" if passed else "failed")
        return sample_id, details

    with ThreadPoolExecutor(16) as pool:
        recorded = list(pool.map(record_and_judge, range(SAMPLE_COUNT)))

    started = time.monotonic()
    [summary] = lab("home/contents")["lab"]
    assert len(lab("reports/for_customer", id=customer_id)["samples"]) == SAMPLE_COUNT
    assert len(ines("home/contents")["inspector"]["entries"]) == SAMPLE_COUNT
    print(f"The three largest screens took {time.monotonic() - started:.2f} s in all.")
    assert (summary["wrong"], round(float(summary["cutoff"]) * 100)) == strictest_best(samples)

    started = time.monotonic()
    rows = lab("reports/by_family", id=customer_id)["rows"]
    print(f"The table of families took {time.monotonic() - started:.2f} s.")
    families = [samples] + [samples[first :: len(HUES)] for first in range(len(HUES))]
    found = [(row["cutoff_wrong"], round(float(row["cutoff"]) * 100)) for row in rows]
    assert found == [strictest_best(family) for family in families]

    def correct(sample):
        sample_id, details = sample
        corrected = {**details, "shade": "I" * 60, "fabric": "S" * 60}
        lab("samples/correct", id=sample_id, change={"was": details, "now": corrected})

    with ThreadPoolExecutor(16) as pool:
        list(pool.map(correct, recorded))

    started = time.monotonic()
    entries = ines("home/contents")["inspector"]["entries"]
    print(f"The list took {time.monotonic() - started:.2f} s with every sample corrected.")
    told = [[(it["was"], it["now"]) for it in entry["differences"]] for entry in entries]
    assert told == [[("Navy", "I" * 60), ("Twill", "S" * 60)]] * SAMPLE_COUNT
    assert lab("home/contents")["lab"] == [summary]


run(check)
