#!/usr/bin/env python3
"""Closes up 5,000 addresses in the built site, and reads back all that would reach the printer."""
import json, sys

sys.dont_write_bytecode = True
import driver
from saves import open_mailing
from timing import timed

MEMBERS = 5000
COLUMNS = ["Flat", "Name", "Street", "Village"]


def row(at):
    """One in ten has a flat and one in five a village, but only the first has both."""
    flat = f"Flat {at}" if at == 0 or at % 10 == 1 else ""
    return [flat, f"Member {at}", f"{at} Mill Lane", "Sedge" if at % 5 == 0 else ""]


def tick(tab, name):
    tab.evaluate(f"""document.querySelector('[aria-label="Optional: {name}"]').click()""")


def check(tab, url):
    rows = [row(at) for at in range(MEMBERS)]
    templates = ["\n".join("{%s}" % name for name in COLUMNS), "Dear {Name},"]
    open_mailing(tab, url, COLUMNS, rows, templates)
    tab.wait_for("4,999 to repair")
    tab.call("Performance.enable", timeDomain="threadTicks")
    tab.go_to("Blanks")
    tab.wait_for("Empty rows")
    timed(tab, "tick Flat", lambda: tick(tab, "Flat"), "4,000 to repair")
    timed(tab, "tick Village", lambda: tick(tab, "Village"), "5,000 to approve")

    tab.go_to("Proofread")
    for label in ["Approve", "Next"] * 3:
        tab.click(label)
    timed(tab, "approve", lambda: tab.click("Approve"), "5,000 approved")
    timed(tab, "pile", lambda: tab.click("Go on to print"), "Print 5,000 letters")
    printed = json.loads(tab.evaluate("""
        JSON.stringify([...document.querySelectorAll('.print-run p')].map(it => it.textContent))
    """))
    assert printed == [text for it in rows for text in ("\n".join(filter(None, it)), f"Dear {it[1]},")]

    tab.go_to("Blanks")
    tab.wait_for("Empty rows")
    timed(tab, "untick Village", lambda: tick(tab, "Village"), "1,000 approved")


driver.run(check)
