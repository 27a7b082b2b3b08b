#!/usr/bin/env python3
"""Updates 5,000 printed members in the built site, changing every letter, and then changes them back."""
import json, sys

sys.dont_write_bytecode = True
import driver
from saves import saved
from timing import timed

MEMBERS = 5000


def paste(tab, rows):
    tab.go_to("Members")
    tab.click("Update the list")
    text = "\n".join("\t".join(row) for row in rows)
    tab.until(f"""{{
        const field = document.querySelector('dialog textarea')
        field.value = {json.dumps(text)}
        field.dispatchEvent(new Event('input', {{ bubbles: true }}))
    }}""")


def open_printed_crowd(tab, url):
    """Saves the example as an older page would have, with its complete rows repeated."""
    tab.call("Page.navigate", url=url)
    for label in ["Approve", "Next"] * 3 + ["Approve", "Go on to print"]:
        tab.click(label)

    mailing = saved(tab)
    complete = [it["cells"] for it in mailing["members"] if it["stage"] == "approved"]
    rows = [list(complete[at % len(complete)]) for at in range(MEMBERS)]
    for at, row in enumerate(rows):
        row[1] += f" {at}"
    mailing["members"] = [
        {"id": at + 1, "cells": row, "stage": "printed"} for at, row in enumerate(rows)
    ]
    for field in ["removed", "last_id", "matched_on"]:
        del mailing[field]
    tab.evaluate(f"localStorage.mailing = {json.dumps(json.dumps(mailing))}")
    tab.call("Page.reload")
    tab.wait_for("5,000 approved")
    return mailing["columns"], rows


def check(tab, url):
    columns, rows = open_printed_crowd(tab, url)
    tab.call("Performance.enable", timeDomain="threadTicks")
    moved = [row[:2] + ["Flat 1, " + row[2], "Upper " + row[3]] + row[4:] + ["555"] for row in rows]

    timed(tab, "paste", lambda: paste(tab, [columns + ["Phone"]] + moved[::-1]), "Helps with, Phone.")
    tab.click("Look at the changes")
    timed(tab, "refuse", lambda: tab.click_text("dialog label", "First name"), "are alike")
    timed(
        tab, "look", lambda: tab.click_text("dialog label", "Last name"),
        "5,000 letters lose approval (5,000 already printed)",
    )
    timed(tab, "apply", lambda: tab.click("Apply"), "5,000 to approve")
    print(f"save: {tab.evaluate('localStorage.mailing.length'):,} characters")
    assert [it["cells"] for it in saved(tab)["members"]] == moved

    timed(tab, "paste again", lambda: paste(tab, [columns] + rows), "Helps with.")
    timed(tab, "look again", lambda: tab.click("Look at the changes"), "10,000 cells change")
    timed(tab, "apply again", lambda: tab.click("Apply"), "5,000 to approve")
    tab.evaluate("window.isStale = true")
    tab.call("Page.reload")
    tab.until("!window.isStale")
    tab.click("Approve")
    tab.wait_for("5,000 approved")
    assert all(it["stage"] == "printed" for it in saved(tab)["members"])


driver.run(check)
