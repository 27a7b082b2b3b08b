"""Opens the built site on a mailing of a script's own."""
import json

from timing import evaluate, wait_for


def open_older_save(tab, url, columns, rows, templates):
    """Every passage is for everyone, and nothing has been read."""
    everyone = {"rules": [], "joiner": "all_of"}
    mailing = {
        "columns": columns,
        "members": [{"id": at + 1, "cells": it, "stage": "unapproved"} for at, it in enumerate(rows)],
        "passages": [
            {"id": at + 1, "title": "", "condition": everyone, "template": it}
            for at, it in enumerate(templates)
        ],
        "mapping": {"sources": {name.lower(): {"column": at} for at, name in enumerate(columns)}},
        "proofread": [],
    }
    tab.call("Page.navigate", url=url)
    wait_for(tab, "to repair")
    evaluate(tab, f"localStorage.mailing = {json.dumps(json.dumps(mailing))}; window.isStale = true")
    tab.call("Page.reload")
    tab.until("!window.isStale")
    wait_for(tab, "to repair")
