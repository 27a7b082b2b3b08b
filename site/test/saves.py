"""Reads and writes the mailing that the built site keeps."""
import json


def saved(tab):
    return json.loads(tab.evaluate("localStorage.mailing"))


def open_mailing(tab, url, columns, rows, templates):
    """Every passage is for everyone, and nothing has been read."""
    everyone = {"rules": [], "joiner": "all_of"}
    mailing = {
        "columns": columns,
        "members": [{"id": at + 1, "cells": it, "stage": "unapproved"} for at, it in enumerate(rows)],
        "passages": [
            {"id": at + 1, "title": "", "condition": everyone, "template": it}
            for at, it in enumerate(templates)
        ],
        "mapping": {"sources": {name.lower(): {"column": at} for at, name in enumerate(columns)}},
        "proofread": [],
        "has_strict_numbers": True,
        "last_id": len(rows),
    }
    tab.call("Page.navigate", url=url)
    tab.wait_for("to repair")
    tab.evaluate(f"localStorage.mailing = {json.dumps(json.dumps(mailing))}; window.isStale = true")
    tab.call("Page.reload")
    tab.until("!window.isStale")
    tab.wait_for("to repair")
