#!/usr/bin/env python3
"""Approves the example in the built site, prints it to PDF in Chromium, and counts the pages.

A page test can apply the print styles, but doesn't split the page into sheets of paper.
"""
import base64, re, sys

sys.dont_write_bytecode = True
import driver

COMPLETE_LETTERS = 594
PAPER_POINTS = {"a4": (595, 842), "us_letter": (612, 792)}


def printed_pages(tab):
    pdf = base64.b64decode(tab.call("Page.printToPDF", preferCSSPageSize=True)["data"])
    return re.findall(rb"/MediaBox \[0 0 ([\d.]+) ([\d.]+)\]", pdf)


def check_pages(tab, url):
    tab.call("Page.navigate", url=url)
    for label in ["Approve", "Next"] * 3 + ["Approve", "Go on to print"]:
        tab.click(label)

    for paper, size in PAPER_POINTS.items():
        tab.until(f"""{{
            const field = document.querySelector('.printing select')
            field.value = '{paper}'
            field.dispatchEvent(new Event('change', {{ bubbles: true }}))
        }}""")
        tab.until(f"document.querySelector('.print-run .on-{paper}') != null")
        boxes = printed_pages(tab)
        sizes = {(round(float(width)), round(float(height))) for width, height in boxes}
        assert len(boxes) == COMPLETE_LETTERS, f"{len(boxes)} pages on {paper}"
        assert sizes == {size}, f"pages of {sizes} points on {paper}"


def check_missed_change(tab):
    """The page has to catch up and be redrawn before Chromium lays out the paper."""
    # A tab isn't told of its own writes, so it misses these ten letters being marked.
    tab.until("""{
        const mailing = JSON.parse(localStorage.mailing)
        const approved = mailing.members.filter(it => it.stage == 'approved')
        for (const member of approved.slice(0, 10)) member.stage = 'printed'
        localStorage.mailing = JSON.stringify(mailing)
        true
    }""")
    count = len(printed_pages(tab))
    assert count == COMPLETE_LETTERS - 10, f"{count} pages after a missed change"


def check(tab, url):
    check_pages(tab, url)
    check_missed_change(tab)


driver.run(check)
