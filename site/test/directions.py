#!/usr/bin/env python3
"""Reads letters with Hebrew and Arabic in them as the eye would, by where Chromium puts each character.

A page test can only measure whole elements.
"""
import json, sys

sys.dont_write_bytecode = True
import driver
from saves import open_older_save
from timing import click_text, evaluate, wait_for

DAVID, MARYAM, SHALOM = "דוד לוי", "مريم حسن", "שלום"
COLUMNS = ["Name", "Street", "Town"]
MEMBERS = [
    ["Ada", "1 Mill Lane", "Ely"],
    [DAVID, "12-14 Lock Row", "Bath"],
    [MARYAM, "3 Weir View", "Wells"],
]

# Gives each line of each paragraph as the margin that it stands at, and its text from left to right.
READ_LINES = r"""selector => [...document.querySelectorAll(selector)].flatMap(paragraph => {
    const lines = [[]], walker = document.createTreeWalker(paragraph, NodeFilter.SHOW_TEXT)
    while (walker.nextNode()) {
        for (const { 0: character, index } of walker.currentNode.data.matchAll(/[^\p{Cf}]/gu)) {
            const range = new Range()
            range.setStart(walker.currentNode, index)
            range.setEnd(walker.currentNode, index + character.length)
            const { left, right } = range.getBoundingClientRect()
            if (character == '\n') lines.push([])
            else lines.at(-1).push({ character, left, right })
        }
    }
    const box = paragraph.getBoundingClientRect()
    return lines.map(line => {
        line.sort((a, b) => a.left + a.right - b.left - b.right)
        const isLeft = line[0].left - box.left < 5, isRight = box.right - line.at(-1).right < 5
        return [isLeft ? 'left' : isRight ? 'right' : 'neither', line.map(it => it.character).join('')]
    })
})"""


def lines_in(tab, selector):
    found = evaluate(tab, f"JSON.stringify(({READ_LINES})({json.dumps(selector)}))")
    return [tuple(line) for line in json.loads(found)]


def letters_seen(tab, url, rows, templates):
    """Approves the one sample, and reads each letter, which has to look the same everywhere."""
    open_older_save(tab, url, COLUMNS, rows, templates)
    wait_for(tab, "Sample 1 of 1")
    tab.click("Approve")
    wait_for(tab, f"{len(rows)} approved")
    letters = []
    for at in range(len(rows)):
        evaluate(tab, f"document.querySelectorAll('.wall .envelope')[{at}].click()")
        wait_for(tab, f"Row {at + 1}" if at else "Sample 1 of 1")
        letters.append(lines_in(tab, ".prose"))

    click_text(tab, "[role=tab] span", "Print")
    for at, letter in enumerate(letters):
        wait_for(tab, f"{at + 1} of {len(rows)}")
        assert lines_in(tab, ".pile p") == letter, f"on the pile: {rows[at]}"
        evaluate(tab, "document.querySelector('[aria-label=\"Next letter\"]').click()")

    tab.call("Emulation.setEmulatedMedia", media="print")
    for at, letter in enumerate(letters):
        assert lines_in(tab, f".print-run .leaf:nth-of-type({at + 1}) p") == letter, f"on paper: {rows[at]}"
    tab.call("Emulation.setEmulatedMedia", media="")
    return letters


def as_drawn(name):
    return name if name.isascii() else name[::-1]


def check_english_letter(tab, url):
    templates = [
        "{Name}\n{Street}\n{Town}",
        "Thank you, {Name}. 2 cards are enclosed.",
        "{Name}, your fee is due.\n25 pounds, please!",
    ]
    for (name, street, town), letter in zip(MEMBERS, letters_seen(tab, url, MEMBERS, templates)):
        drawn = as_drawn(name)
        lines = [drawn, street, town, f"Thank you, {drawn}. 2 cards are enclosed."]
        lines += [f"{drawn}, your fee is due.", "25 pounds, please!"]
        assert letter == [("left", it) for it in lines], letter


def check_hebrew_letter(tab, url):
    templates = ["{Name}\n{Street}", SHALOM + " {Name}"]
    for (name, street, _), letter in zip(MEMBERS, letters_seen(tab, url, MEMBERS, templates)):
        lines = [as_drawn(name), street, f"{as_drawn(name)} {as_drawn(SHALOM)}"]
        assert letter == [("right", it) for it in lines], letter


def check(tab, url):
    tab.call("Emulation.setDeviceMetricsOverride", width=1400, height=900, deviceScaleFactor=1, mobile=False)
    check_english_letter(tab, url)
    check_hebrew_letter(tab, url)


driver.run(check)
