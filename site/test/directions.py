#!/usr/bin/env python3
"""Reads letters with Hebrew and Arabic in them as the eye would, by where Chromium puts each character.

A page test can only measure whole elements.
"""
import json, random, re, sys

sys.dont_write_bytecode = True
import driver
from saves import open_mailing

DAVID, MARYAM, SHALOM = "דוד לוי", "مريم حسن", "שלום"
COLUMNS = ["Name", "Street", "Town"]
MEMBERS = [
    ["Ada", "1 Mill Lane", "Ely"],
    [DAVID, "12-14 Lock Row", "Bath"],
    [MARYAM, "3 Weir View", "Wells"],
]

# No passage here has these. The unseen ones are Unicode's controls of direction, a tab and two separators.
FILL_INK = "Zתم7٣(-"
UNSEEN = "\u200e\u200f\u202a\u202b\u202c\u202d\u202e\u2066\u2067\u2068\u2069\x1d\x1f\t"

# Gives each line of each paragraph as the margin that it stands at, and its text from left to right.
READ_LINES = r"""selector => [...document.querySelectorAll(selector)].flatMap(paragraph => {
    const lines = [[]], walker = document.createTreeWalker(paragraph, NodeFilter.SHOW_TEXT)
    while (walker.nextNode()) {
        for (const { 0: character, index } of walker.currentNode.data.matchAll(/[^\p{Cf}]/gu)) {
            const range = new Range()
            range.setStart(walker.currentNode, index)
            range.setEnd(walker.currentNode, index + character.length)
            const { left, right } = range.getBoundingClientRect()
            if (character == '\n') lines.push([])
            else lines.at(-1).push({ character, left, right })
        }
    }
    const box = paragraph.getBoundingClientRect()
    return lines.map(line => {
        line.sort((a, b) => a.left + a.right - b.left - b.right)
        const isLeft = line[0].left - box.left < 5, isRight = box.right - line.at(-1).right < 5
        return [isLeft ? 'left' : isRight ? 'right' : 'neither', line.map(it => it.character).join('')]
    })
})"""


def lines_in(tab, selector):
    found = tab.evaluate(f"JSON.stringify(({READ_LINES})({json.dumps(selector)}))")
    return [tuple(line) for line in json.loads(found)]


def letters_seen(tab, url, rows, templates):
    """Approves the one sample, and reads each letter, which has to look the same everywhere."""
    open_mailing(tab, url, COLUMNS, rows, templates)
    tab.wait_for("Sample 1 of 1")
    tab.click("Approve")
    tab.wait_for(f"{len(rows)} approved")
    letters = []
    for at in range(len(rows)):
        tab.evaluate(f"document.querySelectorAll('.wall .envelope')[{at}].click()")
        tab.wait_for(f"Row {at + 1}" if at else "Sample 1 of 1")
        letters.append(lines_in(tab, ".prose"))

    tab.go_to("Print")
    for at, letter in enumerate(letters):
        tab.wait_for(f"{at + 1} of {len(rows)}")
        assert lines_in(tab, ".pile p") == letter, f"on the pile: {rows[at]}"
        tab.evaluate("document.querySelector('[aria-label=\"Next letter\"]').click()")

    tab.call("Emulation.setEmulatedMedia", media="print")
    for at, letter in enumerate(letters):
        assert lines_in(tab, f".print-run .leaf:nth-of-type({at + 1}) p") == letter, f"on paper: {rows[at]}"
    tab.call("Emulation.setEmulatedMedia", media="")
    return letters


def as_drawn(name):
    return name if name.isascii() else name[::-1]


def check_english_letter(tab, url):
    templates = [
        "{Name}\n{Street}\n{Town}",
        "Thank you, {Name}. 2 cards are enclosed.",
        "{Name}, your fee is due.\n25 pounds, please!",
    ]
    for (name, street, town), letter in zip(MEMBERS, letters_seen(tab, url, MEMBERS, templates)):
        drawn = as_drawn(name)
        lines = [drawn, street, town, f"Thank you, {drawn}. 2 cards are enclosed."]
        lines += [f"{drawn}, your fee is due.", "25 pounds, please!"]
        assert letter == [("left", it) for it in lines], letter


def check_hebrew_letter(tab, url):
    templates = ["{Name}\n{Street}", SHALOM + " {Name}"]
    for (name, street, _), letter in zip(MEMBERS, letters_seen(tab, url, MEMBERS, templates)):
        lines = [as_drawn(name), street, f"{as_drawn(name)} {as_drawn(SHALOM)}"]
        assert letter == [("right", it) for it in lines], letter


def drawn_fill(dice):
    parts = [dice.choice(FILL_INK)] + dice.choices(FILL_INK + UNSEEN + " ", k=dice.randrange(6))
    dice.shuffle(parts)
    return "".join(parts).strip(" ")


def outline(letter):
    """The passages' own words where they stand, with a _ for each stretch of what was filled in."""
    shown = [(margin, re.sub(f"[ {UNSEEN}]", "", line)) for margin, line in letter]
    return [(margin, re.sub(f"[{re.escape(FILL_INK)}]+", "_", line)) for margin, line in shown]


def check_any_fill(tab, url):
    """Whatever fills the blanks, the words around them stand just as they do in the sample."""
    dice = random.Random(26)
    rows = [["Z", "Z", "Z"]] + [[drawn_fill(dice) for _ in COLUMNS] for _ in range(100)]
    passages = [
        "{Name}, 1 {Street | x}. 2 {Town}!",
        "{Name}, 1 of {Street}. 2 אב {Town} גד 3!\n{Name} 4 cards.",
        "{Name}, 1 אב {Street}. 2 of {Town} us 3!\n{Name} 4 גד.",
    ]
    for templates in [passages, passages[::-1]]:
        letters = letters_seen(tab, url, rows, templates)
        for row, letter in zip(rows, letters):
            assert outline(letter) == outline(letters[0]), f"{ascii(row)} gives {outline(letter)}"


def check_lines_of_a_cell(tab, url):
    """Each line of a cell reads its own way, and stands at its passage's margin."""
    lines = [DAVID, "12-14 Lock Row", "020 7946 0000", MARYAM]
    rows = [["Z", "\n".join(lines[at:] + lines[:at]), "Z"] for at in range(len(lines))]
    for greeting, margin in [("Hello", "left"), (SHALOM, "right")]:
        for row, letter in zip(rows, letters_seen(tab, url, rows, ["{Street}", greeting])):
            assert letter == [(margin, as_drawn(it)) for it in row[1].split("\n") + [greeting]], letter


def check(tab, url):
    tab.call("Emulation.setDeviceMetricsOverride", width=1400, height=900, deviceScaleFactor=1, mobile=False)
    check_english_letter(tab, url)
    check_hebrew_letter(tab, url)
    check_any_fill(tab, url)
    check_lines_of_a_cell(tab, url)


driver.run(check)
