#!/usr/bin/env python3
"""Takes the focus out of the page while a row is being edited, and brings it back.

A page test's hidden tab keeps the focus, so this opens another of Chromium's tabs.
"""
import sys

sys.dont_write_bytecode = True
import driver
from saves import open_mailing, saved

ALT, CTRL, META, SHIFT = 1, 2, 4, 8


def press_tab(tab, held=0, events=("rawKeyDown", "keyUp")):
    for event in events:
        tab.call("Input.dispatchKeyEvent", type=event, key="Tab", windowsVirtualKeyCode=9, modifiers=held)


def key_in(tab, words):
    for character in words:
        tab.call("Input.dispatchKeyEvent", type="keyDown", key=character, text=character)
        tab.call("Input.dispatchKeyEvent", type="keyUp", key=character)


def look_away(tab):
    other = tab.call("Target.createTarget", url="about:blank")
    tab.until("!document.hasFocus()")
    tab.call("Page.bringToFront")
    tab.until("document.hasFocus()")
    tab.call("Target.closeTarget", **other)


def open_row(tab, url):
    open_mailing(tab, url, ["No", "Name", "Town"], [["1", "Ada", "Ely"]], ["Dear {Name},"])
    tab.go_to("Members")
    button = """document.querySelector('[aria-label="Edit row 1"]')"""
    tab.until(f"{button} != null")
    tab.evaluate(f"{button}.click()")
    tab.until("document.activeElement.matches('.cells textarea')")


def expect_cells(tab, expected):
    tab.click("Save")
    tab.until("!document.querySelector('dialog[open]')")
    cells = saved(tab)["members"][0]["cells"]
    assert cells == expected, f"{cells} should be {expected}"


def check_caret_stays(tab, url):
    """The keys that switch tabs and windows end in Tab, and may be let go after the switch."""
    for held in [None, CTRL, CTRL | SHIFT, ALT, META]:
        open_row(tab, url)
        press_tab(tab)
        key_in(tab, "Ad")
        if held:
            press_tab(tab, held, events=["rawKeyDown"])
        look_away(tab)
        if held:
            press_tab(tab, events=["keyUp"])
        key_in(tab, "ah")
        expect_cells(tab, ["1", "Adah", "Ely"])


def check_selection_stays(tab, url):
    open_row(tab, url)
    press_tab(tab)
    look_away(tab)
    key_in(tab, "Bo")
    expect_cells(tab, ["1", "Bo", "Ely"])


def check_way_round(tab, url):
    """Tab leaves the page after the dialog's last button, and comes back at its first cell."""
    open_row(tab, url)
    press_tab(tab)
    while not tab.evaluate("document.activeElement.value == '1'"):
        press_tab(tab)
    key_in(tab, "7")
    expect_cells(tab, ["7", "Ada", "Ely"])


def check(tab, url):
    check_caret_stays(tab, url)
    check_selection_stays(tab, url)
    check_way_round(tab, url)


driver.run(check)
