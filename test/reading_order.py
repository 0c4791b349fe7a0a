#!/usr/bin/env python3
"""Checks in Chromium that what's written right to left leaves the numbers and words around it in
their order."""
import os

from chromium import opened_tab
from served import Person, serving

PORT = int(os.environ["PORT"])
MAIL = {"SMTP": "log"}

# Gives each run of text as its visible letters, each with its left edge and the middle of its line.
LETTERS = r"""() => {
    const runs = new Map(), range = new Range()
    const walker = document.createTreeWalker(document.body, NodeFilter.SHOW_TEXT)
    for (let node; node = walker.nextNode();) {
        let block = node.parentElement
        while (["inline", "contents"].includes(getComputedStyle(block).display)) {
            block = block.parentElement
        }
        for (const { 0: letter, index } of node.data.matchAll(/[^\s\p{Cf}\p{Cc}]/gu)) {
            range.setStart(node, index)
            range.setEnd(node, index + letter.length)
            const { left, top, width, height } = range.getBoundingClientRect()
            if (!runs.has(block)) runs.set(block, [])
            if (width > 0) runs.get(block).push([letter, left, top + height / 2])
        }
    }
    return [...runs.values()]
}"""


def is_drawn(tab, text):
    """Whether a line has those letters side by side, from left to right."""
    drawn = [sorted(run, key=lambda it: it[1]) for run in tab.run(LETTERS)]
    return any(text.replace(" ", "") in "".join(it[0] for it in run) for run in drawn)


def set_up(keeper, name, town, phone):
    keeper.call("shops/set_up", details={"name": name, "town": town, "phone": phone, "saw_width": 3})


def ask(asker, purpose):
    seen = {"number": 1, "grade": "en8", "diameter": 80}
    return asker.call("requests/ask", seen=seen, shaft=None, wanted={"length": 610, "purpose": purpose})


def ring_about_a_request(tab):
    with serving(os.environ["PROGRAM"], PORT, "server.log", **MAIL, DATA="ringing"):
        eve, mia = (Person(PORT, name).join(name, "server.log") for name in ("eve", "mia"))
        set_up(eve, "East Mill", "قوص", "096 284 1530")
        set_up(mia, "مصنع قوص", "قنا", "096 533 2041")
        eve.call("bars/add", details={"grade": "en8", "diameter": 80, "length": 800})
        ask(mia, "Pump shaft")
        tab.visit(mia, "/requests?show=outgoing")
        tab.wait_for("Withdraw")
        assert is_drawn(tab, "096 284 1530")
        tab.visit(eve, "/requests")
        tab.wait_for("Decline")
        assert is_drawn(tab, "096 533 2041")
        tab.click("Agree")
        tab.wait_for("Agree the cut")
        assert is_drawn(tab, "610 mm of bar 1?")


with opened_tab() as tab:
    ring_about_a_request(tab)
