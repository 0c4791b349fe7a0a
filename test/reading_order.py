#!/usr/bin/env python3
"""Checks in Chromium that what's written right to left leaves the numbers and words around it in
their order."""
import os
import re

from chromium import opened_tab
from served import PASSWORD, Person, Refused, serving

PORT = int(os.environ["PORT"])
SETTINGS = {"SMTP": "log", "ADMIN_EMAIL": "admin@example.com", "ADMIN_PASSWORD": PASSWORD}
BAR = {"number": 1, "grade": "en8", "diameter": 80}
SHAFT = {"grade": "en8", "diameter": 75, "length": 600, "turning_allowance": 5, "cutting_allowance": 10}

# Gives each run of text as its visible letters, each with its left edge and the middle of its line.
LETTERS = r"""() => {
    const runs = new Map(), range = new Range()
    const walker = document.createTreeWalker(document.body, NodeFilter.SHOW_TEXT)
    for (let node; node = walker.nextNode();) {
        if (node.parentElement.closest(".avatar")) continue  // It has only a name's initials.
        let block = node.parentElement
        while (["inline", "contents"].includes(getComputedStyle(block).display)) {
            block = block.parentElement
        }
        for (const { 0: letter, index } of node.data.matchAll(/[^\s\p{Cf}\p{Cc}]/gu)) {
            range.setStart(node, index)
            range.setEnd(node, index + letter.length)
            const { left, top, width, height } = range.getBoundingClientRect()
            if (!runs.has(block)) runs.set(block, [])
            if (width > 0) runs.get(block).push([letter, left, top + height / 2])
        }
    }
    return [...runs.values()]
}"""


def is_drawn(tab, text):
    """Whether a line has those letters side by side, from left to right."""
    drawn = [sorted(run, key=lambda it: it[1]) for run in tab.run(LETTERS)]
    return any(text.replace(" ", "") in "".join(it[0] for it in run) for run in drawn)


def set_up(keeper, name, town, phone):
    shop = {"name": name, "town": town, "phone": phone, "saw_width": 3}
    keeper.call("shops/set_up", details=shop)
    return keeper.call("shops/mine")["id"]


def ask(asker, purpose):
    wanted = {"length": 610, "purpose": purpose}
    return asker.call("requests/ask", seen=BAR, shaft=SHAFT, wanted=wanted)


def ring_about_a_request(tab):
    with serving(os.environ["PROGRAM"], PORT, "server.log", **SETTINGS, DATA="ringing"):
        eve, mia = (Person(PORT, name).join(name, "server.log") for name in ("eve", "mia"))
        set_up(eve, "East Mill", "قوص", "096 284 1530")
        set_up(mia, "مصنع قوص", "قنا", "096 533 2041")
        eve.call("bars/add", details={"grade": "en8", "diameter": 80, "length": 800})
        ask(mia, "Pump shaft")
        tab.visit(mia, "/requests?show=outgoing")
        tab.wait_for("Withdraw")
        assert is_drawn(tab, "096 284 1530")
        tab.visit(eve, "/requests")
        tab.wait_for("Decline")
        assert is_drawn(tab, "096 533 2041")
        tab.click("Agree")
        tab.wait_for("Agree the cut")
        assert is_drawn(tab, "610 mm of bar 1?")


# Each is used for every name, town, purpose, reply, place and note, with that phone number. The
# last two have a character that ends a paragraph, and ones that turn around whatever follows.
WRITINGS = [
    ("6 أكتوبر", "٠٩٦ ٢٨٤-١٥٣٠"),
    ("הבא 80 × 610 mm אל +20 (96) 284 1530", "096 284 1530"),
    ("مصنع\u2029قوص", "096 \u200f284 1530"),
    ("Qus\u2069\u202e", "\u202e096 284 1530"),
]
RIGHT_TO_LEFT = "[\u05d0-\u05ea\u0621-\u064a]"


def visible(text):
    return "".join(it for it in text if it.isprintable() and not it.isspace())


def misplaced(run, writing):
    """The first two neighbors in a run that aren't drawn from left to right, if there are any. What
    was written counts as one piece, whose own numbers and Latin words have to be in order too."""
    text = "".join(it[0] for it in run)
    pieces = [run[slice(*it.span())] for it in re.finditer(f"{re.escape(writing)}|.", text)]
    pairs = list(zip(pieces, pieces[1:]))
    for piece in pieces:
        for one, next_one in zip(piece, piece[1:]):
            if not re.search(RIGHT_TO_LEFT, one[0] + next_one[0]):
                pairs.append(([one], [next_one]))

    for first, second in pairs:
        if any(a[1] > b[1] and abs(a[2] - b[2]) < 8 for a in first for b in second):
            return f"{first[0][0]!r} is to the right of {second[0][0]!r} in {text!r}"


def refusal(step):
    try:
        step()
    except Refused as refused:
        return refused.message
    raise AssertionError("It wasn't refused.")


def tour(tab, writing, phone):
    """Shows each screen and question that has something that people wrote, and yields its name."""
    admin = Person(PORT, "admin").sign_in()
    eve, mia, ned = (Person(PORT, it).join(writing, "server.log") for it in ("eve", "mia", "ned"))

    def see(person, path, *steps):
        tab.visit(person, path)
        tab.wait_for(steps[0])
        for button, text in zip(steps[1::2], steps[2::2]):
            tab.click(button)
            tab.wait_for(text)
        return f"{path} {steps}"

    # Two shops can't have one name, so East Mill asks for its own steel too. A shop's name
    # can't have hidden characters.
    east = set_up(eve, writing.rstrip("\u2069\u202e"), writing, phone)
    set_up(mia, "South Mill", writing, phone)
    bar = {"grade": "en8", "diameter": 80, "length": 2000, "place": writing, "note": writing}
    eve.call("bars/add", details=bar)
    yield see(ned, "/", "Ask to join")
    ned.call("crew/ask_to_join", shop_id=east)
    yield see(ned, "/", "Waiting for")
    yield see(eve, "/shop", "Asked to join", "Let in", "Machinist", "Remove", "from the shop?")
    yield see(eve, "/shop", "Machinist", "Leave this shop", "let you back in")
    yield see(admin, "/people", "Invite someone")
    yield see(admin, "/people/shops", "Open a shop")
    yield see(admin, f"/people/shops/{east}", "Machinist")
    yield see(mia, "/?grade=en8&diameter=75&length=600", "will do")
    yield see(mia, "/bars/1", "Agreed cuts", "Ask for a length", "Send the request")
    yield see(mia, "/bars", "Rows per page", "Filter by Town", "Rows per page")
    yield see(eve, "/rack", "Rows per page")

    need = mia.call("needs/save", shaft=SHAFT, other_grades=[], reason={"purpose": writing})
    eve.call("requests/decline", id=mia.call("needs/ask", id=need, seen=BAR, length=610), reply=writing)
    yield see(mia, "/needs", "Rows per page")
    yield see(mia, f"/needs/{need}", "Declined", "Ask for a length", "Send the request")
    eve.call("requests/agree", id=ask(mia, writing), reply=writing)
    eve.call("requests/withdraw", id=ask(eve, writing))
    ask(eve, writing)
    yield see(mia, "/requests?show=outgoing", "The storekeeper wrote")
    yield see(eve, "/requests?show=history", "Withdrawn")
    yield see(eve, "/requests", "Decline", "Agree", "Agree the cut")

    ask(mia, writing)
    too_many = refusal(lambda: [ask(mia, "Shim") for _ in range(50)])
    eve_id = next(it["id"] for it in admin.call("people/list") if it["email"] == eve.email)
    admin.call("people/set_disabled", id=eve_id, is_disabled=True)
    yield see(mia, "/requests?show=outgoing", "Nobody can answer")
    for message in [too_many, refusal(lambda: ask(mia, "Shim"))]:
        tab.run("text => { document.body.textContent = text }", message)
        yield message


def read_every_screen(tab):
    faults = []
    for number, (writing, phone) in enumerate(WRITINGS):
        with serving(os.environ["PROGRAM"], PORT, "server.log", **SETTINGS, DATA=f"tour-{number}"):
            for screen in tour(tab, writing, phone):
                runs = tab.run(LETTERS)
                assert any(visible(writing) in "".join(it[0] for it in run) for run in runs), screen
                wrong = [fault for run in runs if (fault := misplaced(run, visible(writing)))]
                faults += [f"{screen}: {fault}" for fault in wrong[:1]]

    assert not faults, "\n".join([f"{len(faults)} screens are out of order.", *faults])


with opened_tab() as tab:
    read_every_screen(tab)
    ring_about_a_request(tab)
