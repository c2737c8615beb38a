#!/usr/bin/env python3
"""Looks at the page's marks in Chromium with forced colors on, which a scene's tab can't do.

A mark shows if taking it away, or putting another in its place, clearly changes the picture there.
"""
import json

from chromium import Browser, Tab
from club import close, hosted, invited, running_server, signed_in

QUIET_GAME = {"payoffs": {"both_share": 3, "both_grab": 1, "grabber": 5, "sharer": 0}, "rounds": 10, "percent_misheard": 0}
COPYCAT = [{"move": move, "after_share": 0, "after_grab": 1, "nickname": ""} for move in ["share", "grab"]]
HAWK = [{"move": "grab", "after_share": 0, "after_grab": 0, "nickname": ""}]

# For each box, how many of its pixels are at least a third lighter or darker in the second picture.
COUNT_CHANGED = """async (pictures, boxes) => {
    const pens = await Promise.all(pictures.map(async png => {
        const bitmap = await createImageBitmap(new Blob([Uint8Array.from(atob(png), it => it.charCodeAt(0))]))
        const pen = new OffscreenCanvas(bitmap.width, bitmap.height).getContext("2d", {willReadFrequently: true})
        pen.drawImage(bitmap, 0, 0)
        return pen
    }))
    return boxes.map(box => {
        const [one, other] = pens.map(pen => pen.getImageData(box.x - 1, box.y - 1, box.width + 2, box.height + 2).data)
        const changed = one.map((_, i) => i % 4 == 0 && [0, 1, 2].some(c => Math.abs(one[i + c] - other[i + c]) > 85))
        return changed.reduce((sum, it) => sum + it, 0)
    })
}"""
FEWEST_PIXELS = 12


def each(tab, selector, expression):
    """Works out `expression` for each visible match, which it knows as `it`."""
    return tab.run(f"[...document.querySelectorAll({json.dumps(selector)})].filter(it => it.checkVisibility()).map(it => {expression})")


def differences(tab, selector, change):
    """Says of each match whether `change` to its attributes makes it look different."""
    boxes = each(tab, selector, "it.getBoundingClientRect().toJSON()")
    assert boxes, f"nothing matches {selector}"
    before = tab.send("Page.captureScreenshot")["data"]
    each(tab, selector, f"(it.was = [it.getAttribute('class'), it.style.cssText], it.dataset.changed = '', {change})")
    after = tab.send("Page.captureScreenshot")["data"]
    each(tab, "[data-changed]", "(it.setAttribute('class', it.was[0]), it.style.cssText = it.was[1], delete it.dataset.changed)")
    return [count >= FEWEST_PIXELS for count in tab.run(f"({COUNT_CHANGED})({json.dumps([before, after])}, {json.dumps(boxes)})")]


HIDE = "it.style.opacity = 0"


def toggle(*classes):
    return f"{json.dumps(classes)}.map(name => it.classList.toggle(name))"


def check_shown(tab, selector, change):
    found = differences(tab, selector, change)
    assert all(found), f"{found.count(False)} of {len(found)} `{selector}` look the same after {change}"


def look_at(tab, address):
    tab.visit(address)
    tab.settle()
    assert tab.run("matchMedia('(forced-colors: active)').matches && document.documentElement.scrollHeight <= innerHeight")


def check_copycat_against_hawk(tab, address):
    look_at(tab, address)
    moves = [each(tab, f".cell.{side} .token", "it.matches('.share')") for side in ["left", "right"]]
    assert moves == [[True] + [False] * 9, [False] * 10], moves
    check_shown(tab, ".cell .token", HIDE)
    check_shown(tab, ".cell .token", toggle("share", "grab"))
    assert differences(tab, ".round", "it.classList.remove('feud', 'opens', 'ends')") == [True] * 10
    check_shown(tab, ".round", toggle("misunderstanding"))


# Any empty element that takes up room is there to be seen. These two only hold what's in them.
MARKS = "main span:empty:not(.count, .bar), .brand span:empty"

# Each class that tells a round or a move from the others, and what can have it.
MEANINGS = {
    "misheard": ".cell:not(.cause)",
    "cause": ".cell.misheard",
    "feud": ".round:not(.opens, .ends)",
    "misunderstanding": ".round.feud",
    "opens": ".round.feud",
    "ends": ".round.feud",
    "current": ".round",
}


def check_every_mark(tab, address):
    look_at(tab, address)
    check_shown(tab, MARKS, HIDE)
    check_shown(tab, ".token", toggle("share", "grab"))
    if each(tab, ".tape", "true"):
        for meaning, selector in MEANINGS.items():
            check_shown(tab, selector, toggle(meaning))


def check_key(tab, marks, count):
    """No item of a key looks like another."""
    classes = each(tab, marks, "it.className")
    assert len(classes) == count, classes
    each(tab, marks, "it.parentNode.style.cssText = 'width: 16rem; height: 2rem'")  # so that nothing moves
    for one in classes:
        assert differences(tab, marks, f"it.className = {json.dumps(one)}") == [other != one for other in classes], one


def main():
    with running_server():
        admin = signed_in("admin@example.com")
        ann, bo = invited(admin, "ann"), invited(admin, "bo")
        tournament = hosted(admin, QUIET_GAME, [(ann, {"name": "Mine", "rows": COPYCAT}), (bo, {"name": "Mine", "rows": HAWK})])
        close(admin, tournament)
        quiet = f"/tournaments/{tournament}"
        editor = "/workshop/" + ann.call("strategies/mine")[0]["id"]
        with Browser() as browser:
            tab = Tab(browser, "/")
            tab.sign_in("ann")
            for scheme in ["light", "dark"]:
                media = {"forced-colors": "active", "prefers-color-scheme": scheme}
                tab.send("Emulation.setEmulatedMedia", features=[{"name": name, "value": value} for name, value in media.items()])
                check_copycat_against_hawk(tab, quiet + "/matches/0/1")
                check_key(tab, ".tape + .key span", 6)
                for address in [quiet, "/guide", editor]:
                    check_every_mark(tab, address)
                check_key(tab, "figure .key span", 4)


main()
