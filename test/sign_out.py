#!/usr/bin/env python3
"""Looks for an unsaved table in all that a real browser has stored, before and after signing out.

Stet keeps a second copy of each draft in IndexedDB, which a scene can't look at.
"""
from chromium import Browser, Tab
from club import invited, running_server, signed_in, wait_for

STORED = """(async () => {
    const result = request => new Promise(done => request.onsuccess = () => done(request.result))
    const found = [{...localStorage}, {...sessionStorage}]
    for (const {name} of await indexedDB.databases()) {
        const database = await result(indexedDB.open(name))
        for (const store of database.objectStoreNames)
            found.push(await result(database.transaction(store).objectStore(store).getAll()))
        database.close()
    }
    return JSON.stringify(found, (_, value) => value instanceof Map ? [...value] : value)
})()"""
ROWS = [{"move": "grab", "after_share": 0, "after_grab": 0, "nickname": name} for name in ["Poke", "Listen", "Behave"]]


def check(ann, is_from_another_tab):
    address = "/workshop/" + ann.call("strategies/add", strategy={"name": "Secret", "rows": ROWS})
    with Browser(f"profile-{is_from_another_tab}") as browser:
        tab = Tab(browser, address)
        tab.sign_in("ann")
        tab.click("Remove B")
        wait_for(lambda: "Behave" in tab.run(STORED))
        if is_from_another_tab:
            tab = Tab(browser, "/")
        tab.click("Sign out")
        tab.wait_to_show("Welcome back")
        tab.settle()
        assert "Behave" not in tab.run(STORED)


def main():
    with running_server():
        ann = invited(signed_in("admin@example.com"), "ann")
        for is_from_another_tab in [False, True]:
            check(ann, is_from_another_tab)


main()
