#!/usr/bin/env python3
"""Closes the largest tournament that's allowed on the built server, and restarts it.

Forty tangled strategies play 200 rounds with half of the moves misheard. Every match is
then played again here, from the tables, as a check that shares no code with the server.
A second tournament, as large, has feuds that keep flaring up, which are the costliest to blame.
A third has the most blame to save, which has to fit in the memory that one request may use.
A season of 20 full tournaments is finished, and its table is worked out again from their standings.
Last, a host who has the most invitations out is disabled, which ends them all in one change.
"""
import collections
import concurrent.futures
import itertools
import random
import time

from club import close, hosted, invited, running_server, signed_in

PAYOFFS = {"both_share": 61, "both_grab": 17, "grabber": 100, "sharer": 3}
GAME = {"payoffs": PAYOFFS, "rounds": 200, "percent_misheard": 50}
COUNTED = 12
SERIALS = itertools.count()  # so that no two entries have the same name


def tangled_rows(rng):
    return [
        {"move": rng.choice(["share", "grab"]), "after_share": rng.randrange(8), "after_grab": rng.randrange(8), "nickname": ""}
        for _ in range(8)
    ]


def flaring_rows(phase):
    """Shares until it hears a grab, and from then on grabs in every third round."""
    calm = {"move": "share", "after_share": 0, "after_grab": 1 + phase, "nickname": ""}
    return [calm] + [
        {"move": "share" if i % 3 else "grab", "after_share": i % 6 + 1, "after_grab": i % 6 + 1, "nickname": ""}
        for i in range(1, 8)
    ]


def wordy_rows():
    """A search for the most blame found this. Against itself it has about 3,400 causes in a leg."""
    moves = ["grab", "grab", "share", "grab", "grab", "share", "share", "share"]
    arrows = [(2, 7), (4, 5), (3, 1), (5, 4), (6, 2), (6, 2), (1, 3), (6, 3)]
    return [{"move": move, "after_share": a, "after_grab": b, "nickname": ""} for move, (a, b) in zip(moves, arrows)]


def play_leg(mine, theirs, mishearings):
    """Returns my points. Each mishearing is a pair, of whether I mishear and whether they do."""
    pays = {"shareshare": "both_share", "grabgrab": "both_grab", "grabshare": "grabber", "sharegrab": "sharer"}
    me, them, points = mine[0], theirs[0], 0
    for i_mishear, they_mishear in mishearings:
        points += PAYOFFS[pays[me["move"] + them["move"]]]
        me, them = (
            mine[me["after_grab" if (them["move"] == "grab") != i_mishear else "after_share"]],
            theirs[them["after_grab" if (me["move"] == "grab") != they_mishear else "after_share"]],
        )
    return points


def fill_and_close(admin, players, tables, seconds_allowed=3, season=None):
    entries = [(players[name], {"name": f"{name} no. {next(SERIALS)}", "rows": rows}) for name, rows in tables.items()]
    tournament = hosted(admin, GAME, entries, season)
    began = time.monotonic()
    close(admin, tournament)
    seconds = time.monotonic() - began
    print(f"closing took {seconds:.2f} s")
    assert seconds < seconds_allowed, "everyone else's changes wait while a tournament closes"
    return tournament


def check_totals(outcome, tables):
    first_leg = [(it["left"], it["right"]) for it in outcome["pattern"]]
    second_leg = [(right, left) for left, right in first_leg]
    assert sum(left + right for left, right in first_leg) == 200
    assert len(outcome["standings"]) == 40
    for standing in outcome["standings"]:
        name = standing["contestant"]["player"]
        rivals = [rows for rival, rows in tables.items() if rival != name]
        expected = sum(play_leg(tables[name], rows, leg) for rows in rivals for leg in (first_leg, second_leg))
        assert standing["points"] == expected, f"{name} has {standing['points']} and not {expected}"


def check_flare_ups(outcome):
    """Nobody would have grabbed with everything heard right. About two legs in three have 65 feuds."""
    bouts = [bout for standing in outcome["standings"] for bout in standing["bouts"] if bout]
    assert sum(bout["feud_count"] for bout in bouts) > 60 * len(bouts)
    assert all(bout["misunderstanding_count"] == bout["feud_count"] for bout in bouts)


def all_finished(admin, before=None):
    page = admin.call("results/finished", before=before)
    return page["items"] + (all_finished(admin, page["next"]) if page.get("next") else [])


def check_figures(admin, tournament):
    """Counts the winner's shares and feuds again from their replays, and finds the winners again."""
    standings = admin.call("results/outcome", tournament_id=tournament)["standings"]
    me = standings[0]["contestant"]["number"]
    for other, bout in enumerate(standings[0]["bouts"]):
        if other == me:
            continue
        played = admin.call("results/replay", tournament_id=tournament, one=me, other=other)["played"]
        side, legs = "left" if me < other else "right", [played["first_leg"], played["second_leg"]]
        feuds = [feud for leg in legs for feud in leg["feuds"]]
        lengths = [feud["end"] - feud["start"] for feud in feuds if feud["causes"]]
        assert bout == {
            "points": played["score"][side],
            "share_count": sum(it[side]["move"] == "share" for leg in legs for it in leg["rounds"]),
            "feud_count": len(feuds),
            "misunderstanding_count": len(lengths),
            "longest_misunderstanding": max(lengths, default=0),
        }

    [listed] = [it for it in all_finished(admin) if it["listing"]["id"] == tournament]
    best = max(it["points"] for it in standings)
    assert listed["winners"] == [it["contestant"] for it in standings if it["points"] == best]


def play_season(admin, players, rng):
    """Each tournament has 40 of the players. They choose from a few tables, so that many tie."""
    season = admin.call("season_hosting/start", terms={"title": "The longest", "counted": COUNTED})
    choices = [tangled_rows(rng) for _ in range(12)]
    tournaments = []
    for _ in range(20):
        tables = {name: rng.choice(choices) for name in rng.sample(sorted(players), 40)}
        tournaments.append(fill_and_close(admin, players, tables, season=season))

    check_season(admin, season, tournaments)
    admin.call("season_hosting/finish", seen=admin.call("seasons/one", id=season)["listing"])
    return season, tournaments


def check_season(admin, season, tournaments):
    """Returns those in first place, with their strategies."""
    earned, wins, latest = collections.defaultdict(dict), collections.Counter(), {}
    for column, tournament in enumerate(tournaments):
        standings = admin.call("results/outcome", tournament_id=tournament)["standings"]
        for mine in standings:
            name, others = mine["contestant"]["player"], [it["points"] for it in standings if it is not mine]
            earned[name][column] = 1 + 2 * sum(it < mine["points"] for it in others) + others.count(mine["points"])
            wins[name] += mine["rank"] == 1
            latest[name] = mine["contestant"]["strategy_name"]

    expected = {}
    for name, results in earned.items():
        best = sorted(results, key=lambda column: (-results[column], column))[:COUNTED]
        scores = [{"points": results[i], "counts": i in best} if i in results else None for i in range(20)]
        expected[name] = (sum(results[column] for column in best), wins[name], scores)

    table = admin.call("season_table/one", id=season)
    assert [it["id"] for it in table["tournaments"]] == tournaments
    assert {it["player"]: (it["total"], it["wins"], it["scores"]) for it in table["rows"]} == expected
    assert {it["player"]: it["strategy_name"] for it in table["rows"]} == latest
    figures = sorted((it[:2] for it in expected.values()), reverse=True)
    assert [(it["total"], it["wins"]) for it in table["rows"]] == figures
    assert [it["place"] for it in table["rows"]] == [1 + figures.index(it) for it in figures]
    return [{"player": it["player"], "strategy_name": latest[it["player"]]} for it in table["rows"] if it["place"] == 1]


def check_many_invitations(admin, count=1000):
    def listed():
        return {it["name"]: it for it in admin.call("people/list")}

    def invite(i):
        host.call("people/invite", name=f"guest{i}".ljust(100, "x"), email=f"guest{i}@example.com", role="player")

    before = listed()
    admin.call("people/set_role", id=before["player0"]["id"], role="host")
    host = signed_in("player0@example.com")
    with concurrent.futures.ThreadPoolExecutor(16) as pool:
        list(pool.map(invite, range(count)))

    assert listed()["player0"]["invitations_out"] == count
    admin.call("people/set_disabled", id=before["player0"]["id"], is_disabled=True)
    assert listed().keys() == before.keys()


def main():
    rng = random.Random(1)
    tables = {f"player{i}": tangled_rows(rng) for i in range(40)}
    with running_server():
        admin = signed_in("admin@example.com")
        players = {name: invited(admin, name) for name in tables}
        tournament = fill_and_close(admin, players, tables)
        flaring = fill_and_close(admin, players, {name: flaring_rows(i % 3) for i, name in enumerate(players)})
        wordy = fill_and_close(admin, players, {name: wordy_rows() for name in players}, seconds_allowed=5)
        newcomers = {f"newcomer{i}": invited(admin, f"newcomer{i}") for i in range(10)}
        season, its_tournaments = play_season(admin, players | newcomers, rng)

    with running_server():
        check_totals(admin.call("results/outcome", tournament_id=tournament), tables)
        check_flare_ups(admin.call("results/outcome", tournament_id=flaring))
        for closed in [tournament, flaring, wordy]:
            check_figures(admin, closed)
        [finished] = admin.call("season_table/finished")
        assert finished["leaders"] == check_season(admin, season, its_tournaments)
        check_many_invitations(admin)


main()
