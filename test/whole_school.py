#!/usr/bin/env python3
"""Runs a large school through the built server: every household answers every closure and takes its
best matches, and then single days up to the limit. It checks the totals, has each household give up
a day that it hosts, and prints how long the slowest calls took."""
import datetime, random
from built_server import Person, running, set_up_school, slowest, wait_for

HOUSEHOLDS, WEEKS, SWAPS_EACH, REQUESTS_EACH = 200, 8, 3, 4


def join(number, log):
    parent, email = Person(number), f"parent{number}@example.com"
    account = {"name": f"Parent {number}", "email": email, "password": "a-password"}
    parent.call("account/join", **account)
    code = wait_for(log, rf'to "{email}".*\n(?:.*\n)*?.* mail: +([\w-]+)\n')[1]
    parent.call("account/join", code=code, **account)
    profile = {"name": f"Household {number}", "children": random.randint(1, 3)}
    parent.call("households/create", profile=profile)
    return parent


def take_best_match(parent, parents_by_id):
    found = parent.call("matches/list")
    day = next((day for day in found["days"] if day["offers"]), None)
    if day is None:
        return 0
    offer = day["offers"][0]
    terms = {
        "partner_id": offer["partner_id"],
        "they_host": day["day"],
        "we_host": offer["return_days"][0]["day"],
        "our_children": found["our_children"],
        "their_children": offer["children"],
    }
    parents_by_id[offer["partner_id"]].call("swaps/accept", id=parent.call("swaps/propose", terms=terms))
    return found["our_children"] + offer["children"]


def ask_for_single_days(parent, parents_by_id):
    """Asks for more days than the limit allows, and returns how many children were placed."""
    found, requests = parent.call("matches/list"), []
    for day in [day for day in found["days"] if day["hosts"]][:REQUESTS_EACH]:
        host = day["hosts"][0]
        terms = {
            "partner_id": host["id"],
            "they_host": day["day"],
            "our_children": found["our_children"],
            "their_children": host["children"],
        }
        requests.append((parents_by_id[host["id"]], parent.call("swaps/propose", terms=terms)))
    for host, request in requests[:2]:
        host.call("swaps/accept", id=request)
    assert not any(swap["stage"] == "theirs_to_answer" for swap in parent.call("own_swaps/list"))
    return found["our_children"] * len(requests[:2])


def give_up_a_day(parent):
    """Cancels all that they host on one day, saying with the last that they can't, and returns that day."""
    hosted = [swap for swap in parent.call("own_swaps/list") if swap.get("hosting_day")]
    if not hosted:
        return None
    asked = hosted[0]["hosting_day"]
    *others, last = [swap for swap in hosted if swap["hosting_day"]["day"] == asked["day"]]
    for swap in others:
        parent.call("swaps/cancel", id=swap["id"], told=swap["stage"]["agreed"])
    alone = asked | {"other_children": 0}
    parent.call("swaps/cancel", id=last["id"], told=last["stage"]["agreed"], instead="other_plans", asked=alone)
    return asked["day"]


def run(log):
    organizer = set_up_school("America/Chicago")
    for week in range(WEEKS):
        first = datetime.date.today() + datetime.timedelta(weeks=4 * (week + 1))
        last = first + datetime.timedelta(days=6)
        organizer.call("closures/add", reason="Break", first_day=str(first), last_day=str(last))

    parents = {f"Household {number}": join(number, log) for number in range(1, HOUSEHOLDS + 1)}
    parents_by_id = {}
    for entry in organizer.call("roster/list"):
        organizer.call("roster/admit", seen=entry)
        parent = parents_by_id[entry["id"]] = parents[entry["profile"]["name"]]
        for own in parent.call("days/mine"):
            answer = {"can_host": random.randint(1, 4)} if random.random() < 0.25 else "needs_cover"
            parent.call("days/set_answer", day=own["day"], answer=answer)

    placed = sum(take_best_match(it, parents_by_id) for it in list(parents.values()) * SWAPS_EACH)
    singles = sum(ask_for_single_days(it, parents_by_id) for it in parents.values())
    assert singles >= 2 * HOUSEHOLDS and organizer.call("balances/totals") == []
    days = organizer.call("coverage/by_day")
    assert len(days) == 5 * WEEKS and all(day["room"] >= 0 for day in days)
    assert sum(day["covered"] for day in days) == placed + singles and placed > HOUSEHOLDS * SWAPS_EACH
    given_up = [(it, day) for it in parents.values() if (day := give_up_a_day(it))]
    assert len(given_up) > HOUSEHOLDS / 2 and organizer.call("balances/totals") == []
    for it, day in given_up:
        assert [own["answer"] for own in it.call("days/mine") if own["day"] == day] == ["other_plans"]
    parent.call("home/show")
    organizer.call("closures/remove", day=days[0]["day"])
    print({route: f"{seconds * 1000:.0f} ms" for route, seconds in slowest.items()})


random.seed(1)
with running(SMTP="log") as server_log:
    run(server_log)
