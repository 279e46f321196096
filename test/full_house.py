#!/usr/bin/env python3
"""Fills a potluck to every limit on the built server, and checks that its screens still load."""
import json
import os
import re
import subprocess
import time
import urllib.error
import urllib.request
import uuid

GUESTS, DISHES, LIST_SIZE = 100, 100, 40
ENTRIES, DISH_ENTRIES = 30, 60
POTLUCKS = 50
FOODS = ["pesto", "brioche", "kimchi", "sausage", "satay", "hummus", "granola", "ravioli"]


class Guest:
    def __init__(self, name):
        self.cookie = ""
        account = {"name": name, "email": f"{name}@example.com", "password": "a-long-password"}
        mailed_before = len(mailed_codes())
        self.call("account/join", **account)
        wait_until(lambda: len(mailed_codes()) > mailed_before)
        self.call("account/join", code=mailed_codes()[-1], **account)

    def call(self, export, **arguments):
        headers = {
            "Content-Type": "application/json",
            "Cookie": self.cookie,
            "Idempotency-Key": uuid.uuid4().hex,
            "Origin": os.environ["URL"],
        }
        address = f"{os.environ['URL']}/_calls/{export}"
        request = urllib.request.Request(address, json.dumps(arguments).encode(), headers)
        with urllib.request.urlopen(request, timeout=30) as reply:
            self.cookie = reply.headers.get("Set-Cookie", self.cookie).split(";")[0]
            return json.loads(reply.read() or "null")

    def refusal(self, export, **arguments):
        try:
            self.call(export, **arguments)
        except urllib.error.HTTPError as refusal:
            return refusal.read().decode()
        raise AssertionError(f"{export} wasn't refused")


def mailed_codes():
    with open("server.log") as log:
        return re.findall(r"mail: +(\w{4}-\w{4}-\w{4})", log.read())


def wait_until(condition):
    deadline = time.monotonic() + 20
    while not condition():
        assert time.monotonic() < deadline, "the server took too long"
        time.sleep(0.01)


def is_serving():
    try:
        return urllib.request.urlopen(f"{os.environ['URL']}/healthz").status == 200
    except OSError:
        return False


def fill_guest_list(host, potluck_id):
    code = host.call("invitations/code", potluck_id=potluck_id)
    for number in range(GUESTS):
        guest = Guest(f"guest{number}") if number else host
        guest.call("invitations/accept", invitation_code=code)
        avoids = [f"x{number}x{n}" for n in range(LIST_SIZE - 1)] + ["kiwi"]
        guest.call("diets/save", change={"was": [], "now": avoids})

    assert "This potluck is full" in Guest("latecomer").refusal("invitations/accept", invitation_code=code)


def fill_menu(host, potluck_id):
    """Only each dish's last ingredient rules it out, so no search can stop early."""
    course_id = host.call("potlucks/one", potluck_id=potluck_id)["courses"][0]["id"]
    names = [f"{FOODS[n % len(FOODS)]} {n}" for n in range(LIST_SIZE - 1)] + ["kiwi"]
    ingredients = [{"name": name, "is_on_side": False} for name in names]
    recipe = {"name": "Stew", "course_id": course_id, "ingredients": ingredients, "is_finished": True}
    for _ in range(DISHES):
        host.call("dishes/add", potluck_id=potluck_id, new_recipe=recipe)
    return course_id, ingredients


def check_full_house():
    host = Guest("host")
    occasion = {"title": "Feast", "date": "2999-01-01", "place": "", "note": ""}
    potluck_id = host.call("potlucks/create", occasion=occasion, course_names=list("ABCDEFGH"))
    fill_guest_list(host, potluck_id)
    course_id, ingredients = fill_menu(host, potluck_id)

    def timed(export, **arguments):
        started = time.monotonic()
        result = host.call(export, potluck_id=potluck_id, **arguments)
        print(f"{export} took {time.monotonic() - started:.2f} s")
        return result

    assert len(timed("plates/all")) == GUESTS
    course = timed("menu/whole")["courses"][0]
    assert len(course["hungry"]) == GUESTS
    titles = [dish["name"] for dish in course["dishes"]]
    assert len(set(titles)) == DISHES
    ranked = timed("suggestions/ranked")
    for names in ["fed", "to_check_if_left_out", "to_check_if_on_side"]:
        assert [len(change[names]) for change in ranked] == [GUESTS] * DISHES
    timed("dishes/mark_essential", dish_id=ranked[0]["dish_id"], ingredient="kiwi")
    assert timed("suggestions/ranked") == ranked[1:]
    preview = timed("menu/preview", course_id=course_id, ingredients=ingredients)
    assert preview["advice"][-1]["gaps_closed"] == GUESTS

    # One more from a screen that hasn't heard of the full list is too many.
    avoids = host.call("diets/mine")
    assert "up to 40" in host.refusal("diets/save", change={"was": [], "now": ["sesame"]})
    assert host.call("diets/mine") == avoids

    # With the kiwi off their list, the host can eat every dish, and has the most to check.
    host.call("diets/save", change={"was": avoids, "now": avoids[:-1]})
    choices = timed("choices/of_guest", guest_id=timed("plates/all")[0]["guest_id"])
    assert choices["unclear"] == avoids[:-1]
    on_plate = choices["courses"][0]["on_plate"]
    assert [len(choice["unknown"]) for choice in on_plate] == [LIST_SIZE - 1] * DISHES
    assert [choice["name"] for choice in on_plate] == [f"{title} (host's)" for title in titles]
    check_contents(host, potluck_id, timed, [choice["dish_id"] for choice in on_plate])


def check_contents(host, potluck_id, timed, dish_ids):
    """Gives each dish its most entries, and ticks all but the kiwi. The host relies on the pesto's."""
    bare = host.call("dishes/recipe", potluck_id=potluck_id, dish_id=dish_ids[1])
    ingredients = [dict(ingredient) for ingredient in bare["ingredients"]]
    for ingredient in ingredients[:-1]:
        ingredient.update(contents=["caesar dressing"], is_complete=True)
    ingredients[-1]["contents"] = [f"dumplings {n}" for n in range(DISH_ENTRIES - LIST_SIZE + 1)]
    full = {**bare, "ingredients": ingredients}
    for dish_id in dish_ids:
        dish = {"potluck_id": potluck_id, "dish_id": dish_id}
        host.call("dishes/update", change={"was": host.call("dishes/recipe", **dish), "now": full}, **dish)

    # The page's types can't hold a 31st entry, so no scene can send one.
    too_many = {**bare, "ingredients": [{"name": "stock", "contents": [f"x{n}" for n in range(ENTRIES + 1)]}]}
    assert "up to 30 entries" in host.refusal("dishes/update", change={"was": full, "now": too_many}, **dish)

    # A page from a release that had no contents leaves them out of both sides of its change.
    old_page = {**bare, "ingredients": [{"name": ingredient["name"]} for ingredient in ingredients]}
    change = {"was": old_page, "now": {**old_page, "name": "Hotpot"}}
    assert "changed_elsewhere" in host.refusal("dishes/update", change=change, **dish)
    assert host.call("dishes/recipe", **dish) == full

    avoids = host.call("diets/mine")
    host.call("diets/save", change={"was": avoids, "now": avoids + ["basil"]})
    assert timed("menu/whole")["courses"][0]["dishes"][-1]["ingredients"][0]["relied_on_by"] == ["host"]
    assert [len(change["fed"]) for change in timed("suggestions/ranked")] == [GUESTS - 1] * DISHES
    preview = timed("menu/preview", course_id=full["course_id"], ingredients=ingredients)
    assert preview["advice"][-1]["gaps_closed"] == GUESTS - 1
    choices = timed("choices/of_guest", guest_id=timed("plates/all")[0]["guest_id"])
    shown = [(len(it["relied_on"]), len(it["unknown"])) for it in choices["courses"][0]["on_plate"]]
    assert shown == [(5, DISH_ENTRIES)] * DISHES
    check_offers(host, full)


def check_offers(host, recipe):
    """Gives the host their most potlucks, each with a full menu, in which every dish matches."""
    for number in range(1, POTLUCKS):
        occasion = {"title": f"Feast {number}", "date": f"{2999 + number}-01-01"}
        potluck_id = host.call("potlucks/create", occasion=occasion, course_names=["A"])
        course_id = host.call("potlucks/one", potluck_id=potluck_id)["courses"][0]["id"]
        for n in reversed(range(DISHES)):
            dish = {**recipe, "course_id": course_id, "name": f"Stew {n:02} ".ljust(80, "é")}
            host.call("dishes/add", potluck_id=potluck_id, new_recipe=dish)

    started = time.monotonic()
    offers = host.call("offers/matching", typed="STEW")
    print(f"offers/matching took {time.monotonic() - started:.2f} s")
    assert [(it["potluck_id"], it["name"][:7]) for it in offers] == [(potluck_id, f"Stew 0{n}") for n in range(5)]
    start = host.call("offers/chosen", potluck_id=potluck_id, dish_id=offers[0]["dish_id"])
    assert start["ingredients"] == [{**it, "is_complete": False} for it in recipe["ingredients"]]


os.environ["SMTP"] = "log"
with open("server.log", "w") as output:
    server = subprocess.Popen([os.environ["PROGRAM"]], stdout=output, stderr=output)
try:
    wait_until(is_serving)
    check_full_house()
finally:
    server.terminate()
    server.wait()
