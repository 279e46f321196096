#!/usr/bin/env python3
"""Fills a potluck to every limit on the built server, and checks that its screens still load."""
import json
import os
import re
import subprocess
import time
import urllib.error
import urllib.request
import uuid

GUESTS, DISHES, LIST_SIZE = 100, 100, 40
FOODS = ["pesto", "brioche", "kimchi", "sausage", "satay", "hummus", "granola", "ravioli"]


class Guest:
    def __init__(self, name):
        self.cookie = ""
        account = {"name": name, "email": f"{name}@example.com", "password": "a-long-password"}
        mailed_before = len(mailed_codes())
        self.call("account/join", **account)
        wait_until(lambda: len(mailed_codes()) > mailed_before)
        self.call("account/join", code=mailed_codes()[-1], **account)

    def call(self, export, **arguments):
        headers = {
            "Content-Type": "application/json",
            "Cookie": self.cookie,
            "Idempotency-Key": uuid.uuid4().hex,
            "Origin": os.environ["URL"],
        }
        address = f"{os.environ['URL']}/_calls/{export}"
        request = urllib.request.Request(address, json.dumps(arguments).encode(), headers)
        with urllib.request.urlopen(request, timeout=30) as reply:
            self.cookie = reply.headers.get("Set-Cookie", self.cookie).split(";")[0]
            return json.loads(reply.read() or "null")


def mailed_codes():
    with open("server.log") as log:
        return re.findall(r"mail: +(\w{4}-\w{4}-\w{4})", log.read())


def wait_until(condition):
    deadline = time.monotonic() + 20
    while not condition():
        assert time.monotonic() < deadline, "the server took too long"
        time.sleep(0.01)


def is_serving():
    try:
        return urllib.request.urlopen(f"{os.environ['URL']}/healthz").status == 200
    except OSError:
        return False


def fill_guest_list(host, potluck_id):
    code = host.call("invitations/code", potluck_id=potluck_id)
    for number in range(GUESTS):
        guest = Guest(f"guest{number}") if number else host
        guest.call("invitations/accept", invitation_code=code)
        avoids = [f"x{number}x{n}" for n in range(LIST_SIZE - 1)] + ["kiwi"]
        guest.call("diets/save", change={"was": [], "now": avoids})

    latecomer = Guest("latecomer")
    try:
        latecomer.call("invitations/accept", invitation_code=code)
    except urllib.error.HTTPError as refusal:
        assert b"This potluck is full" in refusal.read()
    else:
        raise AssertionError("a guest joined a full potluck")


def fill_menu(host, potluck_id):
    """Only each dish's last ingredient rules it out, so no search can stop early."""
    course_id = host.call("potlucks/one", potluck_id=potluck_id)["courses"][0]["id"]
    names = [f"{FOODS[n % len(FOODS)]} {n}" for n in range(LIST_SIZE - 1)] + ["kiwi"]
    ingredients = [{"name": name, "is_on_side": False} for name in names]
    recipe = {"name": "Stew", "course_id": course_id, "ingredients": ingredients, "is_finished": True}
    for _ in range(DISHES):
        host.call("dishes/add", potluck_id=potluck_id, new_recipe=recipe)
    return course_id, ingredients


def check_full_house():
    host = Guest("host")
    occasion = {"title": "Feast", "date": "2999-01-01", "place": "", "note": ""}
    potluck_id = host.call("potlucks/create", occasion=occasion, course_names=list("ABCDEFGH"))
    fill_guest_list(host, potluck_id)
    course_id, ingredients = fill_menu(host, potluck_id)

    def timed(export, **arguments):
        started = time.monotonic()
        result = host.call(export, potluck_id=potluck_id, **arguments)
        print(f"{export} took {time.monotonic() - started:.2f} s")
        return result

    assert len(timed("plates/all")) == GUESTS
    assert len(timed("menu/whole")["courses"][0]["hungry"]) == GUESTS
    ranked = timed("suggestions/ranked")
    for names in ["fed", "to_check_if_left_out", "to_check_if_on_side"]:
        assert [len(change[names]) for change in ranked] == [GUESTS] * DISHES
    timed("dishes/mark_essential", dish_id=ranked[0]["dish_id"], ingredient="kiwi")
    assert timed("suggestions/ranked") == ranked[1:]
    preview = timed("menu/preview", course_id=course_id, ingredients=ingredients)
    assert preview["advice"][-1]["gaps_closed"] == GUESTS

    # With the kiwi off their list, the host can eat every dish, and has the most to check.
    avoids = host.call("diets/mine")
    host.call("diets/save", change={"was": avoids, "now": avoids[:-1]})
    choices = timed("choices/of_guest", guest_id=timed("plates/all")[0]["guest_id"])
    assert choices["unclear"] == avoids[:-1]
    on_plate = choices["courses"][0]["on_plate"]
    assert [len(choice["unknown"]) for choice in on_plate] == [LIST_SIZE - 1] * DISHES


os.environ["SMTP"] = "log"
with open("server.log", "w") as output:
    server = subprocess.Popen([os.environ["PROGRAM"]], stdout=output, stderr=output)
try:
    wait_until(is_serving)
    check_full_house()
finally:
    server.terminate()
    server.wait()
