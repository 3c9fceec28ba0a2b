#!/usr/bin/env python3
"""Fills the built server with a large product, and compares its answers with a plain model's."""
import http.client
import json
import os
import random
import subprocess
import time
from concurrent.futures import ThreadPoolExecutor

MESSAGES, SCREENS, LANGUAGES, TRANSLATIONS = 3000, 300, 20, 2000
EMAIL, PASSWORD = "admin@example.com", "a-long-password"
session = {}


def call(export, **arguments):
    connection = http.client.HTTPConnection("127.0.0.1", int(os.environ["PORT"]), timeout=60)
    headers = {"content-type": "application/json", **session}
    connection.request("POST", f"/_calls/{export}", json.dumps(arguments), headers)
    reply = connection.getresponse()
    body = reply.read()
    connection.close()
    assert reply.status == 200, (export, reply.status, body)
    if cookies := reply.headers.get_all("set-cookie"):
        session["cookie"] = "; ".join(cookie.split(";")[0] for cookie in cookies)
    return json.loads(body)


def timed(export, **arguments):
    start = time.monotonic()
    result = call(export, **arguments)
    print(f"{export} took {time.monotonic() - start:.2f} s")
    return result


def sign_in():
    for _ in range(300):
        try:
            return call("account/sign_in", email=EMAIL, password=PASSWORD)
        except ConnectionError:
            time.sleep(0.1)
    raise SystemExit("The server didn't start.")


def add_screens():
    """Each screen has messages of its own, and shares a few of the first twenty."""
    names = [f"m{number}" for number in range(MESSAGES)]
    screens = {
        f"s{number}": list(dict.fromkeys(names[number::SCREENS] + random.sample(names[:20], 3)))
        for number in range(SCREENS)
    }
    catalog = {screen: {name: f"en {name}" for name in on} for screen, on in screens.items()}
    assert timed("importing/add_all", catalog=json.dumps(catalog)) == MESSAGES
    return screens


def add_languages():
    """They make one long chain, which this returns with the original last."""
    admin_id = call("people/list")[0]["id"]
    chain = ["en"]
    for letter in "abcdefghijklmnopqrstuvwxyz"[:LANGUAGES]:
        tag = f"qa{letter}"
        call("languages/add", tag=tag, name=tag, fallback=chain[0])
        was = {"name": tag, "fallback": chain[0], "translator_ids": []}
        now = {**was, "translator_ids": [admin_id]}
        call("languages/update", tag=tag, change={"was": was, "now": now})
        chain.insert(0, tag)
    return chain


def translate(screens, chain):
    """Translates some screens whole, and others all but one message."""
    done = set()
    while len(done) < TRANSLATIONS:
        tag, names = random.choice(chain[:-1]), random.choice(list(screens.values()))
        done.update((tag, name) for name in names[random.randrange(2):])
    ids = {message["name"]: message["id"] for message in call("messages/list")}

    def save(tag, name):
        change = {"was": "", "now": f"{tag} {name}"}
        call("translations/save", tag=tag, message_id=ids[name], source=f"en {name}", change=change)

    with ThreadPoolExecutor(8) as pool:
        list(pool.map(save, *zip(*done)))
    return done


def check(screens, chain, done):
    def lacking(tag, names):
        return [name for name in names if tag != "en" and (tag, name) not in done]

    previews = timed("previews/all", tag=chain[0])["previews"]
    assert len(previews) == SCREENS
    for preview in previews:
        names = screens[preview["screen_name"]]
        tag = next(tag for tag in chain if not lacking(tag, names))
        assert [line["text"] for line in preview["lines"]] == [f"{tag} {name}" for name in names]

    lacks = [lacking(chain[0], names) for names in screens.values()]
    expected = {
        name: (sum(name in lack for lack in lacks), lacks.count([name]))
        for name in set().union(*lacks)
    }
    wanted = timed("backlog/queue", tag=chain[0])["wanted"]
    ranks = {it["name"]: (it["gap"]["holds_back"], it["gap"]["completes"]) for it in wanted}
    assert ranks == expected and len(wanted) == len(expected)
    assert list(ranks.values()) == sorted(expected.values(), reverse=True)

    totals = timed("overview/get")["languages"]
    assert sum(language["missing"] for language in totals) == MESSAGES * LANGUAGES - len(done)
    assert sum(message["current"] for message in timed("messages/list")) == len(done)


random.seed(1)
settings = {**os.environ, "ADMIN_EMAIL": EMAIL, "ADMIN_PASSWORD": PASSWORD}
with open("server.log", "w") as log:
    with subprocess.Popen([os.environ["PROGRAM"]], env=settings, stderr=log) as server:
        try:
            sign_in()
            product, languages = add_screens(), add_languages()
            check(product, languages, translate(product, languages))
        finally:
            server.terminate()
