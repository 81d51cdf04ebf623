#!/usr/bin/env python3
"""Takes a desk far larger than any newspaper's through the built server, from import to shutdown."""
import http.cookiejar
import json
import os
import subprocess
import time
import urllib.error
import urllib.request

SERVICES, PIECES = 100, 3000
URL = os.environ["URL"].rstrip("/")
EMAIL, PASSWORD = "admin@example.com", "a-long-test-password"
browser = urllib.request.build_opener(urllib.request.HTTPCookieProcessor(http.cookiejar.CookieJar()))


def call(export, **arguments):
    headers = {"Content-Type": "application/json", "Origin": URL}
    request = urllib.request.Request(f"{URL}/_calls/{export}", json.dumps(arguments).encode(), headers)
    try:
        return json.load(browser.open(request, timeout=60))
    except urllib.error.HTTPError as refusal:
        raise SystemExit(f"{export}: {refusal.code} {refusal.read().decode()}")


def wait_for_server():
    for _ in range(300):
        try:
            return browser.open(f"{URL}/healthz", timeout=5)
        except OSError:
            time.sleep(0.1)
    raise SystemExit("The server didn't start.")


def service_row(n):
    """The services are in ten layers, and each needs all of those in the layers below it."""
    needs = ";".join(f"Service {below}" for below in range(n // 10 * 10 + 10, SERVICES))
    return f"Service {n},{100 + n},{needs}"


def piece_row(n):
    services = f"Service {n % SERVICES};Service {n * 7 % SERVICES};Service {n * 13 % SERVICES}"
    link = f"https://example.com/interactive/2016/how-the-city-changed-part-{n}"
    return f"How the city changed block by block (part {n}),2.5,{services},2016,120,{link},Ask Ann"


def replace_a_service():
    """Service 90 is in the bottom layer, so the 90 services above it move with its pieces."""
    desk = call("inventory/whole_desk")
    ids = {service["details"]["name"]: service["id"] for service in desk["services"]}
    old_id = ids["Service 90"]
    new_id = call("services/add", details={"name": "Cheaper", "monthly_cost": 1})
    shown = moving_from(desk, old_id)
    assert (len(shown["piece_ids"]), len(shown["service_ids"])) == (90, 90)
    call("replacing/replace", old_id=old_id, seen=shown, new_id=new_id)

    desk = call("inventory/whole_desk")
    assert moving_from(desk, new_id) == shown
    assert moving_from(desk, old_id) == {"piece_ids": [], "service_ids": []}


def moving_from(desk, old_id):
    return {
        "piece_ids": [it["id"] for it in desk["pieces"] if old_id in it["details"]["service_ids"]],
        "service_ids": [it["id"] for it in desk["services"] if old_id in it["details"]["needed_ids"]],
    }


def retire_everything():
    call("account/sign_in", email=EMAIL, password=PASSWORD)
    services = ["Name,Cost,Needs"] + [service_row(n) for n in range(SERVICES)]
    pieces = ["Title,Hours,Services,Year,Views,Link,Notes"] + [piece_row(n) for n in range(PIECES)]
    assert call("importing/add_services", pasted="\n".join(services)) == SERVICES
    unread = call("importing/unread_columns", listing="pieces", pasted="\n".join(pieces))
    assert unread == [{"number": 7, "heading": "Notes"}]
    assert call("importing/add_pieces", pasted="\n".join(pieces), left_out=unread) == PIECES
    replace_a_service()

    desk = call("inventory/whole_desk")
    call("plans/add", piece_ids=[piece["id"] for piece in desk["pieces"]], name="Everything")
    call("retiring/freeze", seen=desk["pieces"])
    assert sum(len(service["details"]["needed_ids"]) for service in desk["services"]) == 4500
    for service in sorted(desk["services"], key=lambda it: -len(it["details"]["needed_ids"])):
        call("retiring/shut_down", seen=service)

    desk = call("inventory/whole_desk")
    assert sum(service["shut_down"] is not None for service in desk["services"]) == SERVICES + 1


settings = {"ADMIN_EMAIL": EMAIL, "ADMIN_PASSWORD": PASSWORD}
server = subprocess.Popen([os.environ["PROGRAM"]], env=os.environ | settings)
try:
    wait_for_server()
    retire_everything()
finally:
    server.terminate()
    server.wait()
