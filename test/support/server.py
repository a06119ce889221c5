"""Runs the built server, and calls it as a curator's page would."""
import contextlib
import http.cookiejar
import json
import os
import socket
import subprocess
import sys
import time
import urllib.request

PORT = int(os.environ["PORT"])
ORIGIN = f"http://127.0.0.1:{PORT}"
browser = urllib.request.build_opener(
    urllib.request.ProxyHandler({}), urllib.request.HTTPCookieProcessor(http.cookiejar.CookieJar())
)


def call(export, **arguments):
    headers = {"content-type": "application/json", "origin": ORIGIN}
    body = json.dumps(arguments, ensure_ascii=False).encode()
    request = urllib.request.Request(f"{ORIGIN}/_calls/{export}", body, headers)
    with browser.open(request, timeout=30) as reply:
        return json.loads(reply.read() or "null")


def wait_for_server():
    for _ in range(300):
        try:
            return socket.create_connection(("127.0.0.1", PORT)).close()
        except ConnectionRefusedError:
            time.sleep(0.1)
    sys.exit("The server didn't start.")


@contextlib.contextmanager
def signed_in(program, data_folder):
    login = {"email": "curator@example.com", "password": "a-long-test-password"}
    settings = {"DATA": data_folder, "ADMIN_EMAIL": login["email"], "ADMIN_PASSWORD": login["password"]}
    server = subprocess.Popen([program], env=os.environ | settings, stderr=subprocess.DEVNULL)
    try:
        wait_for_server()
        call("account/sign_in", **login)
        yield
    finally:
        server.terminate()
        server.wait()
