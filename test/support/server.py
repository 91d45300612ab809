"""Starts the built server for a script, and calls it as the page would."""
import contextlib
import http.cookiejar
import json
import os
import pathlib
import subprocess
import tarfile
import time
import urllib.error
import urllib.request
import uuid

PASSWORD = "a-long-password"
cookies = urllib.request.HTTPCookieProcessor(http.cookiejar.CookieJar())
opener = urllib.request.build_opener(cookies, urllib.request.ProxyHandler({}))


def call(export, **arguments):
    url = os.environ["URL"]
    headers = {"Content-Type": "application/json", "Idempotency-Key": str(uuid.uuid4()), "Origin": url}
    request = urllib.request.Request(f"{url}/_calls/{export}", json.dumps(arguments).encode(), headers)
    with opener.open(request, timeout=30) as reply:
        return json.loads(reply.read() or "null")


def refusal(export, **arguments):
    try:
        call(export, **arguments)
    except urllib.error.HTTPError as reply:
        return json.loads(reply.read())["message"]


def sign_in(mailbox):
    call("account/sign_in", email=f"{mailbox}@example.com", password=PASSWORD)


def unpack(name):
    """Fills the server's data folder from an archive in test/data."""
    folder = pathlib.Path("data")
    folder.mkdir()
    with tarfile.open(pathlib.Path(__file__).parent.parent / f"data/{name}.tar.gz") as archive:
        for file in archive:
            (folder / file.name).write_bytes(archive.extractfile(file).read())


def wait_until_serving():
    for _ in range(300):
        try:
            return opener.open(os.environ["URL"] + "/healthz", timeout=5).close()
        except OSError:
            time.sleep(0.1)
    raise SystemExit("the server didn't start")


@contextlib.contextmanager
def serving(admin, **settings):
    settings |= {"ADMIN_EMAIL": f"{admin}@example.com", "ADMIN_PASSWORD": PASSWORD}
    server = subprocess.Popen([os.environ["PROGRAM"]], env=os.environ | settings, stderr=subprocess.DEVNULL)
    try:
        wait_until_serving()
        yield
    finally:
        server.terminate()
        server.wait()
