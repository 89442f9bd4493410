"""Starts the built server and calls it, for the scripts beside this file."""
import contextlib, json, os, subprocess, urllib.request

MANAGER = {"email": "manager@example.com", "password": "a-long-password"}
browser = urllib.request.build_opener(
    urllib.request.ProxyHandler({}), urllib.request.HTTPCookieProcessor()
)


@contextlib.contextmanager
def server(**settings):
    settings |= {"ADMIN_EMAIL": MANAGER["email"], "ADMIN_PASSWORD": MANAGER["password"]}
    process = subprocess.Popen(
        [os.environ["PROGRAM"]],
        env=os.environ | settings,
        stdout=subprocess.PIPE,
        stderr=subprocess.DEVNULL,
    )
    try:
        assert process.stdout.readline().startswith(b"ready")
        call("account/sign_in", **MANAGER)
        yield
    finally:
        process.kill()
        process.wait()


def call(route, **arguments):
    request = urllib.request.Request(
        f"{os.environ['URL']}/_calls/{route}",
        json.dumps(arguments).encode(),
        {"content-type": "application/json"},
    )
    with browser.open(request, timeout=30) as reply:
        return json.load(reply)
