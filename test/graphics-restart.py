#!/usr/bin/env python3
# Crashes Chromium's GPU process under the built page, which wipes its canvases, and expects each
# picture to come back. A page test can't do that.
import functools, http.server, json, os, pathlib, shutil, subprocess, sys, tempfile, threading, time

SAMPLE = pathlib.Path("site/src/rules/samples/eleven_nights.json").read_text()
FLAGS = """--headless --no-sandbox --remote-debugging-pipe --window-size=1280,900
  --use-angle=swiftshader --enable-unsafe-swiftshader --ignore-gpu-blocklist --enable-gpu
  --enable-gpu-rasterization --disable-gpu-process-crash-limit --force-prefers-reduced-motion"""

# Each goes on from the last, so most canvases are wiped several times.
SCENES = [
    ("dawn 11", "Show earlier webs"),
    ("dusk 12", "Next evening"),
    ("night 12", "Let her spin"),
    ("night 6 in the viewer", "Open night 6"),
]

# Each canvas's pixels, at 24 by 24. They're copied out, since a canvas that's read leaves the GPU.
PICTURES = """[...document.querySelectorAll("canvas:not([inert])")].map(canvas => {
  const pen = new OffscreenCanvas(24, 24).getContext("2d", { willReadFrequently: true })
  pen.imageSmoothingQuality = "high"
  pen.drawImage(canvas, 0, 0, 24, 24)
  return [...pen.getImageData(0, 0, 24, 24).data]
})"""


class Files(http.server.SimpleHTTPRequestHandler):
    def log_message(self, *_):
        pass


class Page:
    def __init__(self, browser):
        self.browser, self.calls, self.heard = browser, 0, b""
        target = self.call("Target.createTarget", url="about:blank")
        self.session = self.call("Target.attachToTarget", flatten=True, **target)

    def call(self, method, session={}, **params):
        self.calls += 1
        message = dict(id=self.calls, method=method, params=params, **session)
        self.browser.stdin.write(json.dumps(message).encode() + b"\0")
        self.browser.stdin.flush()
        while True:
            while b"\0" not in self.heard:
                self.heard += self.browser.stdout.read1() or sys.exit("Chromium has stopped")
            text, self.heard = self.heard.split(b"\0", 1)
            reply = json.loads(text)
            if reply.get("id") == self.calls:
                return reply["result"]

    def run(self, code):
        reply = self.call(
            "Runtime.evaluate", self.session, expression=code, returnByValue=True, awaitPromise=True
        )
        assert "exceptionDetails" not in reply, reply
        return reply["result"].get("value")

    def visit(self, url):
        self.call("Page.navigate", self.session, url=url)
        is_loaded = f"location.href == '{url}' && document.readyState == 'complete'"
        assert becomes_true(lambda: self.run(is_loaded))

    def click(self, label):
        buttons = "[...document.querySelectorAll('button')]"
        button = f"{buttons}.find(it => (it.ariaLabel ?? it.textContent) == '{label}')"
        assert becomes_true(lambda: self.run(f"{button} != null")), f"there's no {label}"
        self.run(f"{button}.click()")

    def pictures(self):
        self.run("new Promise(done => requestAnimationFrame(() => requestAnimationFrame(done)))")
        return self.run(PICTURES)


def becomes_true(condition):
    deadline = time.monotonic() + 120
    while not condition():
        if time.monotonic() > deadline:
            return False
        time.sleep(0.2)
    return True


def skip(reason):
    pathlib.Path(os.environ["SKIP_FILE"]).write_text(reason)
    sys.exit(0)


# A picture that's painted again can have a few pixels shaded differently.
def is_alike(before, after):
    return sum(abs(a - b) for a, b in zip(before, after)) <= sum(before) / 50


def expect_pictures_back(page, scene):
    before = page.pictures()
    assert before and all(any(picture) for picture in before), f"{scene}: a canvas began blank"
    page.run("window.lost = 0")
    page.call("Browser.crashGpuProcess")
    assert becomes_true(lambda: page.run("lost") >= len(before)), f"{scene}: not all were wiped"

    def changed():
        return sum(not is_alike(*pair) for pair in zip(before, page.pictures(), strict=True))

    assert becomes_true(lambda: changed() == 0), f"{scene}: {changed()} of {len(before)} not back"


def check(page, url):
    page.visit(url + "icon.svg")
    page.run(f"localStorage.setItem('window-spider', {json.dumps(SAMPLE)})")
    page.visit(url)
    page.run("addEventListener('contextlost', () => lost++, true)")
    for scene, button in SCENES:
        page.click(button)
        expect_pictures_back(page, scene)


chromium = os.environ.get("CHROME_PATH") or shutil.which("chromium") or skip("it needs Chromium")
files = functools.partial(Files, directory=os.environ["SITE"])
server = http.server.ThreadingHTTPServer(("127.0.0.1", 0), files)
threading.Thread(target=server.serve_forever, daemon=True).start()
with tempfile.TemporaryDirectory(ignore_cleanup_errors=True) as profile:
    # Chromium hears DevTools on descriptor 3, and answers on 4.
    command = ["sh", "-c", 'exec "$@" 3<&0 4>&1 >/dev/null 2>&1', "sh", chromium, *FLAGS.split()]
    pipes = dict(stdin=subprocess.PIPE, stdout=subprocess.PIPE)
    with subprocess.Popen([*command, f"--user-data-dir={profile}"], **pipes) as browser:
        try:
            check(Page(browser), f"http://127.0.0.1:{server.server_port}/")
        finally:
            browser.terminate()
