#!/usr/bin/env python3
"""Looks at the built page's pixels under every kind of theme, which a page test can't turn on."""
import functools, http.server, itertools, json, math, os, shutil, subprocess, sys, tempfile
import threading, time

COLORS_IN = """async base64 => {
    const bytes = Uint8Array.from(atob(base64), it => it.charCodeAt(0))
    const picture = await createImageBitmap(new Blob([bytes]))
    const pen = new OffscreenCanvas(picture.width, picture.height).getContext("2d")
    pen.drawImage(picture, 0, 0)
    const { data } = pen.getImageData(0, 0, picture.width, picture.height), counts = new Map()
    for (const it of new Uint32Array(data.buffer)) counts.set(it, (counts.get(it) ?? 0) + 1)
    return [...counts.keys()].sort((a, b) => counts.get(b) - counts.get(a))
}"""


class Site(http.server.SimpleHTTPRequestHandler):
    def log_message(self, *_):
        pass


class Tab:
    """One tab of Chromium, driven through its debugging pipe. Chromium ends when that closes."""

    def __init__(self, chromium, profile):
        # Chromium's own sandbox won't start for root.
        flags = ["--no-sandbox"] if os.geteuid() == 0 else []
        self.browser = subprocess.Popen(
            ["sh", "-c", 'exec "$@" 3<&0 4>&1 >/dev/null 2>&1', "sh", chromium, "--headless",
             "--remote-debugging-pipe", f"--user-data-dir={profile}", *flags],
            stdin=subprocess.PIPE, stdout=subprocess.PIPE)
        self.call_count, self.unread, self.session = 0, b"", {}
        target = self.call("Target.createTarget", url="about:blank")
        self.session = self.call("Target.attachToTarget", flatten=True, **target)

    def call(self, method, **params):
        self.call_count += 1
        request = {"id": self.call_count, "method": method, "params": params, **self.session}
        self.browser.stdin.write(json.dumps(request).encode() + b"\0")
        self.browser.stdin.flush()
        while True:
            while b"\0" not in self.unread:
                self.unread += self.browser.stdout.read1() or sys.exit("Chromium has gone")
            message, self.unread = self.unread.split(b"\0", 1)
            reply = json.loads(message)
            if reply.get("id") == self.call_count:
                assert "error" not in reply, reply
                return reply["result"]

    def run(self, script):
        reply = self.call("Runtime.evaluate", expression=script, returnByValue=True, awaitPromise=True)
        assert "exceptionDetails" not in reply, reply
        return reply["result"].get("value")

    def wait_for(self, condition):
        deadline = time.monotonic() + 120
        while not self.run(condition):
            assert time.monotonic() < deadline, f"{condition} never held"
            time.sleep(0.05)

    def click(self, label):
        self.run(f"""[...document.querySelectorAll("button")]
            .find(it => (it.ariaLabel ?? it.textContent.trim()) == {label!r}).click()""")

    def set_theme(self, forced_colors, scheme, darkens_pages):
        self.call("Emulation.setAutoDarkModeOverride", enabled=darkens_pages)
        self.call("Emulation.setEmulatedMedia", features=[
            {"name": "forced-colors", "value": forced_colors},
            {"name": "prefers-color-scheme", "value": scheme}])

    def colors(self, selector, margin):
        """The colors that show in an element, commonest first, but for a share at each edge."""
        x, y, width, height = self.run(f"""{{
            const it = document.querySelector({selector!r})
            it.scrollIntoView({{ block: "nearest" }})
            const box = it.getBoundingClientRect();
            [box.x + scrollX, box.y + scrollY, box.width, box.height] }}""")
        png = self.call("Page.captureScreenshot", clip={
            "x": x + margin * width, "y": y + margin * height, "scale": 1,
            "width": (1 - 2 * margin) * width, "height": (1 - 2 * margin) * height})["data"]
        return [tuple(it.to_bytes(4, "little")[:3]) for it in self.run(f"({COLORS_IN})({png!r})")]

    def close(self):
        self.browser.stdin.close()
        self.browser.wait()


def luminance(color):
    r, g, b = (c / 12.92 if c <= 0.04045 else ((c + 0.055) / 1.055) ** 2.4
               for c in (it / 255 for it in color))
    return 0.2126 * r + 0.7152 * g + 0.0722 * b


def contrast(light, dark):
    return (luminance(light) + 0.05) / (luminance(dark) + 0.05)


# Whether colors are forced, the color scheme, and whether the browser darkens pages by itself.
THEMES = list(itertools.product(["none", "active"], ["light", "dark"], [False, True]))

INK, RED, BLUE = (0x1b, 0x1a, 0x24), (0xe0, 0x40, 0x2a), (0x2b, 0x8f, 0xd0)
FINISHED = ".watch:enabled"

# The page gets no frames while `isStopped` holds, so that a passing stage can be looked at.
STOPPER = """{
    const request = requestAnimationFrame
    window.isStopped = () => false
    window.requestAnimationFrame = next =>
        request(time => isStopped() ? requestAnimationFrame(next) : next(time))
}"""


def run_until(tab, selector, *clicks, least_size=1):
    """Runs the page until the selector finds an element with that much markup, and stops it."""
    size = f"document.querySelector({selector!r})?.outerHTML.length"
    tab.run(f"isStopped = () => {size} >= {least_size}")
    for label in clicks:
        tab.click(label)
    tab.wait_for("isStopped()")


def faults_in(tab, scene, picture, marks, zooms=True):
    """Under every theme, the picture is mostly light paper, with marks of each of these colors."""
    for theme in THEMES:
        tab.set_theme(*theme)
        colors = tab.colors(picture, 0.1)
        ratio = contrast(colors[0], INK)
        if ratio < 7:
            yield f"{scene}, {theme}: the paper's contrast with the ink is {ratio:.1f} to 1"
        for mark in marks:
            if not any(math.dist(mark, it) < 24 for it in colors):
                yield f"{scene}, {theme}: nothing has the color {mark}"

        if zooms:
            button = sorted(tab.colors(f"{picture} .zoomable-buttons button", 0.2), key=luminance)
            if contrast(button[-1], button[0]) < 7:
                yield f"{scene}, {theme}: the button that zooms in can't be seen"


def faults(tab):
    run_until(tab, ".points", "Sketch")
    yield from faults_in(tab, "the points", ".sheet", [INK])
    run_until(tab, ".crossed", least_size=300)
    yield from faults_in(tab, "the crossings", ".sheet", [INK, RED])
    run_until(tab, FINISHED)
    yield from faults_in(tab, "the finished line", ".sheet", [INK])
    run_until(tab, ".take", "Keep this take", "Freeze the eyes")
    yield from faults_in(tab, "the frozen eyes", ".sheet", [INK, BLUE])
    run_until(tab, ".drawn", "Watch the pen", least_size=3000)
    yield from faults_in(tab, "the playback", ".sheet", [INK, RED])
    run_until(tab, FINISHED, "Glum")
    run_until(tab, ".take + .take", "Keep this take")
    yield from faults_in(tab, "a small picture", ".small-picture", [INK], zooms=False)
    run_until(tab, ".large-picture", "Compare Take 1", "Compare Take 2")
    yield from faults_in(tab, "a comparison", ".large-picture", [INK])


def main():
    names = [os.environ.get("CHROME_PATH"), os.environ.get("CHROME"), "chromium", "google-chrome"]
    chromium = next(filter(shutil.which, filter(None, names)), None) or sys.exit("no Chromium")
    site = functools.partial(Site, directory=os.environ["SITE"])
    server = http.server.ThreadingHTTPServer(("127.0.0.1", 0), site)
    threading.Thread(target=server.serve_forever, daemon=True).start()
    with tempfile.TemporaryDirectory(ignore_cleanup_errors=True) as profile:
        tab = Tab(chromium, profile)
        try:
            tab.call("Emulation.setDeviceMetricsOverride",
                     width=1280, height=800, deviceScaleFactor=2, mobile=False)
            tab.call("Page.enable")
            tab.call("Page.addScriptToEvaluateOnNewDocument", source=STOPPER)
            tab.call("Page.navigate", url=f"http://127.0.0.1:{server.server_port}/")
            tab.wait_for("!!document.querySelector('.sheet')")
            found = list(faults(tab))
        finally:
            tab.close()
    sys.exit("\n".join(found) or None)


main()
