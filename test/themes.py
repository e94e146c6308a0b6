#!/usr/bin/env python3
"""Looks at the built page's pixels under contrast themes, which a page test can't turn on."""
import functools, http.server, json, os, shutil, subprocess, sys, tempfile, threading, time

COLORS_IN = """async base64 => {
    const bytes = Uint8Array.from(atob(base64), it => it.charCodeAt(0))
    const picture = await createImageBitmap(new Blob([bytes]))
    const pen = new OffscreenCanvas(picture.width, picture.height).getContext("2d")
    pen.drawImage(picture, 0, 0)
    const { data } = pen.getImageData(0, 0, picture.width, picture.height), counts = new Map()
    for (const it of new Uint32Array(data.buffer)) counts.set(it, (counts.get(it) ?? 0) + 1)
    return [...counts.keys()].sort((a, b) => counts.get(b) - counts.get(a))
}"""


class Site(http.server.SimpleHTTPRequestHandler):
    def log_message(self, *_):
        pass


class Tab:
    """One tab of Chromium, driven through its debugging pipe. Chromium ends when that closes."""

    def __init__(self, chromium, profile):
        # Chromium's own sandbox won't start for root.
        flags = ["--no-sandbox"] if os.geteuid() == 0 else []
        self.browser = subprocess.Popen(
            ["sh", "-c", 'exec "$@" 3<&0 4>&1 >/dev/null 2>&1', "sh", chromium, "--headless",
             "--remote-debugging-pipe", f"--user-data-dir={profile}", *flags],
            stdin=subprocess.PIPE, stdout=subprocess.PIPE)
        self.call_count, self.unread, self.session = 0, b"", {}
        target = self.call("Target.createTarget", url="about:blank")
        self.session = self.call("Target.attachToTarget", flatten=True, **target)

    def call(self, method, **params):
        self.call_count += 1
        request = {"id": self.call_count, "method": method, "params": params, **self.session}
        self.browser.stdin.write(json.dumps(request).encode() + b"\0")
        self.browser.stdin.flush()
        while True:
            while b"\0" not in self.unread:
                self.unread += self.browser.stdout.read1() or sys.exit("Chromium has gone")
            message, self.unread = self.unread.split(b"\0", 1)
            reply = json.loads(message)
            if reply.get("id") == self.call_count:
                assert "error" not in reply, reply
                return reply["result"]

    def run(self, script):
        reply = self.call("Runtime.evaluate", expression=script, returnByValue=True, awaitPromise=True)
        assert "exceptionDetails" not in reply, reply
        return reply["result"].get("value")

    def wait_for(self, selector):
        deadline = time.monotonic() + 120
        while not self.run(f"!!document.querySelector({selector!r})"):
            assert time.monotonic() < deadline, f"{selector} never came"
            time.sleep(0.05)

    def click(self, label):
        self.run(f"""[...document.querySelectorAll("button")]
            .find(it => (it.ariaLabel ?? it.textContent.trim()) == {label!r}).click()""")

    def set_theme(self, forced_colors, scheme, darkens_pages):
        self.call("Emulation.setAutoDarkModeOverride", enabled=darkens_pages)
        self.call("Emulation.setEmulatedMedia", features=[
            {"name": "forced-colors", "value": forced_colors},
            {"name": "prefers-color-scheme", "value": scheme}])

    def colors(self, selector, margin):
        """The colors that show in an element, commonest first, but for a share at each edge."""
        x, y, width, height = self.run(f"""{{
            const it = document.querySelector({selector!r})
            it.scrollIntoView({{ block: "nearest" }})
            const box = it.getBoundingClientRect();
            [box.x + scrollX, box.y + scrollY, box.width, box.height] }}""")
        png = self.call("Page.captureScreenshot", clip={
            "x": x + margin * width, "y": y + margin * height, "scale": 1,
            "width": (1 - 2 * margin) * width, "height": (1 - 2 * margin) * height})["data"]
        return [tuple(it.to_bytes(4, "little")[:3]) for it in self.run(f"({COLORS_IN})({png!r})")]

    def close(self):
        self.browser.stdin.close()
        self.browser.wait()


def luminance(color):
    r, g, b = (c / 12.92 if c <= 0.04045 else ((c + 0.055) / 1.055) ** 2.4
               for c in (it / 255 for it in color))
    return 0.2126 * r + 0.7152 * g + 0.0722 * b


def contrast(light, dark):
    return (luminance(light) + 0.05) / (luminance(dark) + 0.05)


THEMES = {
    "a dark contrast theme": ("active", "dark", False),
    "a light contrast theme": ("active", "light", False),
}

FINISHED = ".watch:enabled"


def faults(tab):
    tab.click("Sketch")
    tab.wait_for(FINISHED)
    for name, theme in THEMES.items():
        tab.set_theme(*theme)
        colors = tab.colors(".sheet", 0.1)
        ratio = contrast(colors[0], min(colors, key=luminance))
        if ratio < 7:
            yield f"under {name}, the line's contrast with its paper is {ratio:.1f} to 1"

        button = sorted(tab.colors(".sheet .zoomable-buttons button", 0.2), key=luminance)
        if contrast(button[-1], button[0]) < 7:
            yield f"under {name}, the button that zooms in can't be seen"


def main():
    names = [os.environ.get("CHROME_PATH"), os.environ.get("CHROME"), "chromium", "google-chrome"]
    chromium = next(filter(shutil.which, filter(None, names)), None) or sys.exit("no Chromium")
    site = functools.partial(Site, directory=os.environ["SITE"])
    server = http.server.ThreadingHTTPServer(("127.0.0.1", 0), site)
    threading.Thread(target=server.serve_forever, daemon=True).start()
    with tempfile.TemporaryDirectory(ignore_cleanup_errors=True) as profile:
        tab = Tab(chromium, profile)
        try:
            tab.call("Emulation.setDeviceMetricsOverride",
                     width=1280, height=800, deviceScaleFactor=2, mobile=False)
            tab.call("Page.navigate", url=f"http://127.0.0.1:{server.server_port}/")
            tab.wait_for(".sheet")
            found = list(faults(tab))
        finally:
            tab.close()
    sys.exit("\n".join(found) or None)


main()
