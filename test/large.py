#!/usr/bin/env python3
"""Renames and undoes on the demo wiki, with 500 pages, some huge ones and a colleague at work."""
import json
import os
import subprocess
import sys
import threading
import time
from pathlib import Path
from urllib.error import HTTPError, URLError
from urllib.request import Request, urlopen

URL = os.environ["URL"]
RENAME = ["rename", "Acme", "Acme Cloud"]
PAGE_COUNT = 500
BUSY_PAGES = [f"P{number}" for number in range(0, PAGE_COUNT, 50)]


def all_pages(name, late_name):
    """Every page, as it should be while the product has this name, and `late_name` in links to Late."""
    pages = {
        f"P{number}": f"# {name} setup\nSee [[P{(number + 1) % PAGE_COUNT}#{name} setup]].\n\n"
        + f"{name.upper()} is `acme`, and {name.lower()} is “Acme”.\r\n" * 100
        + "\n> Acme\n\n```\nAcme\n```\nThe end.\n"
        for number in range(PAGE_COUNT)
    }
    pages["Many lines"] = f"{name} again\n\n" * 50_000
    pages["One long line"] = f"{name} `Acme` “Acme” [[P0#{name} setup]] " * 30_000
    pages["Unclosed markup"] = "[[ a.b " * 100_000 + f"{name} " + "“`" * 100_000
    pages["Addresses"] = f"{name} acme-docs.io x.io/acme /srv/acme " * 30_000 + "a." * 300_000 + "a-" * 300_000
    pages["Many headings"] = "".join(f"# {name} {number}\n[[#{name} {number}]]\n" for number in range(20_000))
    title = f"{name} /acme " * 20_000
    pages["One long heading"] = f"# {title}\n[[#{title}]]"
    pages["Tags"] = f"<code>Acme</code> <pre a='>'>\n\nAcme</pre> {name} <pre " * 20_000 + "<code>Acme" * 50_000
    pages["Anchors"] = "".join(f"# Part {number}\n[{name}](#part-{number})\n" for number in range(20_000)) + "](#" * 100_000
    pages["Backslashes"] = f'\\"Acme\\" 2\\" {name} ' * 5_000 + "\n\n" + ("\\" * 5_000 + '"') * 100
    pages["Emoji"] = f"⚠\ufe0f{name} ー{name} " * 5_000 + "\ne" + "\u0301" * 200_000 + "Acme\nx.io/" + "🚀acme" * 50_000
    pages["Late links"] = f"{name} [[Late#{late_name}]]\n\n" * 20_000 + f"{name} [[Late#{late_name}]] " * 20_000 + "\n"
    return pages


# Most of the phrases start as the term does and are nowhere, so the first run exits with 3.
EXCEPTIONS = [
    "phrase Acme again",
    "page Addr*",
    *(f"phrase Acme is number {number}" for number in range(300)),
    *(f"page Old/{number}*" for number in range(100)),
    *(f"section *#Part {number}" for number in range(100)),
    *(f"section Many headings#Acme {number}" for number in range(100)),
]


def with_exceptions(pages):
    """The renamed pages, with what EXCEPTIONS keeps put back."""
    original = all_pages("Acme", "Acme")
    for page in ["Many lines", "Addresses"]:
        pages[page] = original[page]
    for page in ["Anchors", "Many headings"]:
        pages[page] = "\n".join(original[page].split("\n")[:200] + pages[page].split("\n")[200:])
    return pages


def article_pages(phrase):
    """More pages, as they should be while `phrase` is the product's name with its article."""
    article, name = phrase.split(" ", 1)
    title = f"{phrase} " * 20_000
    return {
        "Wrapped articles": f"Get {article}\n{name} key\n\n" * 30_000,
        "Articles in links": f"# Get {phrase}\n" + f"{article} [[#Get {phrase}|{name}]] {article} [{name}](/x) " * 20_000,
        "Long gaps": f"{article} {'* ' * 200_000}{name} " + f"an [{name} an an " * 30_000,
        "One long target": f"# {title}\n{article} [[#{title}|{name}]]",
    }


def call(name, body=None):
    data = body and json.dumps(body).encode()
    request = Request(f"{URL}/page?name={name.replace(' ', '%20')}", data, method="PUT" if body else "GET")
    return json.load(urlopen(request))


def replace_in(name, old, new):
    page = call(name)
    call(name, {"base_revision": page["revision"], "text": page["text"].replace(old, new), "comment": ""})


def colleague(added, stop):
    """Keeps adding lines to some pages, and counts those that the wiki accepts."""
    while not stop.wait(0.1):
        for name in BUSY_PAGES:
            page = call(name)
            try:
                call(name, {"base_revision": page["revision"], "text": page["text"] + "More.\n", "comment": ""})
                added[name] += 1
            except HTTPError as error:
                assert error.code == 409


def check(arguments, name, late_name, added, exit_code=0, adjust=lambda pages: pages):
    """Runs the program, checks every page and returns how many seconds of CPU time it took."""
    stop = threading.Event()
    thread = threading.Thread(target=colleague, args=(added, stop))
    thread.start()
    started, cpu_before = time.monotonic(), os.times().children_user
    run = subprocess.run(
        [os.environ["PROGRAM"], *arguments, "--record", "record"],
        env={"WIKI_URL": URL}, capture_output=True, text=True,
    )
    stop.set()
    thread.join()
    print(arguments, f"{time.monotonic() - started:.1f} s, {len(run.stdout)} characters printed")
    assert run.returncode == exit_code, run.stdout[-500:] + run.stderr
    assert len(run.stdout) < 50_000_000
    for page, text in adjust(all_pages(name, late_name)).items():
        assert call(page)["text"] == text + "More.\n" * added.get(page, 0), page
    return os.times().children_user - cpu_before


def check_plain(added):
    check(RENAME, "Acme", "Acme", added)
    check([*RENAME, "--apply"], "Acme Cloud", "Acme", added)
    assert Path("record").stat().st_mode & 0o077 == 0, "others can read the record"

    # The second rename and the second undo each go back for the links to Late.
    replace_in("Late", "Soon", "Acme")
    replace_in("Late links", " \n", " \nMore.\n")
    added["Late links"] = 1
    check([*RENAME, "--apply"], "Acme Cloud", "Acme Cloud", added)
    check([*RENAME, "--apply"], "Acme Cloud", "Acme Cloud", added)
    replace_in("Late", "#", "##")
    check(["undo", "--apply"], "Acme", "Acme Cloud", added, exit_code=3)
    replace_in("Late", "##", "#")
    check(["undo", "--apply"], "Acme", "Acme", added)


def check_exceptions(added):
    Path("keep.txt").write_text("\n".join(EXCEPTIONS))
    keeping = [*RENAME, "--keep", "keep.txt"]
    plain_seconds = check(RENAME, "Acme", "Acme", added)
    seconds = check(keeping, "Acme", "Acme", added, exit_code=3)
    assert seconds < 3 * plain_seconds, f"{seconds} s with exceptions, and {plain_seconds} s without"
    check([*keeping, "--apply"], "Acme Cloud", "Acme", added, exit_code=3, adjust=with_exceptions)
    check([*RENAME, "--apply"], "Acme Cloud", "Acme", added, adjust=with_exceptions)
    check(["undo", "--apply"], "Acme", "Acme", added)


def check_articles(added):
    fitted, original = article_pages("a Acme Cloud"), article_pages("an Acme")
    check([*RENAME, "--article", "a", "--apply"], "Acme Cloud", "Acme", added, adjust=lambda pages: pages | fitted)
    check(["undo", "--apply"], "Acme", "Acme", added, adjust=lambda pages: pages | original)


def wait_for_wiki():
    for _ in range(300):
        try:
            return call("P0")
        except URLError:
            time.sleep(0.1)
    sys.exit("the wiki didn't start")


story = {"exceptions": check_exceptions, "articles": check_articles}[sys.argv[1]] if sys.argv[1:] else check_plain
more_pages = article_pages("an Acme") if story is check_articles else {}
Path("pages").mkdir()
Path("pages/Late.md").write_text("# Soon")
for page, text in (all_pages("Acme", "Acme") | more_pages).items():
    Path(f"pages/{page}.md").write_bytes(text.encode())

demo = Path(__file__).resolve().parent.parent / "demo/wiki.py"
wiki = subprocess.Popen([sys.executable, demo, "pages", os.environ["PORT"]])
try:
    wait_for_wiki()
    story(dict.fromkeys(BUSY_PAGES, 0))
finally:
    wiki.kill()
