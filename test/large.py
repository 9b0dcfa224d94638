#!/usr/bin/env python3
"""Chairs a far larger meeting than the brief's, by typing into the built program, $PROGRAM."""
import fcntl
import os
import pty
import shutil
import struct
import subprocess
import termios
import threading
import time

ARTICLES, CLAUSES, MEMBERS = 20, 5, 40


def write(name, text):
    with open(f"papers/{name}", "w") as file:
        file.write(text)


def charter(term):
    clauses = "\n\n".join(f"Officer {c} serves for {term(c)} and then retires." for c in range(CLAUSES))
    return "# Ours\n" + "".join(f"\n## Article {a}\n{clauses}\n" for a in range(ARTICLES))


def chair(keys):
    keyboard, terminal = pty.openpty()
    fcntl.ioctl(terminal, termios.TIOCSWINSZ, struct.pack("4H", 24, 80, 0, 0))
    program = subprocess.Popen([os.environ["PROGRAM"], "papers"], stdin=terminal, stdout=terminal)
    os.close(terminal)
    screen = b""
    while b"quit" not in screen:
        screen += os.read(keyboard, 4096)

    def type_keys():
        left = keys.encode()
        while left:
            left = left[os.write(keyboard, left):]

    threading.Thread(target=type_keys, daemon=True).start()
    try:
        while os.read(keyboard, 65536):
            pass
    except OSError:
        pass  # On Linux, this is how a read says that the program has closed the terminal.
    assert program.wait() == 0


os.mkdir("papers")
write("draft.txt", charter(lambda c: f"term{c}"))
write("rules.txt", f"""members: {", ".join(f"Member {m}" for m in range(MEMBERS))}
quorum: more than 1/2
amendments: more than 1/2
charter: at least 2/3
abstentions: ignored
""")

# Each clause has an amendment, an amendment to that, and a rival that they make moot.
write("proposals.txt", "".join(
    f"## A{a}.{c}: Change\namends: Article {a}\nstrike: term{c}\ninsert: one year\n"
    f"## B{a}.{c}: Refine\namends: A{a}.{c}\nstrike: one\ninsert: a full\n"
    f"## C{a}.{c}: Rival\namends: Article {a}\nstrike: term{c}\ninsert: life\n"
    for a in range(ARTICLES) for c in range(CLAUSES)))

carried = "\r" + "y" * 27 + "n" * (MEMBERS - 27) + "\r"
started = time.monotonic()
chair("\re\r" + carried * (ARTICLES * CLAUSES) + "jyq")
chair("\re\r" + carried * (ARTICLES * CLAUSES + 1) + "uy" + carried + "jyq")
print(f"{time.monotonic() - started:.1f} s")

with open("papers/output/charter.txt") as file:
    assert file.read() == charter(lambda c: "a full year")
with open("papers/output/minutes.txt") as file:
    minutes = file.read()
assert minutes.count("was adopted") == 2 * ARTICLES * CLAUSES + 1
assert minutes.count("was set aside") == ARTICLES * CLAUSES

# The same papers start afresh, and everything is adopted by consent.
os.remove("papers/record.json")
shutil.rmtree("papers/output")
started = time.monotonic()
chair("\re\r" + "cy" * (ARTICLES * CLAUSES) + "jyq")
chair("\re\r" + "cy" * (ARTICLES * CLAUSES + 1) + "uy" + "cy" + "jyq")
print(f"{time.monotonic() - started:.1f} s by consent")

with open("papers/output/charter.txt") as file:
    assert file.read() == charter(lambda c: "a full year")
with open("papers/output/minutes.txt") as file:
    minutes = file.read()
assert minutes.count(f"by unanimous consent: {MEMBERS} present.") == 2 * ARTICLES * CLAUSES + 1
assert minutes.count("was set aside") == ARTICLES * CLAUSES and "Aye:" not in minutes

# The same papers start afresh, with as many proposals again for reading 2. This time the charter
# fails its first vote.
with open("papers/proposals.txt") as file:
    first_reading = file.read()
os.remove("papers/record.json")
shutil.rmtree("papers/output")
write("proposals.txt", "".join(
    f"## D{a}.{c}: Change\nreading: 2\namends: Article {a}\n"
    f"after: Officer {c} serves for\nstrike: a full year\ninsert: two years\n"
    f"## E{a}.{c}: Refine\nreading: 2\namends: D{a}.{c}\nstrike: two\ninsert: three\n"
    f"## F{a}.{c}: Rival\nreading: 2\namends: Article {a}\n"
    f"after: Officer {c} serves for a\nstrike: full\n"
    for a in range(ARTICLES) for c in range(CLAUSES)) + first_reading)

failed = "\r" + "n" * MEMBERS + "\r"
further = "r" + "y" * 21 + "n" * (MEMBERS - 21) + "\r"
started = time.monotonic()
chair("\re\r" + carried * (2 * ARTICLES * CLAUSES) + failed + "jyq")
chair("\re\r" + further + "uy" + further + carried * (ARTICLES * CLAUSES) + "q")
chair(carried * (ARTICLES * CLAUSES) + further + carried + "jyq")
print(f"{time.monotonic() - started:.1f} s with further readings")

with open("papers/output/charter.txt") as file:
    assert file.read() == charter(lambda c: "three years")
with open("papers/output/minutes.txt") as file:
    minutes = file.read()
assert minutes.count("began, with this text") == 2
assert minutes.count("was set aside") == 2 * ARTICLES * CLAUSES
