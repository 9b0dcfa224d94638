#!/usr/bin/env python3
"""Chairs a far larger meeting than the brief's, by typing into the built program, $PROGRAM."""
import fcntl
import os
import pty
import shutil
import struct
import subprocess
import termios
import threading
import time

ARTICLES, CLAUSES, MEMBERS = 20, 5, 40
TERMS = ARTICLES * CLAUSES

OPEN = "\re\r"
CARRIED = "\r" + "y" * 27 + "n" * (MEMBERS - 27) + "\r"
FAILED = "\r" + "n" * MEMBERS + "\r"
FURTHER = "r" + "y" * 21 + "n" * (MEMBERS - 21) + "\r"


def write(name, text):
    with open(f"papers/{name}", "w") as file:
        file.write(text)


def read(name):
    with open(f"papers/{name}") as file:
        return file.read()


def charter(term):
    clauses = "\n\n".join(f"Officer {c} serves for {term(c)} and then retires." for c in range(CLAUSES))
    return "# Ours\n" + "".join(f"\n## Article {a}\n{clauses}\n" for a in range(ARTICLES))


def chair(keys):
    keyboard, terminal = pty.openpty()
    fcntl.ioctl(terminal, termios.TIOCSWINSZ, struct.pack("4H", 24, 80, 0, 0))
    program = subprocess.Popen([os.environ["PROGRAM"], "papers"], stdin=terminal, stdout=terminal)
    os.close(terminal)
    screen = b""
    while b"quit" not in screen:
        screen += os.read(keyboard, 4096)

    def type_keys():
        left = keys.encode()
        while left:
            left = left[os.write(keyboard, left):]

    threading.Thread(target=type_keys, daemon=True).start()
    try:
        while os.read(keyboard, 65536):
            pass
    except OSError:
        pass  # On Linux, this is how a read says that the program has closed the terminal.
    assert program.wait() == 0


def adopt(how, sittings, term):
    """Starts once for each sitting's keys, and expects a charter in which everyone serves `term`.

    Returns the minutes, and leaves the papers ready to start afresh.
    """
    started = time.monotonic()
    for keys in sittings:
        chair(keys)
    print(f"{time.monotonic() - started:.1f} s {how}")

    assert read("output/charter.txt") == charter(lambda c: term)
    minutes = read("output/minutes.txt")
    os.remove("papers/record.json")
    shutil.rmtree("papers/output")
    return minutes


def two_meetings(vote):
    """The keys that adopt everything by this vote, and undo and repeat the one on the charter."""
    return [OPEN + vote * TERMS + "jyq", OPEN + vote * (TERMS + 1) + "uy" + vote + "jyq"]


os.mkdir("papers")
write("draft.txt", charter(lambda c: f"term{c}"))
write("rules.txt", f"""members: {", ".join(f"Member {m}" for m in range(MEMBERS))}
quorum: more than 1/2
amendments: more than 1/2
charter: at least 2/3
abstentions: ignored
""")

# Each clause has an amendment, an amendment to that, and a rival that they make moot.
write("proposals.txt", "".join(
    f"## A{a}.{c}: Change\namends: Article {a}\nstrike: term{c}\ninsert: one year\n"
    f"## B{a}.{c}: Refine\namends: A{a}.{c}\nstrike: one\ninsert: a full\n"
    f"## C{a}.{c}: Rival\namends: Article {a}\nstrike: term{c}\ninsert: life\n"
    for a in range(ARTICLES) for c in range(CLAUSES)))

minutes = adopt("by roll call", two_meetings(CARRIED), "a full year")
assert minutes.count("was adopted") == 2 * TERMS + 1
assert minutes.count("was set aside") == TERMS

minutes = adopt("by consent", two_meetings("cy"), "a full year")
assert minutes.count(f"by unanimous consent: {MEMBERS} present.") == 2 * TERMS + 1
assert minutes.count("was set aside") == TERMS and "Aye:" not in minutes

# There are as many proposals again for reading 2, and the charter fails its first vote.
write("proposals.txt", "".join(
    f"## D{a}.{c}: Change\nreading: 2\namends: Article {a}\n"
    f"after: Officer {c} serves for\nstrike: a full year\ninsert: two years\n"
    f"## E{a}.{c}: Refine\nreading: 2\namends: D{a}.{c}\nstrike: two\ninsert: three\n"
    f"## F{a}.{c}: Rival\nreading: 2\namends: Article {a}\n"
    f"after: Officer {c} serves for a\nstrike: full\n"
    for a in range(ARTICLES) for c in range(CLAUSES)) + read("proposals.txt"))

minutes = adopt("with further readings", [
    OPEN + CARRIED * (2 * TERMS) + FAILED + "jyq",
    OPEN + FURTHER + "uy" + FURTHER + CARRIED * TERMS + "q",
    CARRIED * TERMS + FURTHER + CARRIED + "jyq",
], "three years")
assert minutes.count("began, with this text") == 2
assert minutes.count("was set aside") == 2 * TERMS
