#!/usr/bin/env python3
# Wins the largest beach in the built program, on a terminal of 80 by 24, and checks that hints and
# new beaches come within a second.
import fcntl, os, pty, re, select, struct, subprocess, termios, time

WINNING_KEYS = (
    "jjjj jujo kk joju pc" "kkkk joju k jujo pc" "kkkkk jujujojo pc"
    "kkkk ju jj ko k jujo pc" "kk kojuju pc" "k koju pc" "kc"
)

terminal, far_end = pty.openpty()
fcntl.ioctl(far_end, termios.TIOCSWINSZ, struct.pack("HHHH", 24, 80, 0, 0))
game = subprocess.Popen(
    [os.environ["PROGRAM"], "--beach", "8", "--seed", "2"],
    stdin=far_end, stdout=far_end, start_new_session=True,
    env={**os.environ, "TERM": "xterm-256color", "LANG": "C.UTF-8"},
)


def read_until(is_done, what):
    output, deadline = b"", time.monotonic() + 30
    while not is_done(output):
        assert time.monotonic() < deadline, f"gave up waiting for {what}: {output[-2000:]}"
        if select.select([terminal], [], [], 0.1)[0]:
            output += os.read(terminal, 65536)


def press(keys, shown):
    # Ctrl-L redraws the whole screen, so that the words arrive in one piece. A space may come as a
    # move of the cursor.
    os.write(terminal, keys.encode() + b"\x0c")
    read_until(lambda output: shown.encode() in re.sub(rb"\x1b\[\d+;\d+H", b" ", output), shown)


def press_promptly(key, shown):
    began = time.monotonic()
    press(key, shown)
    took = time.monotonic() - began
    assert took < 1, f"{key} took {took:.2f} s"


try:
    read_until(lambda output: b"Hurricane" in output, "the beach")
    press_promptly("h", "The old fisher says")
    press(WINNING_KEYS, "Every line is coiled")

    # He has to search from every minute that's taken back.
    press("r" + WINNING_KEYS[:WINNING_KEYS.index("c") + 1] + "k" + "kj" * 7, "adrift")
    press_promptly("h", "sees no way from here")
    press_promptly("t", "Middling tide")
    press_promptly("t", "Spring tide")
    press_promptly("n", "seed 3")

    # Halfway leaves no way back on seed 4, so its middling tide takes a search for each row.
    press("tt", "Middling tide")
    press_promptly("n", "seed 4")

    # The beach that was lost is still kept, since each one after it was left at minute 0.
    press_promptly("z", "Your beach is back. The tide has reached")
    os.write(terminal, b"q")
    read_until(lambda _: game.poll() is not None, "the end")
    assert game.returncode == 0, game.returncode
finally:
    game.kill()
