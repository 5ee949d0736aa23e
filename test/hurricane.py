#!/usr/bin/env python3
# Wins the largest beach in the built program, on a terminal of 80 by 24.
import fcntl, os, pty, select, struct, subprocess, termios, time

WINNING_KEYS = (
    "jjjj jujo kk joju pc" "kkkk joju k jujo pc" "kkkkk jujujojo pc"
    "kkkk ju jj ko k jujo pc" "kk kojuju pc" "k koju pc" "kc"
)

terminal, far_end = pty.openpty()
fcntl.ioctl(far_end, termios.TIOCSWINSZ, struct.pack("HHHH", 24, 80, 0, 0))
game = subprocess.Popen(
    [os.environ["PROGRAM"], "--beach", "8", "--seed", "2"],
    stdin=far_end, stdout=far_end, start_new_session=True,
    env={**os.environ, "TERM": "xterm-256color", "LANG": "C.UTF-8"},
)


def read_until(is_done, what):
    output, deadline = b"", time.monotonic() + 30
    while not is_done(output):
        assert time.monotonic() < deadline, f"gave up waiting for {what}: {output[-2000:]}"
        if select.select([terminal], [], [], 0.1)[0]:
            output += os.read(terminal, 65536)


try:
    read_until(lambda output: b"Hurricane" in output, "the beach")

    # Ctrl-L redraws the whole screen, so that the words arrive in one piece.
    os.write(terminal, WINNING_KEYS.encode() + b"\x0c")
    read_until(lambda output: b"Every line is coiled" in output, "the win")
    os.write(terminal, b"q")
    read_until(lambda _: game.poll() is not None, "the end")
    assert game.returncode == 0, game.returncode
finally:
    game.kill()
