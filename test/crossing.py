#!/usr/bin/env python3
"""Plays marsh 1 from the gate to the kite and back, in the built program on a pseudo-terminal."""
import fcntl, os, pty, select, struct, subprocess, termios

# The carrying bot in src/balance.tests found these keys. Tuning the game may call for new ones.
WAY_OUT = "sfsd..dddd..dddd..dddwdddddd..ssss..sddd..dddd..dddd..dd..dwwwwww..wwdwdsd..d"
WAY_HOME = "s..sss..ssss..aaaa..aa..aaa..aaa..aaa..wwwwawaa..aaaaasaawa..asssa..www..aaaa..aawa..a"

ours, theirs = pty.openpty()
fcntl.ioctl(theirs, termios.TIOCSWINSZ, struct.pack("HHHH", 24, 80, 0, 0))
game = subprocess.Popen(
    [os.environ["PROGRAM"], "--marsh", "1"],
    stdin=theirs,
    stdout=theirs,
    env={**os.environ, "TERM": "xterm-256color"},
)


def type_and_expect(keys, word):
    """Looks for a single word, since the spaces between words may be sent as cursor moves."""
    os.write(ours, keys.encode())
    output = b""
    while word.encode() not in output:
        assert select.select([ours], [], [], 30)[0], f"it never showed {word}"
        output += os.read(ours, 65536)


try:
    type_and_expect("", "Enter")
    type_and_expect("\r", "pebbles")
    # Ctrl-L redraws the whole screen, and not only the letters that changed.
    type_and_expect(WAY_OUT + "\f", "kite!")
    type_and_expect(WAY_HOME + "\f", "slip")
    type_and_expect("q", "\x1b[?1049l")
    assert game.wait(30) == 0
finally:
    game.kill()
