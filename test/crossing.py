#!/usr/bin/env python3
"""Plays marsh 1 to the kite and back, and then all of week 2, in the built program on a pseudo-terminal."""
import fcntl, os, pty, select, struct, subprocess, termios

# The carrying bot in src/balance.tests found these keys. Tuning the game may call for new ones.
WAY_OUT = "sfsd..dddd..dddd..dddwdddddd..ssss..sddd..dddd..dddd..dd..dwwwwww..wwdwdsd..d"
WAY_HOME = "s..sss..ssss..aaaa..aa..aaa..aaa..aaa..wwwwawaa..aaaaasaawa..asssa..www..aaaa..aawa..a"
WEEK = [
    "wwf..dddddddddddsssss..ddd..ddd..ddd..ddd..dww..wwww..wwd.d......dw..wddd..dddd..ddsss..ss"
    "s..sssa..saaa..aaa..aaa..aaaa..aa..waa..aaaa..wwa..wwaaaaaaaaaasasaa",
    "sfssdddddd..ddd..ddddd..ddd..dd..wwwww..ddd..ww..wdd..ddd..ddd..dds..sss..ddd..d..w..waa.."
    "awwa..aaaaaaaaaa......dd.s..ss..saa..aa..s..sss..a..aa.dddw.wa..ssa..aaa..aaa..aaw..a..aaa"
    "..aaa..awwa..a",
    ".wddddd..ddddddsdsssddssddddddddd..sf.dddd..dddd..dddd..daw..aaa..aaaa..aaaaa...dddaaad..."
    "aa..aaaaa..wwaaaaw.wwwdwws..saaaaa..aaaaa..aaasa",
    ".wwf..dd..d..sdd..dsdswwdsddddddddsdsddd..ddd..ddddd..sss..ssd..ddd..ddd..d..www..wwa..aas"
    "sssssssww..www..ww..waa..www..w..a..a..aaa..a..aaa..aa..aaaaaaaaa..aaa..aa..aaa..sasaa",
    ".................w..wfww..wdd..dd..dd..d..ddd.aaaa..dd..a.a.w..wwwww....s..s..sssdddd..sds"
    "wwwwdddddddssdsddddddddddssd..ddd..dss..dd..www..wwa..wwa..aaa..aa..aasssaaaaaaa..ass..a.."
    "aaa..aaa..aww..a..aaa..a..ass..sss..aaa..aa",
]


def play(arguments, steps):
    """Types each step's keys, waits for its word, and at the end quits.

    It looks for single words, since the spaces between words may be sent as cursor moves.
    """
    ours, theirs = pty.openpty()
    fcntl.ioctl(theirs, termios.TIOCSWINSZ, struct.pack("HHHH", 24, 80, 0, 0))
    game = subprocess.Popen(
        [os.environ["PROGRAM"], *arguments],
        stdin=theirs,
        stdout=theirs,
        env={**os.environ, "TERM": "xterm-256color"},
    )
    try:
        for keys, word in [("", "Enter"), ("\r", "pebbles"), *steps, ("q", "\x1b[?1049l")]:
            os.write(ours, keys.encode())
            output = b""
            while word.encode() not in output:
                assert select.select([ours], [], [], 30)[0], f"it never showed {word}"
                output += os.read(ours, 65536)
        assert game.wait(30) == 0
    finally:
        game.kill()


# Ctrl-L redraws the whole screen, and not only the letters that changed.
play(["--marsh", "1"], [(WAY_OUT + "\f", "kite!"), (WAY_HOME + "\f", "slip")])

steps = []
for keys in WEEK[:-1]:
    steps += [(keys + "\f", "slip"), ("\r\f", "left."), ("\r\f", "pebbles")]
play(["--week", "2"], steps + [(WEEK[-1] + "\f", "slip"), ("\r\f", "won")])
