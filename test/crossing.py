#!/usr/bin/env python3
"""Plays marsh 1 to the kite and back, and then all of week 2, in the built program on a pseudo-terminal."""
import fcntl, os, pty, select, struct, subprocess, termios

# The carrying bot in src/balance.tests found these keys. Tuning the game may call for new ones.
WAY_OUT = ".sfs..ddd..dddd..dddd..dwddddddss..ss..sddd..dddd..dddd..dddddd..www..wwww..wd"
WAY_HOME = "ss..sss..sssa..aaa..aaaa..aaa..aaaa..wwwwww.saaaaaaaasaawaaaaa.a.aaawa..a"
WEEK = [
    "wwf..dddddddddddsssssd..d..dddd..ddd..ddd..dww..wwwwwwwwd..ddd..dddd..ddddsss..sss..sssa.."
    "saaa..aaa..aaaa..aa..aaaw..aaa..aaaw..wawwa..aaaaaaaaasasaa",
    ".sf..ssdddddd..ddd.d..ddd..d..ddd..dd..wwwwwd..dd.w.w.w..dddaaa..sw..dd..ddd..ddd..dds..ss"
    "sd..dd..dw..waa..awwa..aa.aaa.saasssa..aaa..a..ssss..aaa..aaa..aaaa..waa..aa..aaaa..wwa..a",
    "wdddddd..ddddsddsssssddddddfdddddsddddddd.ddd.d.d.daw.s.wassssaaaawwaww..aaa.aaaadddddw.w."
    "w.daass.awwwawwwaaawwwaaaaaaassssads.asaaaawwaaaaaa.aasa",
    "wwf..dddsdddsdssd.wwwd..sss..ddd..ddd..ddd.dddwdw.wsw.ws.ss..sdddddd..sssssd..ddd..dd..ddw"
    "wddwwwwww.wwwaa.awaaa..aaaaaaasasaasaa..a..aaaa..aaaaaaaaaa.aasasaa",
    ".wwf..ww..wdd..ddd..dd..ddd..dss..dddd..d..dwwd..ddd..ddwwwdd..dddd..sssssd..ddd..ds..sdd."
    ".www..ww..aww...aa..aaaa..aawwwd.dddd..dss..saa..aa..aass..sssa..aaa.a..wwaaawaww.aa..sdss"
    "ss..aaa..aaaw..waa..aaaa..sss..ss..aaa..aa",
]


def play(arguments, steps):
    """Types each step's keys, waits for its word, and at the end quits.

    It looks for single words, since the spaces between words may be sent as cursor moves.
    """
    ours, theirs = pty.openpty()
    fcntl.ioctl(theirs, termios.TIOCSWINSZ, struct.pack("HHHH", 24, 80, 0, 0))
    game = subprocess.Popen(
        [os.environ["PROGRAM"], *arguments],
        stdin=theirs,
        stdout=theirs,
        env={**os.environ, "TERM": "xterm-256color"},
    )
    try:
        for keys, word in [("", "Enter"), ("\r", "pebbles"), *steps, ("q", "\x1b[?1049l")]:
            os.write(ours, keys.encode())
            output = b""
            while word.encode() not in output:
                assert select.select([ours], [], [], 30)[0], f"it never showed {word}"
                output += os.read(ours, 65536)
        assert game.wait(30) == 0
    finally:
        game.kill()


# Ctrl-L redraws the whole screen, and not only the letters that changed.
play(["--marsh", "1"], [(WAY_OUT + "\f", "kite!"), (WAY_HOME + "\f", "slip")])

steps = []
for keys in WEEK[:-1]:
    steps += [(keys + "\f", "slip"), ("\r\f", "left."), ("\r\f", "pebbles")]
play(["--week", "2"], steps + [(WEEK[-1] + "\f", "slip"), ("\r\f", "won")])
