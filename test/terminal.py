#!/usr/bin/env python3
# Runs the built program, $PROGRAM, at a terminal. It runs in an empty folder.
import fcntl, os, subprocess, termios

DEVICE = "irqpack: --out is a terminal or another character device\n"
OK = "ok: 1 route packed into 17 bytes and decoded exactly\n"
TABLE = "lines 0-255\ncores 0-3\npriorities 0-7\n10 0 7 level-high"

# Line 10 is the byte 0x0a, which a terminal turns into 0x0d 0x0a.
BLOB = b"IRT1\x08\x02\x03\x01\0\0\0\0\0\0\0\n\\"

screen, terminal = os.openpty()


# The terminal is the program's own, and all three of its streams.
def expect(arguments, exit_code, shown):
    run = subprocess.run(
        [os.environ["PROGRAM"], *arguments.split()],
        stdin=terminal, stdout=terminal, stderr=terminal, timeout=60, start_new_session=True,
        preexec_fn=lambda: fcntl.ioctl(0, termios.TIOCSCTTY, 0),
    )
    os.write(terminal, b"<end>")
    seen = b""
    while not seen.endswith(b"<end>"):
        seen += os.read(screen, 4096)
    expected = (exit_code, shown.replace("\n", "\r\n").encode() + b"<end>")
    assert (run.returncode, seen) == expected, (arguments, run.returncode, seen)


with open("b.irq", "w") as file:
    file.write(TABLE)
os.symlink(os.ttyname(terminal), "serial")

for name in [os.ttyname(terminal), "serial", "/dev/tty", "/dev/stdout", "/dev/fd/1", "/dev/stderr"]:
    expect(f"b.irq --out {name}", 2, DEVICE)
    expect(f"missing.irq --out {name}", 2, DEVICE)
expect("b.irq --list --out /dev/tty", 2, DEVICE)

# These refusals come first.
expect("b.irq --list --out serial", 2, "irqpack: --list and --out can't both use standard output\n")
expect("/dev/stdin --out serial", 2, "irqpack: --out would overwrite the table\n")

# The list may go to a terminal, if the blob doesn't.
for out in ["", "--out /dev/null", "--out b.bin"]:
    expect(f"b.irq --list {out}", 0, f"{TABLE} # row 4\n{OK}")
with open("b.bin", "rb") as file:
    assert file.read() == BLOB
