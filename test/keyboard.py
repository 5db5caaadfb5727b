"""Types into the built program, $PROGRAM, on a pseudo-terminal."""
import fcntl
import os
import pty
import re
import struct
import subprocess
import tempfile
import termios


def printed_strip(arguments, keys):
    """Returns what the program prints when its output is sent to a file."""
    return first_screen_and_strip(arguments, keys)[1]


def first_screen_and_strip(arguments, keys):
    with tempfile.TemporaryFile() as output:
        exit_code, screen = run(arguments, keys, output)
        assert exit_code == 0
        output.seek(0)
        return screen, output.read().decode()


def run(arguments, keys, output, errors=None):
    """Returns the exit code and the first screen, with a space for each escape sequence."""
    keyboard, terminal = pty.openpty()
    fcntl.ioctl(terminal, termios.TIOCSWINSZ, struct.pack("4H", 30, 100, 0, 0))
    program = subprocess.Popen(
        [os.environ["PROGRAM"], *arguments],
        stdin=terminal,
        stdout=output,
        stderr=errors,
        start_new_session=True,
        preexec_fn=lambda: fcntl.ioctl(0, termios.TIOCSCTTY, 0),
    )
    os.close(terminal)

    screen = b""
    while b"quit" not in screen:
        screen += os.read(keyboard, 4096)

    os.write(keyboard, keys)
    try:
        while os.read(keyboard, 4096):
            pass
    except OSError:
        pass  # The program has closed the terminal.

    return program.wait(), re.sub(r"\x1b\[[0-9;?]*[A-Za-z]", " ", screen.decode(errors="replace"))
