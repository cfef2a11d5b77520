"""How the scripts here run the built program. They start Python with -B, to leave no cache here."""
import os
import subprocess
import sys
from pathlib import Path

PROJECT = Path(__file__).resolve().parent.parent

sys.set_int_max_str_digits(0)  # a count can have thousands of digits
sys.path.insert(0, str(PROJECT / "bench"))
import corpus  # for the scripts to import from here


def write(**files):
    """Writes files in the working folder, such as the `words`, `joins` and `grammar` that `run` uses."""
    for name, content in files.items():
        Path(name).write_bytes(content.encode())


def lines_of(name):
    return Path(name).read_text(encoding="utf-8").splitlines()


def run(*arguments, text="", language="{}", code=0, message="", stderr=subprocess.PIPE, timeout=60):
    """Returns the output, once it has checked the exit code and any piped standard error.

    `text` is the input, as a string, a list of lines or bytes. `language` is the path of each of the
    three files, with {} for its name.
    """
    if isinstance(text, list):
        text = "\n".join(text)
    if isinstance(text, str):
        text = text.encode()
    words, joins, grammar = map(language.format, ["words", "joins", "grammar"])
    command = [os.environ["PROGRAM"], "-w", words, "-j", joins, "-g", grammar, *arguments]
    done = subprocess.run(command, input=text, stdout=subprocess.PIPE, stderr=stderr, timeout=timeout)
    outcome = (done.returncode, (done.stderr or b"").decode())
    assert outcome == (code, message), (arguments, outcome)
    return done.stdout.decode()
