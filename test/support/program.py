"""Runs the built program. Each run has a folder of its own, so none depends on an earlier one."""
import os
import subprocess
import tempfile
from pathlib import Path
from typing import NamedTuple


class Run(NamedTuple):
    stdout: str
    stderr: str
    files: dict  # The bytes of each file that's in the folder afterwards, by name.


def run(arguments, files=None):
    """Runs a command that has to succeed, in a folder that starts with just `files`."""
    with tempfile.TemporaryDirectory(dir=".") as folder:
        for name, contents in (files or {}).items():
            Path(folder, name).write_bytes(contents)
        command = [os.environ["PROGRAM"], *arguments.split()]
        done = subprocess.run(command, capture_output=True, cwd=folder)
        assert done.returncode == 0, done
        left = {path.name: path.read_bytes() for path in Path(folder).iterdir()}
    return Run(done.stdout.decode(), done.stderr.decode(), left)


class Encoded(NamedTuple):
    panel: bytes
    report: str
    picture: bytes | None


def encode(mesh, tolerance, max_tilt=None, with_picture=False):
    arguments = f"encode in.obj -t {tolerance} -o out.sbp"
    if max_tilt is not None:
        arguments += f" --max-tilt {max_tilt}"
    if with_picture:
        arguments += " --picture out.png"
    done = run(arguments, {"in.obj": mesh.text().encode()})
    return Encoded(done.files["out.sbp"], done.stderr, done.files.get("out.png"))


def decode(panel, options=""):
    """Returns the OBJ text."""
    return run(f"decode in.sbp -o /dev/stdout {options}", {"in.sbp": panel}).stdout
