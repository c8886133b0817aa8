"""Runs a plan's script in real bash, with a stand-in for setcap."""

import shutil
import subprocess
from pathlib import Path


def run_script(script, prelude, **variables):
    """Bash first runs `prelude`, which defines the stand-in. Nothing is on the PATH, so the script
    can't reach the real setcap or any other program. It leaves the files `prelude` and `script`."""
    Path("prelude").write_text(prelude)
    Path("script").write_bytes(script.encode())
    variables |= {"BASH_ENV": "./prelude", "PATH": "missing"}
    return subprocess.run([shutil.which("bash"), "script"], env=variables, capture_output=True)
