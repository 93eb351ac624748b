#!/usr/bin/env python3
# Runs README.md's examples. No request may be refused, and a line that ends in a comment has to print it.
import os
import re
import subprocess

from harness import empty_folder, serving

with open(os.path.join(os.path.dirname(__file__), "..", "README.md")) as readme:
    examples = "".join(re.findall(r"```sh\n(.*?)```", readme.read(), re.DOTALL))

with empty_folder() as folder, serving(folder):
    script = examples.replace(":8080", ":" + os.environ["PORT"])
    lines = subprocess.check_output(["bash", "-e", "-c", script], text=True).splitlines()

assert not [line for line in lines if line.startswith('{"error"')], lines
assert [line for line in lines if not line.startswith("{")] == re.findall(r"  # (.*)", examples), lines
