#!/usr/bin/env python3
"""Starts runs together on folders that are inside each other, to try the real locks. Each run trims
its own key in every file, and there may be more folders than a run can have open."""
import resource
import shutil
import subprocess
from pathlib import Path

from harness import command, write_map, write_times

ROOTS = {"A": "s", "B": "s/pay", "C": "s/pay/eu"}
resource.setrlimit(resource.RLIMIT_NOFILE, (256, 256))


def command_for(key, files):
    steps = [{"call": "bank", "timeout": key}]
    services = {str(file): {"settings": str(file.relative_to(ROOTS[key])), "steps": steps} for file in files}
    entries = [{"service": service, "deadline_ms": 1000} for service in services]
    write_map({"entries": entries, "services": {**services, "bank": {}}}, f"{key}.json")
    return command(ROOTS[key], f"{key}.json")


def race(files):
    for file in files:
        file.parent.mkdir(parents=True, exist_ok=True)
        file.write_text("A=5000\nB=5000\nC=5000\n")

    # A run that gives way is started again, alone.
    commands = {key: command_for(key, files) for key in ROOTS}
    runs = {key: subprocess.Popen(commands[key], stdout=subprocess.DEVNULL, stderr=subprocess.DEVNULL)
            for key in ROOTS}
    try:
        codes = {key: run.wait(timeout=60) for key, run in runs.items()}
    finally:
        for run in runs.values():
            run.kill()
    for key, code in codes.items():
        assert code in (0, 4), codes
        if code == 4:
            subprocess.run(commands[key], stdout=subprocess.DEVNULL, check=True)

    found = {path: path.read_text() for path in Path("s").rglob("*") if path.is_file()}
    assert found == dict.fromkeys(files, "A=1000\nB=1000\nC=1000\n"), codes
    shutil.rmtree("s")


write_times(["bank,100"])
for _ in range(40):
    race([Path("s/pay/eu/a.env")])
race([Path(f"s/pay/eu/{index}/a.env") for index in range(300)])
