"""What the scripts share: writing the program's inputs in the current folder, and running it."""
import importlib
import json
import os
import subprocess
import sys
import time
from pathlib import Path


def import_or_skip(module, requirement):
    """Returns the module, or ends the script as skipped if this machine doesn't have it."""
    try:
        return importlib.import_module(module)
    except ImportError as error:
        Path(os.environ["SKIP_FILE"]).write_text(f"needs {requirement}: {error}")
        sys.exit(0)


def write_map(fields, path="calls.json"):
    Path(path).write_text(json.dumps(fields))


def write_times(rows, columns="service,ms"):
    Path("times.csv").write_text("\n".join([columns, *rows]) + "\n")


def write_settings(path, text):
    os.makedirs("etc", exist_ok=True)
    Path("etc", path).write_text(text, encoding="utf-8")


def read_settings(path):
    return Path("etc", path).read_text(encoding="utf-8")


def write_json_settings(settings):
    """Writes each service's values to a file that's named after it."""
    for service, values in settings.items():
        write_settings(f"{service}.json", json.dumps(values, indent=2))


def read_json_settings(service):
    return json.loads(read_settings(f"{service}.json"))


def command(folder="etc", map_path="calls.json"):
    return [os.environ["PROGRAM"], folder, "--map", map_path, "--times", "times.csv"]


def run(*flags):
    return subprocess.run([*command(), *flags], capture_output=True, encoding="utf-8")


def run_timed(*flags):
    start = time.monotonic()
    result = run(*flags)
    print(f"{result.stderr}exit {result.returncode} after {time.monotonic() - start:.1f} s")
    return result


def trim(path, text, key, ms):
    """Asks for one timeout in a file to be trimmed to `ms`. Returns the result and the file's text."""
    caller = {"settings": path, "steps": [{"call": "b", "timeout": key}]}
    write_map({"entry": "a", "deadline_ms": ms, "services": {"a": caller, "b": {}}})
    write_times([f"b,{ms}"])
    write_settings(path, text)
    return run(), read_settings(path)
