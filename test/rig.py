"""Sets up a brewery of pretend daemons in the working folder, for the scripts beside this file."""
import json
import os
import pathlib
import shutil
import signal
import subprocess
import time

PROGRAM = os.environ["PROGRAM"]
TOP = pathlib.Path.cwd()
NAMES = ["chiller", "fermenter", "logger", "taproom"]
DEPENDS_ON = {"fermenter": ["chiller"], "logger": ["fermenter"]}


def wait_until(condition, what):
    deadline = time.monotonic() + 30
    while not condition():
        assert time.monotonic() < deadline, f"timed out waiting until {what}"
        time.sleep(0.01)


def run(*arguments, timeout=60, **options):
    return subprocess.run(
        [PROGRAM, *arguments], capture_output=True, text=True, timeout=timeout, **options
    )


def start(*arguments, **options):
    """Starts a command without waiting for it."""
    return subprocess.Popen([PROGRAM, *arguments], stdout=subprocess.PIPE, text=True, **options)


def ending(caller):
    """Waits for a command that was started, and returns its exit code and its next line."""
    return caller.wait(30), caller.stdout.readline().rstrip("\n")


def write_set(folder, **texts):
    """Writes a whole set. A daemon that isn't named gets the text "v1"."""
    pathlib.Path(folder).mkdir(exist_ok=True)
    for name in NAMES:
        pathlib.Path(folder, f"{name}.conf").write_text(texts.get(name, "v1") + "\n")
    return folder


def process_table():
    """Returns the parent and the environment of each live process that can be read."""
    table = {}
    for entry in pathlib.Path("/proc").glob("[0-9]*"):
        try:
            parent = int((entry / "stat").read_text().rsplit(")", 1)[1].split()[1])
            table[int(entry.name)] = parent, (entry / "environ").read_bytes().split(b"\0")
        except OSError:
            pass
    return table


class Brewery:
    def __init__(self, commands=None, staff=(), stderr=None, depends_on=DEPENDS_ON, **deadlines):
        self.stderr = stderr
        daemons = [
            {
                "name": name,
                "command": (commands or {}).get(name, [PROGRAM, "pretend", f"{name}.conf"]),
                "files": [f"{name}.conf"],
                "depends_on": depends_on.get(name, []),
            }
            for name in NAMES
        ]
        declared = {"daemons": daemons, "staff": list(staff), "deadlines": deadlines}
        pathlib.Path("brewery.json").write_text(json.dumps(declared))
        os.chmod("brewery.json", 0o644)
        result = run("install", write_set("first"))
        assert result.returncode == 0, result

    def __enter__(self):
        self.start()
        return self

    def __exit__(self, failure, *_):
        self.stop()
        if failure:
            print(self.log()[-3000:])

    def start(self, *options):
        """Starts a supervisor with a new log, and waits for its daemons."""
        self.folder = os.getcwd()
        pathlib.Path("log").unlink(missing_ok=True)
        with open("log", "a") as log:
            stderr = self.stderr or log
            self.supervisor = subprocess.Popen(
                [PROGRAM, "serve", *options], stdout=log, stderr=stderr
            )
        try:
            wait_until(self.is_ready, "all are ready")
        except (AssertionError, subprocess.TimeoutExpired):
            self.__exit__(True)
            raise

    def is_ready(self):
        if self.stderr:
            return run("status", timeout=20).stdout.count(": running") == len(NAMES)
        return self.log().count(" is ready") >= len(NAMES)

    def stop(self, how=signal.SIGTERM):
        self.supervisor.send_signal(how)
        return self.supervisor.wait(30)

    def log(self):
        return pathlib.Path("log").read_text(errors="replace")

    def pids(self, name):
        """Returns this daemon's processes, with the one that the supervisor started first."""
        marker = f"SWITCHOVER_REQUEST={self.folder}/state/daemons/{name}/request".encode()
        found = {pid: parent for pid, (parent, env) in process_table().items() if marker in env}
        return sorted(found, key=lambda pid: found[pid] in found)

    def loaded(self):
        """Returns the first line of the settings that each daemon last said it had loaded."""
        pairs = [line.split(" runs on: ") for line in self.log().splitlines() if "runs on:" in line]
        return {name: text.split(";")[0] for name, text in pairs}

    def expect_all_on(self, chiller, others="v1"):
        """Checks the files, and what the daemons say they've loaded. The taproom never changes."""
        expected = {"chiller": chiller, "fermenter": others, "logger": others, "taproom": "v1"}
        on_disk = {name: pathlib.Path(f"state/current/{name}.conf").read_text() for name in NAMES}
        assert {name: text.split("\n")[0] for name, text in on_disk.items()} == expected, on_disk
        assert self.loaded() == expected, self.loaded()


def expect(command, exit_code, headline):
    """Runs a command, checks its exit code and its first line, and returns all that it printed."""
    result = run(*command.split())
    assert (result.returncode, result.stdout.split("\n")[0]) == (exit_code, headline), result
    return result.stdout


def apply(folder, exit_code, headline):
    expect(f"apply {folder}", exit_code, headline)


def start_trial(seconds, attempt=2, cue=""):
    """Puts a set on trial whose chiller has "v2" for attempt 2, and returns the waiting `apply`."""
    caller = start("apply", "--trial", f"{seconds}", write_set("new", chiller=f"v{attempt}\n{cue}"))
    assert caller.stdout.readline() == f"attempt {attempt}: on trial for {seconds} s\n"
    return caller


def say(name, *lines):
    """Writes to a daemon's pipe, as if that daemon had replied."""
    pathlib.Path(f"state/daemons/{name}/replies").write_text("".join(f"{x}\n" for x in lines))


def last_request(name):
    """Returns the last request that a daemon was sent, or None if it has had none."""
    path = pathlib.Path(f"state/daemons/{name}/request")
    return path.read_text().strip() if path.exists() else None


def expect_serve_to_refuse(*words):
    """Checks that `serve` exits with 2, says these words and starts no daemon."""
    shutil.rmtree("state/daemons", ignore_errors=True)
    result = run("serve", timeout=20)
    assert result.returncode == 2 and all(word in result.stderr for word in words), result
    assert not os.path.exists("state/daemons") and result.stdout == "", result


def move_to_new_folder(name):
    """Goes to an empty folder in the one that the script started in, for another brewery."""
    (TOP / name).mkdir(0o755)
    os.chdir(TOP / name)


def new_brewery(name, commands=None, **deadlines):
    """Sets one up in a new folder. Its logger depends on nothing, unlike a plain Brewery's."""
    move_to_new_folder(name)
    return Brewery(commands, depends_on={"fermenter": ["chiller"]}, **deadlines)
