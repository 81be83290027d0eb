#!/usr/bin/env python3
# Runs the built program, $PROGRAM, on a large file, on real folders, and with output that is lost.
# An argument sets the number of addresses.
import os
import random
import subprocess
import sys
import time

ADDRESSES = int(sys.argv[1]) if len(sys.argv) > 1 else 1_000_000
TYPES = ["complaint", "hard_bounce", "unsubscribe", "soft_bounce", "sign_up"]
REASONS = {"complaint": "complaint", "hard_bounce": "hard bounce", "unsubscribe": "unsubscribe"}
AT = "2020-01-01T00:00:00.000Z"


def run(folder, *arguments, exit_code=0, stdout=subprocess.PIPE):
    start = time.monotonic()
    command = [os.environ["PROGRAM"], "--data", folder, *arguments]
    result = subprocess.run(command, stdout=stdout, stderr=subprocess.PIPE, text=True)
    assert result.returncode == exit_code, (command, result.returncode, result.stderr[:1000])
    print(f"{' '.join(arguments)}: {time.monotonic() - start:.1f} s")
    return result


def to_csv(rows, at=AT):
    return "address,type,at\n" + "".join(f"{address},{kind},{at}\n" for address, kind in rows)


def write(name, text):
    with open(name, "w") as file:
        file.write(text)


# Only a real import --new of a good file creates the folder.
write("one.csv", to_csv([("ann@example.com", "complaint")]))
write("bad.csv", to_csv([("ann@example.com", "delivered")]))
assert "--new" in run("new/mail", "import", "one.csv", exit_code=2).stderr
run("new/mail", "import", "--dry-run", "one.csv", exit_code=2)
run("new/mail", "import", "--new", "--dry-run", "one.csv")
run("new/mail", "import", "--new", "bad.csv", exit_code=2)
run("new/mail", "export", exit_code=2)
assert not os.path.exists("new")
run("new/mail", "import", "--new", "one.csv")
assert os.listdir("new/mail") == ["suppressions.json"]

# An export fails if its disk is full, or if its reader has gone.
for form in [["export"], ["export", "--suppressed"]]:
    if os.path.exists("/dev/full"):
        with open("/dev/full", "w") as full:
            run("new/mail", *form, exit_code=2, stdout=full)
    read_end, write_end = os.pipe()
    os.close(read_end)
    run("new/mail", *form, exit_code=2, stdout=write_end)
    os.close(write_end)

rows = [(f"User{n}@example.com", TYPES[n % 5]) for n in range(ADDRESSES)]
random.Random(1).shuffle(rows)
write("large.csv", to_csv(rows))
write("undated.csv", to_csv(rows, at=""))
rows.sort()
reasons = [f"{address},{REASONS[kind]}\n" for address, kind in rows if kind in REASONS]

summary = "large.csv: {} read, {} newly suppressed, 0 no longer suppressed\n"
assert run("large", "import", "--new", "large.csv").stdout == summary.format(ADDRESSES, len(reasons))
assert run("large", "import", "large.csv").stdout == summary.format(ADDRESSES, 0)
assert run("large", "export").stdout == to_csv(rows)
assert run("large", "export", "--suppressed").stdout == "address,reason\n" + "".join(reasons)
assert run("large", "import", "undated.csv", exit_code=2).stderr.count("syncer: line ") == ADDRESSES

# However many reports there are of two soft bounces, they count as two.
times = (f"2020-01-01T00:00:0{n % 2}.{n:06}Z" for n in range(100_000))
write("repeats.csv", "address,type,at\n" + "".join(f"bob@example.com,soft_bounce,{at}\n" for at in times))
counts = run("repeats", "import", "--new", "repeats.csv").stdout
assert counts == "repeats.csv: 100000 read, 0 newly suppressed, 0 no longer suppressed\n"
