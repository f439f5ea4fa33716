#!/usr/bin/env python3
# Runs the built program on logs far larger than a team's, and checks it against a replay in Python.
import collections
import datetime
import os
import random
import subprocess
import xml.etree.ElementTree as xml

STAGES = ["Backlog", "R&D <new>", "Review", "Done"]
EVERY_LEVEL = [f"--confidence={level}" for level in range(1, 100)]


def run(*arguments, stages=("--stages", ",".join(STAGES))):
    command = [os.environ["PROGRAM"], "log.csv", *stages, *arguments]
    return subprocess.run(command, check=True, capture_output=True, text=True).stdout


def write_log(rows, separator=",", header="date,ticket,event,stage"):
    with open("log.csv", "w") as log:
        log.write("".join(line + "\n" for line in [header, *rows]).replace(",", separator))


def busy_decade():
    """Returns the rows of a log with about half a million events, and each day's bands."""
    rng = random.Random(1)
    places, counts, rows, table = [], collections.Counter(), [], []
    for day in range(3650):
        date = datetime.date(2016, 1, 1) + datetime.timedelta(day)
        for _ in range(140):
            if not places or rng.random() < 0.2:
                ticket, event, stage = len(places), "created", STAGES[0]
                places.append(None)
            else:
                ticket = rng.randrange(len(places))
                if places[ticket] in (None, "Done") and rng.random() < 0.1:
                    event, stage = "reopened", rng.choice(STAGES[:-1])
                elif places[ticket] is None:
                    continue
                elif rng.random() < 0.02:
                    event, stage = "canceled", None
                else:
                    event, stage = "moved", rng.choice(STAGES + ["Done"] * 20)
            counts[places[ticket]] -= 1
            counts[stage] += 1
            places[ticket] = stage
            rows.append(f"{date},T-{ticket},{event},{stage or ''}")
        table.append(",".join([str(date)] + [str(counts[stage]) for stage in STAGES]))
    return rows, table


def check_busy_decade():
    """The bands are right, and the chart is the same however the log is exported."""
    rows, table = busy_decade()
    write_log(rows)
    assert run("--format", "csv").splitlines()[1:] == table
    chart = run()
    xml.fromstring(chart)
    assert chart_when_newest_first(rows) == chart
    assert chart_when_grouped_with_tabs(rows) == chart
    assert chart_with_descriptions(rows) == chart


def chart_when_newest_first(rows):
    write_log(reversed(rows))
    return run()


def chart_when_grouped_with_tabs(rows):
    """There's no --stages, so a ticket that's then canceled enters each stage first."""
    tour = ["created,"] + [f"moved,{stage}" for stage in STAGES] + ["canceled,"]
    grouped = sorted(rows, key=lambda row: row.split(",")[1])
    write_log([f'2016-01-01,"Tour,{event}' for event in tour] + grouped, separator="\t")
    return run(stages=())


def chart_with_descriptions(rows):
    """Every row has a description of several lines, which has to be searched for a hidden row."""
    description = '"Fails once an order is\ncreated, moved, or\ncanceled"'
    write_log([f"{row},{description}" for row in rows], header="date,ticket,event,stage,description")
    return run()


def check_longest_history():
    """The longest history that dates allow has a forecast at every level of confidence."""
    write_log(["0000-01-01,a,created,", "0000-01-01,b,created,", "9989-12-31,a,moved,Done"])
    finishes = xml.fromstring(run(*EVERY_LEVEL)).findall(".//*[@class='finish']")
    positions = [float(finish.get("cx")) for finish in finishes]
    assert len(positions) == 99 and positions == sorted(positions)


def check_furthest_deadline():
    """There's advice at every level, for 300,000 tickets that are barely shrinking."""
    rows = [f"2026-01-01,T-{ticket},created," for ticket in range(300_000)]
    rows += [f"2026-01-08,T-{ticket},moved,Done" for ticket in range(900)]
    rows += [f"2026-01-15,N-{ticket},created," for ticket in range(800)]
    write_log(rows)
    deadline = str(datetime.date(2026, 1, 15) + datetime.timedelta(7 * 520 + 6))
    planned = ["--cut=1000", f"--deadline={deadline}", *EVERY_LEVEL]
    summary = run("--format=text", *planned)
    advice = [line.strip().replace("%  ", "% ") for line in summary.splitlines()[-99:]]
    labels = xml.fromstring(run(*planned)).findall(".//*[@class='advice']")
    assert ["".join(label.itertext()) for label in labels] == advice
    for level in (1, 85):
        cut = 1000 + int(advice[level - 1].split()[2].replace(",", ""))
        enough, too_few = (run("--format=text", f"--cut={n}", f"--confidence={level}") for n in (cut, cut - 1))
        assert enough.split("%  by ")[1][:10] <= deadline and "no date in sight" in too_few


def check_huge_purge():
    """200,000 cancellations are counted in the longest history, with the furthest deadline."""
    rows = [f"0000-01-01,T-{ticket},created," for ticket in range(300_000)]
    rows += [f"9989-12-25,N-{ticket},created," for ticket in range(10_000)]
    rows += [f"9989-12-26,T-{ticket},canceled," for ticket in range(200_000)]
    rows += [f"9989-12-31,T-{ticket},moved,Done" for ticket in range(200_000, 220_000)]
    write_log(rows)
    counted = ["--count-canceled", "--deadline=9999-12-01", *EVERY_LEVEL]
    chart = run("--weeks=999999", *counted)
    xml.fromstring(chart)
    assert "521253 weeks, 10,000 arrived, 20,000 were finished and 200,000 were canceled.</text>" in chart
    assert ">200,000 were canceled in one week, so these dates may be too early.</text>" in chart
    assert run("--format=text", "--weeks=1", *counted).count("by 9990-01-07  in 1 week") == 99
    assert run("--format=text", "--weeks=1", *EVERY_LEVEL).count("by 9990-03-04  in 9 weeks") == 99


check_busy_decade()
check_longest_history()
check_furthest_deadline()
check_huge_purge()
