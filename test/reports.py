"""Reads what a report says."""
import re


def titles(report):
    return [part.splitlines()[0] for part in report.split("\n\n")[1:]]


def rows(report, title):
    """Returns the cells of each line of a section, which has to be there."""
    [section] = [part for part in report.split("\n\n") if part.startswith(title)]
    return [re.split(r"  +", line.strip()) for line in section.splitlines()[1:]]


def fd_of(label):
    return int(label.rsplit(":", 1)[1])


def effects(report):
    """Returns each timer's effect, by its descriptor."""
    return {fd_of(row[0]): row[4] for row in rows(report, "Timers")[1:]}


def quietest(report):
    """Returns what each row of the quietest moment says, by its first cell."""
    return dict(rows(report, "Quietest moment"))


def window(report):
    """Returns the times at which the quietest moment begins and ends."""
    return re.findall(r"\d\d:\d\d:\d\d", quietest(report)["From"])


def verdicts(report):
    """Returns what "Protected then" and "Protected as proposed" say, if the report has them."""
    return [said for name, said in quietest(report).items() if name.startswith("Protected")]
