"""Replays the log as a reader of README.md would, with none of the program's own code."""
import csv
import dataclasses


@dataclasses.dataclass
class State:
    """What the log says from `frame` on. `field` has a string for each character that a person sees."""

    frame: int
    event: str
    field: list
    cursor: int
    messages: list
    has_dots: bool = False
    swapped: range = range(0)  # where autocorrect's word is in `field`, until it's noticed


def replay(rows):
    states = [State(-1, "", [], 0, [])]
    for row in rows:
        field, cursor, messages = states[-1].field, states[-1].cursor, states[-1].messages
        event = row["event"]
        if event in ("key", "space", "backspace", "autocorrect"):
            start = cursor - (1 if event == "backspace" else int(row["number"] or 0))
            # The scenes' listed words have one code point for each letter.
            added = {"key": [row["text"]], "space": [" "]}.get(event, list(row["text"]))
            field, cursor = field[:start] + added + field[cursor:], start + len(added)
        elif event == "cursor":
            cursor = int(row["number"])
        elif event == "send":
            field, cursor, messages = [], 0, messages + [("send", "".join(field))]
        elif event == "receive":
            messages = messages + [("receive", row["text"])]
        has_dots = event == "dots" or (states[-1].has_dots and event != "receive")
        swapped = states[-1].swapped if row["reason"] == "autocorrect" or event == "dots" else range(0)
        if event == "autocorrect":
            swapped = range(start, cursor)
        states.append(State(int(row["frame"]), event, field, cursor, messages, has_dots, swapped))
    return states


def replay_log():
    with open("keys.csv", encoding="utf-8", newline="") as log:
        return replay(csv.DictReader(log))
