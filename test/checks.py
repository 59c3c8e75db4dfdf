"""Compares what probe.js has `seen` in a frame with the `state` that the log gives for it."""
import unicodedata

SCREEN = {"left": 0, "right": 390, "top": 0, "bottom": 844}
BELOW_HEADER, ABOVE_KEYS = 124, 544
LINE_HEIGHT, MAX_ROWS = 22, 5
SPACE_WIDTH = 4.726  # of Helvetica at 17 pixels


def is_inside(inner, outer):
    slack = 0.1  # for the browser's rounding
    return (
        outer["left"] - slack <= inner["left"] <= inner["right"] <= outer["right"] + slack
        and outer["top"] - slack <= inner["top"] <= inner["bottom"] <= outer["bottom"] + slack
    )


def middle(box):
    return (box["top"] + box["bottom"]) / 2


def rows_of(outline, lines):
    """Returns the line on each row of a bubble or the field, or None for a row with only spaces."""
    rows = [None] * int((outline["bottom"] - outline["top"] - 15) // LINE_HEIGHT)
    for line in lines:
        assert is_inside(line, outline), f"{line} spills out of {outline}"
        assert rows[row_at(outline, line)] is None, "two lines overlap"
        rows[row_at(outline, line)] = line
    return rows


def row_at(outline, box):
    return int((middle(box) - outline["top"] - 8) // LINE_HEIGHT)


def readings(rows, text, start):
    """Yields each way to read the rows as `text` from `start`, as where they begin and the last ends.

    Only the spaces that end a line may be missing.
    """
    if not rows:
        yield [start]
        return
    ink = rows[0]["text"] if rows[0] else ""
    if text.startswith(ink, start):
        end = start + len(ink)
        for spaces in range(len(text[end:]) - len(text[end:].lstrip(" ")) + 1):
            for rest in readings(rows[1:], text, end + spaces):
                yield [start] + rest


def direction_of(text):
    """1 if the text reads to the right, and -1 if to the left. As on a phone, its first letter decides."""
    classes = (unicodedata.bidirectional(each) for each in text if each.isalpha())
    return next((1 if each == "L" else -1 for each in classes if each in ("L", "R", "AL")), 1)


def units(text):
    return len(text.encode("utf-16-le")) // 2


def edge_at(line, start):
    return line["edges"][units(start)]


def check_order(rows, text):
    """Sees that the lines begin on the text's side, and that its letters and closing marks follow in order."""
    direction, lines = direction_of(text), [line for line in rows if line and line["text"]]
    starts = [min(direction * side for side in line["sides"]) for line in lines]
    assert all(abs(start - starts[0]) < 1.1 for start in starts), f"{text!r} isn't aligned on its own side"
    for line in lines:
        ink = line["text"]
        places = [
            direction * edge_at(line, ink[:at])
            for at, each in enumerate(ink)
            if (direction_of(each) == direction if each.isalpha() else each in ".?!" and at == len(ink) - 1)
        ]
        assert places == sorted(places), f"{ink!r} is drawn out of order"


def is_caret_after(typed, line, caret, direction):
    """Whether the caret comes just after `typed`, which is the start of its line."""
    ink, (left, right) = (line["text"], line["sides"]) if line else ("", (30, 30))
    if len(typed) >= len(ink):
        end = right if direction == 1 else left
        return abs(caret["left"] - end - direction * (len(typed) - len(ink)) * SPACE_WIDTH) < 1
    edge = edge_at(line, typed)
    if ink.isascii():
        return abs(caret["left"] - edge) < 1
    # Other letters' widths may be estimates, so this asks only that no other gap is nearer.
    return edge == min(line["edges"], key=lambda other: abs(caret["left"] - other))


def runs_against(word, before, direction):
    """Whether any of a word is in a stretch that runs against its text. `before` is its line up to there."""
    last = direction
    for at, each in enumerate(before + word):
        kind = unicodedata.bidirectional(each)
        last = {"L": 1, "R": -1, "AL": -1}.get(kind, last)
        if at >= len(before) and (last != direction and each.isalnum() or kind == "EN" and direction == -1):
            return True
    return False


def check_highlight(box, line, start, end, direction):
    """Sees that a highlight is behind the line's text from `start` up to `end`."""
    ink = line["text"]
    spans = [(edge_at(line, ink[:at]), line["ends"][units(ink[:at])]) for at in range(len(ink))]
    left, right = min(map(min, spans[start:end])), max(map(max, spans[start:end]))
    problem = f"the highlight isn't behind {ink[start:end]!r} in {ink!r}"
    if ink.isascii():
        assert abs(box["left"] - left) < 1 and abs(box["right"] - right) < 1, problem
    # Other letters' widths may be estimates, so this asks that it's centred on the word, and that the
    # word has on each side just the text that the highlight leaves room for.
    assert left < (box["left"] + box["right"]) / 2 < right, problem
    assert all(direction * (sum(span) - left - right) < 0 for span in spans[:start]), problem
    assert all(direction * (sum(span) - left - right) > 0 for span in spans[end:]), problem


def check_highlights(seen, state, rows, starts):
    """Sees that only the swapped word is highlighted, and that it is unless it runs against the text."""
    [field], text = seen["fields"], "".join(state.field)
    first, last = (len("".join(state.field[:at])) for at in (state.swapped.start, state.swapped.stop))
    for row, line in enumerate(rows):
        boxes = [box for box in seen["highlights"] if row_at(field, box) == row]
        ink = line["text"] if line else ""
        start, end = max(first - starts[row], 0), min(last - starts[row], len(ink))
        assert len(boxes) <= (start < end), f"{ink!r} has a stray highlight"
        if boxes:
            check_highlight(boxes[0], line, start, end, direction_of(text))
        elif start < end:
            assert runs_against(ink[start:end], ink[:start], direction_of(text)), f"{ink!r} has no highlight"


def check_field(seen, state):
    [field], [caret] = seen["fields"], seen["carets"]
    assert is_inside(field, {**SCREEN, "top": BELOW_HEADER, "bottom": ABOVE_KEYS}) and is_inside(caret, field)
    rows, row = rows_of(field, seen["lines"]), row_at(field, caret)
    text, cursor = "".join(state.field), len("".join(state.field[: state.cursor]))
    may_scroll = len(rows) == MAX_ROWS
    matches = [
        starts
        for start in range(len(text) + 1 if may_scroll else 1)
        for starts in readings(rows, text, start)
        if may_scroll or starts[-1] == len(text)
    ]
    assert matches, f"the field has {[line and line['text'] for line in rows]}, but the log has {text!r}"
    check_order(rows, text)
    matches = [
        starts
        for starts in matches
        if starts[row] <= cursor <= starts[row + 1]
        and is_caret_after(text[starts[row] : cursor], rows[row], caret, direction_of(text))
    ]
    assert matches, f"the caret is at {caret}, but the log has it after {text[:cursor]!r}"
    check_highlights(seen, state, rows, matches[0])


def check_bubbles(seen, state):
    bubbles, [field] = seen["bubbles"], seen["fields"]
    assert len(bubbles) <= len(state.messages)
    if len(bubbles) < len(state.messages):
        assert bubbles and bubbles[0]["top"] < BELOW_HEADER + 12, "a bubble that's in view is missing"
    for bubble, (event, text) in zip(reversed(bubbles), reversed(state.messages)):
        rows = rows_of(bubble, [line for line in bubble["lines"] if line["text"]])
        assert any(starts[-1] == len(text) for starts in readings(rows, text, 0)), f"{bubble} isn't {text!r}"
        check_order(rows, text)
        left, right = bubble["left"], SCREEN["right"] - bubble["right"]
        assert min(left, right) > 0 and (right < left) == (event == "send"), f"{bubble} is on the wrong side"
    column = bubbles + seen["dots"]
    for upper, lower in zip(column, column[1:] + [field]):
        assert upper["bottom"] < lower["top"], f"{upper} overlaps {lower}"
    if column:
        assert field["top"] - column[-1]["bottom"] < 23, "the latest bubble isn't just above the field"


def check_dots(seen, state):
    assert len(seen["dots"]) == state.has_dots, f"{len(seen['dots'])} bubbles have dots"
    for bubble in seen["dots"]:
        assert 0 < bubble["left"] < bubble["right"] < SCREEN["right"] / 2, f"{bubble} is on the wrong side"
        assert len(bubble["dots"]) == 3 and all(is_inside(dot, bubble) for dot in bubble["dots"])
        assert all(dot["opacity"] > 0.3 for dot in bubble["dots"]), "a dot has faded out"
        for above in seen["bubbles"][-1:]:
            assert bubble["top"] - above["bottom"] < 13, "the dots aren't just below the last message"


def check_pulse(drawn, fps):
    """Sees that each dot brightens and dims in any two seconds for which it's there. `drawn` has every frame."""
    length = round(2 * fps)
    for first in range(len(drawn) - length + 1):
        bubbles = [bubble for seen in drawn[first : first + length] for bubble in seen["dots"]]
        if len(bubbles) == length:
            for at in range(3):
                opacities = [bubble["dots"][at]["opacity"] for bubble in bubbles]
                assert max(opacities) - min(opacities) > 0.3, f"a dot is still, from frame {first}"
