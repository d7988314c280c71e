"""A slow model of a word's answer, which builds the word from its start by all of a variety's rules.

../model.py builds words in another way. The two share nothing, so that one slip can't be in both.
"""


def spellings(piece, so_far, next_class):
    """Returns each way to write the piece at this place, with the spelling change that's named for it."""
    changes = [change for change in piece["spelling_changes"]
               if change["before_class"] in (None, next_class) and so_far.endswith(tuple(change["after"] or [""]))]
    named = {}
    for change in changes:
        named.setdefault(change["written"], change["explanation"])
    if piece["form"] in named or all(change["is_optional"] for change in changes):
        named[piece["form"]] = None
    return named


class Grammar:
    """One variety's rules, with its pieces by id."""

    def __init__(self, name, classes):
        self.name, self.classes = name, classes
        self.pieces, self.links, self.endings, self.name_classes = {}, set(), set(), set()

    def ways_on(self, so_far, wanted_class):
        """Yields each piece that may be written next, and the class that it's written to come before."""
        for piece_id, piece in self.pieces.items():
            if (piece["kind"], piece["class"]) != (("suffix", wanted_class) if so_far else ("root", piece["class"])):
                continue
            for next_class in self.classes + [None]:
                if (piece["class"], next_class) in self.links if next_class else piece["class"] in self.endings:
                    for written, change in sorted(spellings(piece, so_far, next_class).items()):
                        yield next_class, {
                            "written": written, "piece_id": piece_id, "spelling_change": change,
                            **{field: piece[field] for field in ["kind", "form", "class", "explanation", "meanings"]}}

    def build(self, word, so_far="", wanted_class=None):
        """Yields each list of pieces that builds the word."""
        for next_class, piece in self.ways_on(so_far, wanted_class):
            longer = so_far + piece["written"]
            if next_class is None and longer == word:
                yield [piece]
            elif next_class and word.startswith(longer):
                yield from ([piece] + rest for rest in self.build(word, longer, next_class))


def expected_differences(readings, distinctions):
    differences = []
    for name, marked in sorted(distinctions.items()):
        sides = {}
        for position, reading in enumerate(readings):
            values = tuple(meaning["value"] for piece in reading["pieces"] for meaning in piece["meanings"]
                           if meaning["distinction"] == name)
            sides.setdefault(values, []).append(position)
        if marked["is_important"] and len(sides) > 1:
            differences.append({"distinction": name, "description": marked["description"], "sides": [
                {"values": list(values), "readings": positions} for values, positions in sides.items()]})
    return differences


def expected_agreed(readings, distinctions):
    agreed = []
    for name, marked in sorted(distinctions.items()):
        said = [[meaning["value"] for piece in reading["pieces"] for meaning in piece["meanings"]
                 if meaning["distinction"] == name] for reading in readings]
        if marked["is_important"] and any(said) and said.count(said[0]) == len(said):
            agreed.append({"distinction": name, "description": marked["description"], "values": said[0]})
    return agreed


def is_too_many(readings):
    return sum(len(pieces) for _, pieces in readings) > 10_000
