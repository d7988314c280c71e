"""Takes random steps that change rules and confirmations, and checks a word against the slow model."""
import collections
import itertools

from .dice import CLASSES, DISTINCTIONS
from .entering import set_distinction
from .service import ask, call, list_all
from .slow_model import expected_agreed, expected_differences, is_too_many
from .variety import Variety


def by_split(reading):
    variety, pieces = reading
    return variety, [(piece["piece_id"], piece["written"]) for piece in pieces]


def vouched_for(reading):
    """What a senior who confirms the reading vouches for, by NOTES.md."""
    fields = ["piece_id", "written", "form", "class", "explanation", "meanings"]
    return repr([[piece[field] for field in fields] for piece in reading["pieces"]])


class History:
    """Two varieties with random rules, and all that's been shown and confirmed in them. A script chooses the steps."""

    def __init__(self, number, seniors, dice):
        self.seniors, self.dice = seniors, dice
        self.seen = collections.Counter()  # How often each case was reached.
        self.ids = {}  # The id that each reading has been shown with, by what it vouches for.
        self.shown = []  # Some readings that were shown, each with its word.
        self.sent = []  # Those of them that a senior has tried to confirm.
        self.confirmed = {}  # The word and the senior, by reading id.
        self.lapsed = set()  # The ids of confirmed readings that the rules have stopped giving.
        self.varieties = [Variety(f"north-{number}", dice), Variety(f"south-{number}", dice)]
        self.distinctions = {}
        self.corrected = []  # What each corrected piece was before.
        for name in DISTINCTIONS:
            self.mark(name)
        for kind in ["root"] * 4 + ["suffix"] * 8:
            self.add_piece(kind)

    # ## Steps

    def mark(self, name=None):
        name = name or self.dice.choice(DISTINCTIONS)
        self.distinctions[name] = {"description": self.dice.numbered("Distinction"),
                                   "is_important": self.dice.random() < 0.7}
        set_distinction(name, **self.distinctions[name])

    def some_piece(self):
        """Half the time it's one that's in a confirmed reading."""
        pieces = [(variety, piece_id) for variety in self.varieties for piece_id in variety.pieces]
        vouched = {piece["piece_id"] for _, reading in self.sent if reading["id"] in self.confirmed
                   for piece in reading["pieces"]}
        aimed = [(variety, piece_id) for variety, piece_id in pieces if piece_id in vouched]
        return self.dice.choice(aimed if aimed and self.dice.random() < 0.5 else pieces)

    def add_piece(self, kind=None):
        """Varieties often share a piece, and a variety often has two that sound alike."""
        piece = self.dice.piece(kind or self.dice.choice(["root", "suffix"]))
        for variety in self.dice.choices(self.varieties, k=self.dice.randint(1, 3)):
            variety.add({**piece, "explanation": self.dice.numbered("Piece"), "meanings": self.dice.meanings()})

    def remove_piece(self):
        variety, piece_id = self.some_piece()
        variety.remove(piece_id)

    def correct_piece(self):
        variety, piece_id = self.some_piece()
        old = variety.pieces[piece_id]
        new = self.dice.piece(old["kind"])
        still_written = {"written": old["form"], "after": [], "before_class": None, "is_optional": False,
                         "explanation": "As it was"}
        self.corrected.append((variety, piece_id, old))
        variety.replace(piece_id, self.dice.choice(
            [{**old, field: new[field]} for field in ["form", "class", "explanation", "meanings", "spelling_changes"]]
            + [{**old, "form": new["form"], "spelling_changes": [still_written]},
               self.dice.piece(self.dice.choice(["root", "suffix"]))]))

    def undo_correction(self):
        if self.corrected:
            variety, piece_id, old = self.corrected.pop()
            if piece_id in variety.pieces:
                variety.replace(piece_id, old)

    def toggle_link(self):
        self.dice.choice(self.varieties).toggle_link((self.dice.choice(CLASSES), self.dice.choice(CLASSES)))

    def set_ending(self):
        variety, name = self.dice.choice(self.varieties), self.dice.choice(CLASSES)
        variety.set_class(name, may_end_word=self.dice.random() < 0.7, takes_names=name in variety.name_classes)

    def toggle_names(self):
        variety, name = self.dice.choice(self.varieties), self.dice.choice(CLASSES)
        variety.set_class(name, may_end_word=name in variety.endings, takes_names=name not in variety.name_classes)

    def confirm(self):
        """The rules may have changed since the reading was shown, and it may be confirmed already."""
        if not self.shown:
            return
        word, reading = self.dice.choice(self.dice.choice([self.shown[-3:], self.sent or self.shown]))
        self.sent.append((word, reading))
        readings = self.readings_of(word)
        is_given = any(vouched_for({"pieces": pieces}) == vouched_for(reading) for _, pieces in readings)
        status = 422 if is_too_many(readings) else 204 if is_given else 409
        account, token = self.dice.choice(self.seniors)
        call("POST", "/confirmations", {"word": self.dice.typed(word), "reading_id": reading["id"]}, status, token)
        if status == 204:
            self.confirmed.setdefault(reading["id"], (word, account))
        self.seen["confirmations refused"] += status == 409

    def withdraw(self, reading_id):
        """Returns the word that was confirmed."""
        call("DELETE", f"/confirmations/{reading_id}", None, 204, self.dice.choice(self.seniors)[1])
        self.lapsed.discard(reading_id)
        return self.confirmed.pop(reading_id)[0]

    def clear(self):
        """Takes away whatever could show in the next history's answers and lists."""
        for reading_id in list(self.confirmed):
            self.withdraw(reading_id)
        for variety in self.varieties:
            variety.remove_pieces()
            for name in sorted(variety.name_classes):
                variety.set_class(name, may_end_word=False, takes_names=False)

    # ## Checks

    def readings_of(self, word):
        return [(variety.name, pieces) for variety in self.varieties for pieces in variety.build(word)]

    def check(self, word):
        """Returns the readings that were shown."""
        expected = self.readings_of(word)
        if is_too_many(expected):
            assert ask(self.dice.typed(word), 422)["code"] == "too_many_readings"
            return []

        answer = ask(self.dice.typed(word))
        readings = answer["readings"]
        shown = [(reading["variety"], [{"spelling_change": None, **piece} for piece in reading["pieces"]])
                 for reading in readings]
        assert sorted(shown, key=by_split) == sorted(expected, key=by_split), (word, shown, expected)
        assert (answer["word"], answer["status"]) == (word, "known" if expected else "unknown"), answer
        assert answer["differences"] == expected_differences(readings, self.distinctions), answer
        assert answer["agreed"] == expected_agreed(readings, self.distinctions), answer
        self.check_confirmations(word, readings)

        long = [piece for _, pieces in expected for piece in pieces if len(piece["written"]) > 40]
        self.seen["unknown"] += not expected
        self.seen["with a difference"] += bool(answer["differences"])
        self.seen["with several readings that agree"] += len(readings) > 1 and bool(answer["agreed"])
        self.seen["with a form of over 40 letters"] += any(not piece["spelling_change"] for piece in long)
        self.seen["with a changed spelling of over 40 letters"] += any(piece["spelling_change"] for piece in long)
        return readings

    def check_confirmations(self, word, readings):
        for reading in readings:
            assert self.ids.setdefault(vouched_for(reading), reading["id"]) == reading["id"], reading
            assert reading["is_confirmed"] == (reading["id"] in self.confirmed), reading

        # The confirmed ones come first, and the rest are grouped by variety.
        marks = [reading["is_confirmed"] for reading in readings]
        assert marks == sorted(marks, reverse=True), readings
        groups = [variety for variety, _ in itertools.groupby(reading["variety"] for reading in readings[sum(marks):])]
        assert len(groups) == len(set(groups)), readings

        if readings:
            self.shown.append((word, self.dice.choice(readings)))

        given = {reading["id"] for reading in readings}
        own = {reading_id for reading_id, (confirmed_word, _) in self.confirmed.items() if confirmed_word == word}
        self.seen["with confirmed readings and others"] += len(set(marks)) == 2
        self.seen["with a confirmation that has no effect"] += bool(own - given)
        self.seen["with a confirmation that came back"] += bool(given & self.lapsed)
        self.lapsed = (self.lapsed | own) - given

    def check_lists(self, shown_as_confirmed):
        items = list_all("/confirmations")
        listed = [(item["reading_id"], (item["word"], item["confirmed_by"])) for item in items]
        assert sorted(listed) == sorted(self.confirmed.items()), listed
        assert {item["reading_id"] for item in items if item["is_in_effect"]} == shown_as_confirmed, items
        assert len(set(self.ids.values())) == len(self.ids), "two readings have had the same id"
