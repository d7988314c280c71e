#!/usr/bin/env python3
"""Changes rules and confirmations a step at a time, and compares whole answers with a model's.

model.py tries every short word on rules that stay as they were entered. Here spellings are long,
letters are typed in several ways, and the same words are asked again as the rules change. The model
always looks at all of the rules, so it notices one that the program didn't fetch, or kept too long.
An argument gives another seed.
"""
import collections
import itertools
import random
import sys
import unicodedata

from support.entering import add_senior
from support.service import ask, call, list_all, running
from support.slow_model import Grammar, expected_agreed, expected_differences, is_too_many

# There are few, so that pieces overlap. Between them they have letters of one to three bytes.
SYLLABLES = ["a", "n", "ña", "ch'i", "q\u0308u:", "ḥệ"]
CLASSES = ["x", "y", "z"]
DISTINCTIONS = ["evidence", "number", "tense"]
SEED = int(sys.argv[1]) if len(sys.argv) > 1 else 2027
rng = random.Random(SEED)
serial = itertools.count()
seen = collections.Counter()


# ## Random rules

def some_letters():
    count = rng.choice([1, 1, 1, 1, 2, 2, 4, 12, 24])
    return "".join(rng.choices(SYLLABLES, k=count))


def typed(letters):
    """Returns the same letters as another keyboard might give them."""
    letters = rng.choice([letters, letters.upper()]).replace("'", rng.choice("'’ʼ"))
    return unicodedata.normalize(rng.choice(["NFC", "NFD"]), letters)


def random_meanings():
    return [{"distinction": name, "value": rng.choice("pq")} for name in DISTINCTIONS if rng.random() < 0.3]


def random_changes(kind):
    choices = [some_letters(), some_letters()]  # So that changes often give the same letters.
    return [{"written": rng.choice(choices),
             "after": rng.sample(SYLLABLES + [some_letters()], rng.choice([0, 1, 3])) if kind == "suffix" else [],
             "before_class": rng.choice([None, None] + CLASSES),
             "is_optional": rng.random() < 0.5,
             "explanation": f"Change {next(serial)}"} for _ in range(rng.choice([0, 0, 1, 2, 4]))]


def random_piece(kind):
    return {"kind": kind, "form": some_letters(), "class": rng.choice(CLASSES),
            "explanation": f"Piece {next(serial)}", "meanings": random_meanings(),
            "spelling_changes": random_changes(kind)}


def as_typed(piece):
    changes = [{**change, "written": typed(change["written"]), "after": [typed(end) for end in change["after"]]}
               for change in piece["spelling_changes"]]
    meanings = rng.sample(piece["meanings"], len(piece["meanings"]))
    return {**piece, "form": typed(piece["form"]), "spelling_changes": changes, "meanings": meanings}


class Variety(Grammar):
    """One variety's rules. Each method that changes them makes the same change in the program."""

    def __init__(self, name):
        super().__init__(name, CLASSES)
        self.path = f"/varieties/{name}"
        call("PUT", self.path, {"description": "Random"}, 204)
        for name in CLASSES:
            self.set_ending(name, rng.random() < 0.7)
        for link in rng.sample(list(itertools.product(CLASSES, repeat=2)), 6):
            self.toggle_link(link)

    def set_ending(self, name, may_end_word):
        call("PUT", f"{self.path}/classes/{name}",
             {"may_end_word": may_end_word, "takes_names": name in self.name_classes}, 204)
        self.endings = self.endings | {name} if may_end_word else self.endings - {name}

    def toggle_link(self, link):
        call("DELETE" if link in self.links else "PUT", f"{self.path}/links/{link[0]}/{link[1]}", None, 204)
        self.links ^= {link}

    def add(self, piece):
        self.pieces[call("POST", f"{self.path}/pieces", as_typed(piece), 201)["id"]] = piece

    def replace(self, piece_id, piece):
        call("PUT", f"{self.path}/pieces/{piece_id}", as_typed(piece), 204)
        self.pieces[piece_id] = piece

    def remove(self, piece_id):
        call("DELETE", f"{self.path}/pieces/{piece_id}", None, 204)
        del self.pieces[piece_id]

    def random_word(self):
        """Follows the rules for a few pieces. It may stop short of a whole word."""
        word, next_class = "", None
        for _ in range(5):
            ways = [way for way in self.ways_on(word, next_class) if len(word + way[1]["written"]) <= 100]
            if not ways:
                break
            next_class, piece = rng.choice(ways)
            word += piece["written"]
            if next_class is None:
                break
        return word or some_letters()


def by_split(reading):
    variety, pieces = reading
    return variety, [(piece["piece_id"], piece["written"]) for piece in pieces]


def vouched_for(reading):
    """What a senior who confirms the reading vouches for, by NOTES.md."""
    fields = ["piece_id", "written", "form", "class", "explanation", "meanings"]
    return repr([[piece[field] for field in fields] for piece in reading["pieces"]])


class History:
    def __init__(self, number, seniors):
        self.seniors = seniors
        self.ids = {}  # The id that each reading has been shown with, by what it vouches for.
        self.shown = []  # Some readings that were shown, each with its word.
        self.sent = []  # Those of them that a senior has tried to confirm.
        self.confirmed = {}  # The word and the senior, by reading id.
        self.lapsed = set()  # The ids of confirmed readings that the rules have stopped giving.
        self.varieties = [Variety(f"north-{number}"), Variety(f"south-{number}")]
        self.distinctions = {}
        self.corrected = []  # What each corrected piece was before.
        self.words = collections.deque(maxlen=5)
        for name in DISTINCTIONS:
            self.mark(name)
        for kind in ["root"] * 4 + ["suffix"] * 8:
            self.add_piece(kind)

    # ## Steps

    def mark(self, name=None):
        name = name or rng.choice(DISTINCTIONS)
        self.distinctions[name] = {"description": f"Distinction {next(serial)}", "is_important": rng.random() < 0.7}
        call("PUT", f"/distinctions/{name}", self.distinctions[name], 204)

    def some_piece(self):
        """Half the time it's one that's in a confirmed reading."""
        pieces = [(variety, piece_id) for variety in self.varieties for piece_id in variety.pieces]
        vouched = {piece["piece_id"] for _, reading in self.sent if reading["id"] in self.confirmed
                   for piece in reading["pieces"]}
        aimed = [(variety, piece_id) for variety, piece_id in pieces if piece_id in vouched]
        return rng.choice(aimed if aimed and rng.random() < 0.5 else pieces)

    def add_piece(self, kind=None):
        """Varieties often share a piece, and a variety often has two that sound alike."""
        piece = random_piece(kind or rng.choice(["root", "suffix"]))
        for variety in rng.choices(self.varieties, k=rng.randint(1, 3)):
            variety.add({**piece, "explanation": f"Piece {next(serial)}", "meanings": random_meanings()})

    def remove_piece(self):
        variety, piece_id = self.some_piece()
        variety.remove(piece_id)

    def correct_piece(self):
        variety, piece_id = self.some_piece()
        old = variety.pieces[piece_id]
        new = random_piece(old["kind"])
        still_written = {"written": old["form"], "after": [], "before_class": None, "is_optional": False,
                         "explanation": "As it was"}
        self.corrected.append((variety, piece_id, old))
        variety.replace(piece_id, rng.choice(
            [{**old, field: new[field]} for field in ["form", "class", "explanation", "meanings", "spelling_changes"]]
            + [{**old, "form": new["form"], "spelling_changes": [still_written]},
               random_piece(rng.choice(["root", "suffix"]))]))

    def undo_correction(self):
        if self.corrected:
            variety, piece_id, old = self.corrected.pop()
            if piece_id in variety.pieces:
                variety.replace(piece_id, old)

    def toggle_link(self):
        rng.choice(self.varieties).toggle_link((rng.choice(CLASSES), rng.choice(CLASSES)))

    def set_ending(self):
        rng.choice(self.varieties).set_ending(rng.choice(CLASSES), rng.random() < 0.7)

    def confirm(self):
        """The rules may have changed since the reading was shown, and it may be confirmed already."""
        if not self.shown:
            return
        word, reading = rng.choice(rng.choice([self.shown[-3:], self.sent or self.shown]))
        self.sent.append((word, reading))
        readings = self.readings_of(word)
        is_given = any(vouched_for({"pieces": pieces}) == vouched_for(reading) for _, pieces in readings)
        status = 422 if is_too_many(readings) else 204 if is_given else 409
        account, token = rng.choice(self.seniors)
        call("POST", "/confirmations", {"word": typed(word), "reading_id": reading["id"]}, status, token)
        if status == 204:
            self.confirmed.setdefault(reading["id"], (word, account))
        seen["confirmations refused"] += status == 409

    def withdraw(self, reading_id=None):
        if self.confirmed:
            reading_id = reading_id or rng.choice(list(self.confirmed))
            call("DELETE", f"/confirmations/{reading_id}", None, 204, rng.choice(self.seniors)[1])
            self.words.append(self.confirmed.pop(reading_id)[0])
            self.lapsed.discard(reading_id)

    # ## Checks

    def readings_of(self, word):
        return [(variety.name, pieces) for variety in self.varieties for pieces in variety.build(word)]

    def check(self, word):
        """Returns the readings that were shown."""
        expected = self.readings_of(word)
        if is_too_many(expected):
            assert ask(typed(word), 422)["code"] == "too_many_readings"
            return []

        answer = ask(typed(word))
        readings = answer["readings"]
        shown = [(reading["variety"], [{"spelling_change": None, **piece} for piece in reading["pieces"]])
                 for reading in readings]
        assert sorted(shown, key=by_split) == sorted(expected, key=by_split), (word, shown, expected)
        assert (answer["word"], answer["status"]) == (word, "known" if expected else "unknown"), answer
        assert answer["differences"] == expected_differences(readings, self.distinctions), answer
        assert answer["agreed"] == expected_agreed(readings, self.distinctions), answer
        self.check_confirmations(word, readings)

        pieces = [piece for _, pieces in expected for piece in pieces]
        seen["unknown"] += not expected
        seen["with a difference"] += bool(answer["differences"])
        seen["with several readings that agree"] += len(readings) > 1 and bool(answer["agreed"])
        seen["with a form of over 40 letters"] += any(len(piece["written"]) > 40 and not piece["spelling_change"] for piece in pieces)
        seen["with a changed spelling of over 40 letters"] += any(len(piece["written"]) > 40 and piece["spelling_change"] for piece in pieces)
        return readings

    def check_confirmations(self, word, readings):
        for reading in readings:
            assert self.ids.setdefault(vouched_for(reading), reading["id"]) == reading["id"], reading
            assert reading["is_confirmed"] == (reading["id"] in self.confirmed), reading

        # The confirmed ones come first, and the rest are grouped by variety.
        marks = [reading["is_confirmed"] for reading in readings]
        assert marks == sorted(marks, reverse=True), readings
        groups = [variety for variety, _ in itertools.groupby(reading["variety"] for reading in readings[sum(marks):])]
        assert len(groups) == len(set(groups)), readings

        if readings:
            self.shown.append((word, rng.choice(readings)))

        given = {reading["id"] for reading in readings}
        own = {reading_id for reading_id, (confirmed_word, _) in self.confirmed.items() if confirmed_word == word}
        seen["with confirmed readings and others"] += len(set(marks)) == 2
        seen["with a confirmation that has no effect"] += bool(own - given)
        seen["with a confirmation that came back"] += bool(given & self.lapsed)
        self.lapsed = (self.lapsed | own) - given

    def check_lists(self, shown_as_confirmed):
        items = list_all("/confirmations")
        listed = [(item["reading_id"], (item["word"], item["confirmed_by"])) for item in items]
        assert sorted(listed) == sorted(self.confirmed.items()), listed
        assert {item["reading_id"] for item in items if item["is_in_effect"]} == shown_as_confirmed, items
        assert len(set(self.ids.values())) == len(self.ids), "two readings have had the same id"

    def run(self, count):
        steps = [self.mark, self.add_piece, self.remove_piece, self.toggle_link, self.set_ending, self.withdraw]
        steps += [self.correct_piece] * 4 + [self.undo_correction] * 3 + [self.confirm] * 4
        for _ in range(count):
            rng.choice(steps)()
            self.words.append(rng.choice(self.varieties).random_word())
            words = sorted({*self.words, *(word for word, _ in self.confirmed.values())})
            shown = [reading for word in words for reading in self.check(word)]
            self.check_lists({reading["id"] for reading in shown if reading["is_confirmed"]})

        for reading_id in list(self.confirmed):
            self.withdraw(reading_id)
        for variety in self.varieties:
            for piece_id in list(variety.pieces):
                variety.remove(piece_id)


if __name__ == "__main__":
    with running():
        seniors = [add_senior("Rosa"), add_senior("Inti")]
        for number in range(8):
            History(number, seniors).run(80)

    print(f"seed {SEED}, reached:", dict(seen))
    assert min(seen.values()) >= 10, "the random rules seldom reach one of those cases"
