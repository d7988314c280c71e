"""Random letters, pieces and words."""
import itertools
import random
import sys
import unicodedata

# There are few, so that pieces overlap. Between them they have letters of one to three bytes.
SYLLABLES = ["a", "n", "ña", "ch'i", "q\u0308u:", "ḥệ"]
CLASSES = ["x", "y", "z"]
DISTINCTIONS = ["evidence", "number", "tense"]


def chosen_seed():
    """It's the script's argument, if there is one."""
    return int(sys.argv[1]) if len(sys.argv) > 1 else 2027


class Dice(random.Random):
    """A script makes one, and passes it to whatever has a choice to make."""

    def __init__(self, seed):
        super().__init__(seed)
        self.serial = itertools.count()

    def numbered(self, label):
        """Returns a text that it hasn't returned before."""
        return f"{label} {next(self.serial)}"

    def letters(self):
        count = self.choice([1, 1, 1, 1, 2, 2, 4, 12, 24])
        return "".join(self.choices(SYLLABLES, k=count))

    def meanings(self):
        return [{"distinction": name, "value": self.choice("pq")} for name in DISTINCTIONS if self.random() < 0.3]

    def changes(self, kind):
        choices = [self.letters(), self.letters()]  # So that changes often give the same letters.
        return [{"written": self.choice(choices),
                 "after": self.sample(SYLLABLES + [self.letters()], self.choice([0, 1, 3])) if kind == "suffix" else [],
                 "before_class": self.choice([None, None] + CLASSES),
                 "is_optional": self.random() < 0.5,
                 "explanation": self.numbered("Change")} for _ in range(self.choice([0, 0, 1, 2, 4]))]

    def piece(self, kind):
        return {"kind": kind, "form": self.letters(), "class": self.choice(CLASSES),
                "explanation": self.numbered("Piece"), "meanings": self.meanings(),
                "spelling_changes": self.changes(kind)}

    def word(self, grammar):
        """Follows the rules for a few pieces. It may stop short of a whole word."""
        word, next_class = "", None
        for _ in range(5):
            ways = [way for way in grammar.ways_on(word, next_class) if len(word + way[1]["written"]) <= 100]
            if not ways:
                break
            next_class, piece = self.choice(ways)
            word += piece["written"]
            if next_class is None:
                break
        return word or self.letters()

    def typed(self, letters):
        """Returns the same letters as another keyboard might give them."""
        letters = self.choice([letters, letters.upper()]).replace("'", self.choice("'’ʼ"))
        return unicodedata.normalize(self.choice(["NFC", "NFD"]), letters)

    def typed_piece(self, piece):
        changes = [{**change, "written": self.typed(change["written"]), "after": [self.typed(end) for end in change["after"]]}
                   for change in piece["spelling_changes"]]
        meanings = self.sample(piece["meanings"], len(piece["meanings"]))
        return {**piece, "form": self.typed(piece["form"]), "spelling_changes": changes, "meanings": meanings}
