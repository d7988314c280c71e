"""Keeps a variety's rules the same in the slow model and in the program."""
import itertools

from . import entering
from .dice import CLASSES
from .slow_model import Grammar


class Variety(Grammar):
    """It starts with random links and endings. Each method makes its change in the program too."""

    def __init__(self, name, dice):
        super().__init__(name, CLASSES)
        self.dice = dice
        entering.add_variety(name)
        for class_name in CLASSES:
            self.set_class(class_name, may_end_word=dice.random() < 0.7, takes_names=False)
        for link in dice.sample(list(itertools.product(CLASSES, repeat=2)), 6):
            self.toggle_link(link)

    def set_class(self, name, *, may_end_word, takes_names):
        entering.set_class(self.name, name, may_end_word, takes_names)
        self.endings = self.endings | {name} if may_end_word else self.endings - {name}
        self.name_classes = self.name_classes | {name} if takes_names else self.name_classes - {name}

    def toggle_link(self, link):
        if link in self.links:
            entering.remove_link(self.name, *link)
        else:
            entering.add_link(self.name, *link)
        self.links ^= {link}

    def add(self, piece):
        self.pieces[entering.add_piece(self.name, self.dice.typed_piece(piece))] = piece

    def replace(self, piece_id, piece):
        entering.replace_piece(self.name, piece_id, self.dice.typed_piece(piece))
        self.pieces[piece_id] = piece

    def remove(self, piece_id):
        entering.remove_piece(self.name, piece_id)
        del self.pieces[piece_id]

    def remove_pieces(self):
        for piece_id in list(self.pieces):
            self.remove(piece_id)
