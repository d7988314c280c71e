#!/usr/bin/env python3
"""Changes rules and confirmations a step at a time, and compares whole answers with a model's.

model.py tries every short word on rules that stay as they were entered. Here spellings are long,
letters are typed in several ways, and the same words are asked again as the rules change. The model
always looks at all of the rules, so it notices one that the program didn't fetch, or kept too long.
An argument gives another seed.
"""
import collections

from support.dice import Dice, chosen_seed
from support.entering import add_senior
from support.histories import History
from support.service import running

seed = chosen_seed()
dice = Dice(seed)
seen = collections.Counter()  # How often each case was reached.


def run(history, count):
    """After each step it asks about the latest words, and about every word that has a confirmation."""
    latest = collections.deque(maxlen=5)

    def withdraw():
        if history.confirmed:
            latest.append(history.withdraw(dice.choice(list(history.confirmed))))

    steps = [history.mark, history.add_piece, history.remove_piece, history.toggle_link, history.set_ending, withdraw]
    steps += [history.correct_piece] * 4 + [history.undo_correction] * 3 + [history.confirm] * 4
    for _ in range(count):
        dice.choice(steps)()
        latest.append(dice.word(dice.choice(history.varieties)))
        words = sorted({*latest, *(word for word, _ in history.confirmed.values())})
        shown = [reading for word in words for reading in history.check(word)]
        history.check_lists({reading["id"] for reading in shown if reading["is_confirmed"]})


with running():
    seniors = [add_senior("Rosa"), add_senior("Inti")]
    for number in range(8):
        history = History(number, seniors, dice)
        run(history, 80)
        history.clear()
        seen.update(history.seen)

print(f"seed {seed}, reached:", dict(seen))
assert min(seen.values()) >= 10, "the random rules seldom reach one of those cases"
