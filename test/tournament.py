#!/usr/bin/env python3
"""Bots play whole games against the built server, in many towns at once.

They check each ruling, score and line of advice from what the server prints, by a method that shares
nothing with the server's. Others play against the computer, and check and time its moves.
"""
import itertools
import random
import re
import socket
import time
from concurrent.futures import ThreadPoolExecutor

from harness import HOST, PORT, running_server

POINTS = {1: 8, 2: 5, 3: 3, 4: 2, 5: 1}
FINE = 10
MAX_NOTES = {"easy": 3, "medium": 5, "hard": None}


def is_ambiguous(roll):
    """Two listeners hear the same notes. Can they start on different names and finish together?"""
    # A state is what's left of the name that each listener is hearing.
    pending = [(a, b) for a in roll for b in roll if a != b]
    seen = set(pending)
    while pending:
        a, b = pending.pop()
        if not a and not b:
            return True
        for x in [a] if a else roll:
            for y in [b] if b else roll:
                state = (x[1:], y[1:])
                if x[0] == y[0] and state not in seen:
                    seen.add(state)
                    pending.append(state)
    return False


def hears_confusion(level, roll):
    if MAX_NOTES[level] is None:
        return is_ambiguous(roll)
    # The runs of each length, once for every list of names that makes them.
    runs = [[""]]
    for size in range(1, MAX_NOTES[level] + 1):
        runs.append([run + name for name in roll if len(name) <= size for run in runs[-len(name)]])
    return any(len(set(made)) < len(made) for made in runs)


class Bot:
    def __init__(self, name, town):
        self.name = name
        self.socket = socket.create_connection((HOST, PORT), timeout=60)
        self.lines = self.socket.makefile()
        self.say(f"join {name} {town}")
        self.read_through("When everyone is here")

    def say(self, line):
        self.socket.sendall(f"{line}\n".encode())

    def read_through(self, *beginnings):
        text = ""
        for line in self.lines:
            assert not line.startswith("Sorry"), line
            text += line
            if line.startswith(beginnings):
                return text
        raise AssertionError(f"the server hung up after: {text}")


def field(label, text):
    return re.search(f"^{label}: (.*)$", text, re.M)[1]


def new_names(cards, roll):
    spelled = {"".join(notes) for size in POINTS for notes in itertools.permutations(cards, size)}
    return sorted(spelled - set(roll), key=lambda name: (len(name), name))


def first_safe_name(cards, roll):
    return next((name for name in new_names(cards, roll) if not is_ambiguous(roll + [name])), None)


def choose_carelessly(cards, roll, may_challenge):
    names = new_names(cards, roll)
    if may_challenge and (not names or random.random() < 0.4):
        return None
    return random.choice(names)


def choose_longest_round(cards, roll, _may_challenge):
    names = new_names(cards, roll)
    return names[-1] if names else None


def choose_until_trapped(cards, roll, may_challenge):
    return first_safe_name(cards, roll) or (None if may_challenge else new_names(cards, roll)[0])


def check_ruling(text, roll):
    """Returns whether the challenge succeeded."""
    found = re.search(r"succeeds\. The run (\w+) .*\n  \|(.*)\|\n  \|(.*)\|\n", text)
    assert bool(found) == is_ambiguous(roll), (roll, text)
    if found:
        first, second = (found[i].replace(" ", "").split("|") for i in (2, 3))
        assert first != second and set(first + second) <= set(roll), (roll, text)
        assert "".join(first) == "".join(second) == found[1], text
    return bool(found)


def check_advice(heard, loser, roll, cards):
    """The roll and the cards are from just before the losing move. Returns the advice's kind."""
    if is_ambiguous(roll):
        advice, readers = "could have challenged", list(heard)
    else:
        safe = first_safe_name(cards, roll)
        advice, readers = f"could have registered {safe}" if safe else "had no safe name", [loser]

    for bot, text in heard.items():
        line = f"{loser.name} {advice}.\n" if bot in readers else ""
        assert f"\n{loser.name} is fined 10 points.\n{line}\n== " in text, (roll, cards, text)
    return advice.rstrip("CEG ")


def play(town, player_count, choose):
    """Plays one game. Returns each challenge's outcome, the size of its roll and its advice."""
    bots = [Bot(f"bot{i}", town) for i in range(player_count)]
    scores = {bot.name: 0 for bot in bots}

    def listen():
        return {bot: bot.read_through("Your turn", "Waiting for") for bot in bots}

    def listen_to_ending():
        return {bot: bot.read_through("== Game over") + next(bot.lines) for bot in bots}

    bots[0].say("start")
    heard, defender, challenges = listen(), None, []
    while len(challenges) < 5:
        [mover] = [bot for bot in bots if "Your turn" in heard[bot]]
        roll = field("Roll", heard[mover]).split()
        cards = field("Your cards", heard[mover]).split()
        name = choose(cards, roll, defender is not None)
        if name:
            mover.say(f"register {name}")
            heard, defender, before_name = listen(), mover, (roll, cards)
            scores[mover.name] += POINTS[len(name)]
            assert sorted(field("Roll", heard[mover]).split()) == sorted(roll + [name])
            continue

        mover.say("challenge")
        heard = listen() if len(challenges) < 4 else listen_to_ending()
        [succeeded] = {check_ruling(text, roll) for text in heard.values()}
        loser, before = (defender, before_name) if succeeded else (mover, (roll, cards))
        advice = check_advice(heard, loser, *before)
        scores[loser.name] -= FINE
        expected = ", ".join(f"{player} {score}" for player, score in scores.items())
        assert all(field("Scores", text) == expected for text in heard.values()), (expected, heard)
        defender = None
        challenges.append((succeeded, len(roll), advice))

    winners = " and ".join(name for name in scores if scores[name] == max(scores.values()))
    assert re.match(f"{winners} (wins|share the win)!", next(bots[0].lines))
    for bot in bots:
        bot.lines.close()
        bot.socket.close()
    return challenges


def check_computer_moves(text, levels):
    """A computer player challenges just when it hears a confusion, and then it wins."""
    turns = re.finditer(r"^Roll: (.*)\n.*\nWaiting for (\w+)\.\n\n(\w+) (\w+) .*\n(.*)", text, re.M)
    for turn in turns:
        roll, mover, actor, verb, finding = turn.groups()
        assert actor == mover, turn[0]
        assert (verb == "challenges") == hears_confusion(levels[mover], roll.split()), turn[0]
        assert verb == "registers" or finding.startswith("The challenge succeeds."), turn[0]


def play_computers(town, invited, choose):
    """Plays one game. Returns the longest wait for the computer players, and the longest roll."""
    bot = Bot("ann", town)
    levels = {f"gem{i}": level for i, level in enumerate(invited)}
    for name, level in levels.items():
        bot.say(f"invite {name} {level}")

    line, longest_wait, longest_roll = "start", 0, 0
    while True:
        began = time.monotonic()
        bot.say(line)
        heard = bot.read_through("Your turn", "== Game over")
        longest_wait = max(longest_wait, time.monotonic() - began)
        check_computer_moves(heard, levels)
        if "== Game over" in heard:
            break

        view = heard[heard.rindex("Roll: ") :]
        roll = field("Roll", view).split()
        longest_roll = max(longest_roll, len(roll))
        name = choose(field("Your cards", view).split(), roll, "or challenge" in view)
        line = f"register {name}" if name else "challenge"

    bot.lines.close()
    bot.socket.close()
    return longest_wait, longest_roll


with running_server():
    with ThreadPoolExecutor(40) as pool:
        games = pool.map(lambda i: play(f"town{i}", 2 + i % 5, choose_carelessly), range(200))
        outcomes, _, advice = zip(*(challenge for game in games for challenge in game))
    assert set(outcomes) == {True, False}
    assert set(advice) >= {"could have challenged", "could have registered"}
    print(f"{sum(outcomes)} of {len(outcomes)} challenges succeeded")

    # Careless players are seldom trapped, and these always are.
    games = [play(f"trap{i}", 2 + i % 5, choose_until_trapped) for i in range(20)]
    assert {advice for game in games for _, _, advice in game} == {"had no safe name"}

    longest = max(size for _, size, _ in play("marathon", 6, choose_longest_round))
    print(f"the longest roll had {longest} names")

    # Easy players let a roll grow the longest, and five hard ones have the most to search.
    tables = [random.choices(list(MAX_NOTES), k=1 + i % 5) for i in range(100)]
    games = [(invited, choose_carelessly) for invited in tables]
    games += [([level] * n, choose_longest_round) for level in MAX_NOTES for n in (1, 5)]
    waits, rolls = zip(*(play_computers(f"school{i}", *game) for i, game in enumerate(games)))
    assert max(waits) < 1, max(waits)
    print(f"computers took at most {max(waits) * 1000:.0f} ms, on up to {max(rolls)} names")
