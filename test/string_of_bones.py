"""A quarry in which most lines across jacket j leave a side that pulls in a diagonal string of
bones, one after another. Its best seam pulls in none. `turn` says which way the quarry lies."""
from driver import ask, disc


def turned(x, y, turn):
    east, north = turn
    return x * east - y * north, x * north + y * east


def plan_jacket(console, turn=(1, 0)):
    def points(*corners):
        return " ".join("%d,%d" % turned(x, y, turn) for x, y in corners)

    ask(console, f"BONE a 0 100 {points((-100, 0), (100, 0), (100, 20), (-100, 20))}")
    ask(console, f"BREAK a {points((0, 0), (0, 9))}")
    for k in range(5):
        y = 150 + 400 * k
        ask(console, f"BONE b{k} 0 100 {points((55, y), (70, y), (70, y + 300), (55, y + 300))}")
    ask(console, "OPEN j")
    ask(console, "ADD j a/2 b0 b1 b2 b3 b4", "OK j open, 6 pieces, 171 kg")


def map_string_bone(console, i, turn=(1, 0)):
    ask(console, f"BONE c{i} 0 100 {disc(*turned(-100 - 190 * i, 2_150 + 190 * i, turn), 60)}")
