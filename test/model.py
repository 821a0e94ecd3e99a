# Reads a recipe and traces it in 64-bit floats, with none of the program's code.
import cmath
import math


# Returns the paper, and each drop and stroke as its kind, its ink, its place and its numbers.
def read_recipe(text):
    paper, inks, actions = None, {}, []
    for words in filter(None, (line.split("//")[0].split() for line in text.splitlines())):
        if words[0] == "paper":
            paper = words[1]
        elif words[0] == "ink":
            inks[words[1]] = words[2]
        elif words[0] != "sheet":
            x, y, *rest = words[words.index("at") + 1 :]
            numbers = dict(zip(rest[::2], map(float, rest[1::2])))
            actions.append((words[0], inks.get(words[1]), complex(float(x), float(y)), numbers))
    return paper, actions


def unstroked(offset, angle, distance, width, gap=None, wave=0, every=1):
    along = cmath.rect(1, math.radians(angle))
    local = offset / along
    aside = local.imag - wave * math.sin(math.tau * local.real / every)
    share = width / (width + abs(aside))
    if gap:
        left, right = aside % gap, gap - aside % gap
        share = ((left - right) / gap) ** 2 * width / (width + left * right / gap)
    start = local.real - distance * share
    return complex(start, aside + wave * math.sin(math.tau * start / every)) * along


def unswirled(offset, radius, turns, width):
    share = 1 / (1 + ((abs(offset) - radius) / width) ** 2)
    return offset * cmath.rect(1, -math.tau * turns * share)


# Returns the ink that a point lands in, or else where it was before all of the actions.
def trace(actions, point):
    for kind, ink, place, numbers in reversed(actions):
        offset = point - place
        if kind != "drop":
            point = place + (unswirled if kind == "swirl" else unstroked)(offset, **numbers)
        elif abs(offset) <= numbers["radius"]:
            return ink
        else:
            point = place + offset * math.sqrt(1 - (numbers["radius"] / abs(offset)) ** 2)
    return point


def color_at(paper, actions, point):
    end = trace(actions, point)
    return paper if isinstance(end, complex) else end
