#!/usr/bin/env python3
# Builds recipes that have places, characters and kept names, from the example's database. Each
# table and each report is compared with a plain model.
import random
from pathlib import Path

from program import Job, bits_of, build, counted
from server import EXAMPLE_FILES, good, serve

PLACES = ["first", "later"]
source = serve(good)


def properties(edition):
    found = {}
    for file in ["letters.txt", "others.txt"]:
        for record in EXAMPLE_FILES[f"{edition}/{file}"].decode().splitlines()[1:-1]:
            numbers, name = record.split()[:2]
            found[name] = found.get(name, 0) | bits_of(numbers)
    return found


def names_a_place(recipe):
    return any(line.split()[0] in PLACES for line in recipe)


def kept_names(recipe):
    return [name for line in recipe if line.split()[0] == "keep" for name in line.split()[1:]]


def model(recipe, edition):
    known = properties(edition)

    def named(verb, place):
        bits = 0
        for line in recipe:
            start, *terms = line.removeprefix(place).split()
            for term in terms if start == verb else []:
                bits |= bits_of(term) if term.startswith("U+") else known[term]
        return bits

    included = {place: named("include", place) for place in PLACES}
    for name in kept_names(recipe):
        for at, character in enumerate(name):
            for place in ["later" if at else "first"] if names_a_place(recipe) else PLACES:
                included[place] |= 1 << ord(character)

    return {place: included[place] & ~named("exclude", place) for place in PLACES}


def faults(name, allowed, has_places):
    groups = {}
    for at, character in enumerate(name):
        place = "later" if at else "first"
        if not allowed[place] >> ord(character) & 1:
            group = groups.setdefault(f"{place} " if has_places else "", [])
            group.append(f"U+{ord(character):04X}")
    return ", ".join(label + " ".join(dict.fromkeys(group)) for label, group in groups.items())


def report(names, current, newer, has_places):
    broken, never, gained = [], [], []
    for name in names:
        before, after = faults(name, current, has_places), faults(name, newer, has_places)
        if after:
            (never if before else broken).append(f"  {name} ({after})")
        elif before:
            gained.append(f"  {name} ({before})")

    total = counted(len(names), "sample name")
    lines = [f"Edition 2.0 would reject {len(broken + never):,} of {total}."]
    lines += ["Broken by the upgrade:", *broken] if broken else []
    lines += ["Rejected by both editions:", *never] if never else []
    return lines + (["Accepted only after the upgrade:", *gained] if gained else [])


def job_for(recipe, allowed=()):
    return Job("1.0", "\n".join(recipe), allowed)


def report_options(names):
    Path("names").write_text("\n".join(names), encoding="utf-8")
    return ["--newer", "2.0", "--names", "names"] if names else []


def check(recipe, names=()):
    """Returns the lines of the output, once they and the table have matched the model."""
    has_places, allowed = names_a_place(recipe), model(recipe, "1.0")
    indexes = [allowed["first"], allowed["later"]] if has_places else [allowed["first"]]
    outcome = build(source, options=report_options(names), job=job_for(recipe, indexes))

    lines = outcome.stdout.splitlines()
    expected = report(names, allowed, model(recipe, "2.0"), has_places) if names else []
    assert lines[2:] == expected, (recipe, lines)
    return lines


def refusal(recipe, names=()):
    return build(source, options=report_options(names), exit_code=1, job=job_for(recipe)).stderr


LANGUAGE = [
    "include Letter Connector",
    "later include Digit U+200C..U+200D",
    "first include U+0024",
    "exclude Deprecated",
]
SUMMARY = [
    "Edition 1.0 allows 21,532 characters in 11 ranges first, "
    "and 21,543 characters in 12 ranges later.",
    "Wrote 9,161 bytes, with 7 blocks.",
]
assert check(LANGUAGE) == SUMMARY
assert check(LANGUAGE, "total_2 $ $x 2nd a€$€ 2€ ſaſ aſ ოდო".split()) == [
    *SUMMARY,
    "Edition 2.0 would reject 5 of 9 sample names.",
    "Broken by the upgrade:",
    "  ſaſ (first U+017F, later U+017F)",
    "  aſ (later U+017F)",
    "Rejected by both editions:",
    "  2nd (first U+0032)",
    "  a€$€ (later U+20AC U+0024)",
    "  2€ (first U+0032, later U+20AC)",
    "Accepted only after the upgrade:",
    "  ოდო (first U+10DD, later U+10D3 U+10DD)",
]

plain = ["include Letter Digit Connector U+0024 U+0149", "exclude Deprecated U+4e00..U+9FFF"]
assert check(plain) == [
    "Edition 1.0 allows 550 characters in 11 ranges.",
    "Wrote 4,617 bytes, with 4 blocks.",
]
assert model(plain, "1.0")["first"] & (1 << 0x24 | 1 << 0x149) == 1 << 0x24

assert check(["first include U+10FFFF", "later include U+10FFFF..U+10FFFF"]) == [
    "Edition 1.0 allows 1 character in 1 range first, and 1 character in 1 range later.",
    "Wrote 8,841 bytes, with 2 blocks.",
]

assert "Digits" in refusal(["include Letter", "first exclude Digits"])

EXAMPLE_RECIPE = ["include Letter Digit Connector", "exclude Deprecated"]
with_euro = [*EXAMPLE_RECIPE, "keep price€"]
assert check(with_euro) == [
    "Edition 1.0 allows 21,542 characters in 12 ranges.",
    "Wrote 4,745 bytes, with 6 blocks.",
]
assert model(with_euro, "1.0")["first"] >> 0x20AC & 1

without = check(EXAMPLE_RECIPE), Path("table").read_bytes()
assert (check([*EXAMPLE_RECIPE, "keep total_2 größe"]), Path("table").read_bytes()) == without

# The terms are few, so that lines overlap, and they meet at the edges of properties and blocks.
EDGES = [0, 0x24, 0x30, 0x39, 0x3A, 0x61, 0x149, 0x17F, 0x1FF, 0x200, 0x10DD, 0xD800, 0x10FFFF]
ALPHABET = "a2_$ŉſო\u0301𐐀"


def random_term():
    low, high = sorted(random.choices(EDGES, k=2))
    name = random.choice(["Letter", "Digit", "Connector", "Deprecated"])
    return random.choice([name, name, f"U+{low:04x}", f"U+{low:06X}..U+{high:05X}"])


def random_recipe():
    prefixes = random.choice([[""], ["", "first "], ["", "later "], ["first ", "later "]])
    starts = [f"{prefix}include" for prefix in prefixes]
    starts += [f"{random.choice(['', *prefixes])}exclude" for _ in range(random.randrange(4))]
    random.shuffle(starts)
    return [f"{start} {random_term()} {random_term()}" for start in starts]


def random_names(count):
    return ["".join(random.choices(ALPHABET, k=random.randint(1, 4))) for _ in range(count)]


def first_clash(recipe):
    """Returns the first edition whose exclusions would reject kept names, and those names."""
    for edition in ["1.0", "2.0"]:
        allowed = model(recipe, edition)
        if lost := [name for name in kept_names(recipe) if faults(name, allowed, False)]:
            return edition, lost
    return None, []


random.seed(1)
for _ in range(150):
    check(random_recipe(), random_names(30))

clashes = set()
for _ in range(150):
    recipe = random_recipe()
    for count in random.choice([[1], [2], [1, 1]]):
        recipe.insert(random.randint(0, len(recipe)), " ".join(["keep", *random_names(count)]))

    names = kept_names(recipe) + random_names(30)
    edition, lost = first_clash(recipe)
    clashes.add(edition)
    if not lost:
        check(recipe, names)
        continue

    starts = tuple(f"idtable: can't keep {name} in edition {edition}," for name in lost)
    assert refusal(recipe, names).startswith(starts), recipe

assert clashes == {None, "1.0", "2.0"}

# A recipe with a line for every character.
each = [f"{PLACES[code % 2]} include U+{code:04X}" for code in reversed(range(0x110000))]
even = int.from_bytes(b"\x55" * (0x110000 // 8), "little")
build(source, job=job_for(each, [even, even << 1]))

# A recipe that keeps a name for every character above U+FFFF, and then excludes the last of them.
many = ["first include U+0061", "later include U+0062"]
many += [f"keep a{chr(code)}" for code in range(0x10000, 0x110000)]
build(source, job=job_for(many, [1 << 0x61, 1 << 0x62 | bits_of("10000..10FFFF")]))
assert "excludes U+10FFFF from `later`" in refusal([*many, "exclude U+10FFFF"])
