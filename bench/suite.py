"""Prints a suite of 30 applications, each of 40 short routines, that take 150 turns in random order.

It has about 40,000 lines, and runs about a billion instructions over 32 MiB of random words.
"""
import random
import sys

APPLICATIONS, ROUTINES, TURNS = 30, 40, 150
MEMORY_WORDS = 1 << 22
INSTRUCTIONS = int(sys.argv[1]) if len(sys.argv) > 1 else 1_000_000_000

rng = random.Random(2027)

# r1 to r8 hold data, r9 is scratch, r10 counts a routine's passes, r11 is the random state, r12
# counts an application's passes, and r14 keeps its return address.
NEXT_RANDOM = ["mul r11, r11, 6364136223846793005", "add r11, r11, 1442695040888963407"]


def register():
    return f"r{rng.randint(1, 8)}"


def arithmetic():
    op = rng.choice(["add", "add", "add", "sub", "xor", "xor", "mul", "and", "or", "shl", "shr"])
    if op in ("shl", "shr"):
        x = rng.randint(1, 13)
    else:
        x = rng.choice([register(), rng.randint(1, 1 << 20) | 1])
    return [f"{op} {register()}, {register()}, {x}"]


def access(base, words):
    return [
        f"shr r9, r11, {rng.randint(16, 41)}",
        f"and r9, r9, {words - 1}",
        f"{rng.choice(['load', 'load', 'store'])} {register()}, r9, {base}",
    ]


def coin_toss(label):
    skipped = [line for _ in range(rng.randint(1, 3)) for line in arithmetic()]
    toss = [f"shr r9, r11, {rng.randint(32, 62)}", "and r9, r9, 1", f"beq r9, 0, {label}"]
    return toss + skipped + [f"{label}:"]


def routine(name, base, words):
    """Returns the routine's lines, and about how many instructions a call of it runs."""
    body = list(NEXT_RANDOM)
    while len(body) < 26:
        kind = rng.random()
        if kind < 0.74:
            body += arithmetic()
        elif kind < 0.93:
            body += access(base, words)
        else:
            body += coin_toss(f"{name}_{len(body)}")
    passes = rng.randint(1, 12)
    lines = [f"{name}: set r10, {passes}", f"{name}_again:", *body]
    return lines + ["sub r10, r10, 1", f"bne r10, 0, {name}_again", "ret"], passes * len(body) + 3


def application(name):
    words = 1 << rng.randint(12, 22)
    base = rng.randint(0, MEMORY_WORDS - words)
    routines = [routine(f"{name}_{n}", base, words) for n in range(ROUTINES)]
    passes = max(INSTRUCTIONS // TURNS // sum(cost for _, cost in routines), 1)
    lines = [f"{name}: set r14, r15", f"set r12, {passes}", f"{name}_again:"]
    lines += [f"call {name}_{n}" for n in range(ROUTINES)]
    lines += ["sub r12, r12, 1", f"bne r12, 0, {name}_again", "jr r14"]
    return lines + [line for body, _ in routines for line in body]


lines = [f".memory {MEMORY_WORDS}", "set r11, 2027", "fill:", *NEXT_RANDOM]
lines += ["store r11, r1, 0", "add r1, r1, 1", f"blt r1, {MEMORY_WORDS}, fill"]
turns = [turn % APPLICATIONS for turn in range(TURNS)]
rng.shuffle(turns)
lines += [f"call app{number}" for number in turns] + ["halt r1"]
for number in range(APPLICATIONS):
    lines += application(f"app{number}")
print("\n".join(lines))
