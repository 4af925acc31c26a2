#!/usr/bin/env python3
"""Runs the built program, $PROGRAM, on a million lookups in long tables."""
from running import run, saved

ROWS = range(4000)


def a_million_beats_are_looked_up_in_seconds():
    arms = "".join(f"{n} => {n * 480}ms\n" for n in ROWS)
    show = f"""
        fn beat(n: Int) -> Time {{ match n {{ {arms} }} }}
        show s {{ for i in 0..1000000 {{ fire "e" on i % 4000 at beat(i % 4000) }} }}
    """
    rig = saved("beats.rig", 'channel 0..4000 pins 250\neffect "e"')
    printed = run(4, "script", saved("beats", show), "--rig", rig).stdout.split("\n")
    assert printed[1:-1] == [f'{n * 480},{n},{pin + 1},"e",{n * 480}' for n in ROWS for pin in range(250)]


def long_tables():
    """Bodies for a function of `n`, each of which looks it up, and fires a cue at n ms."""

    def match(subject, pattern, others=""):
        arms = "".join(f'{pattern(n)} => fire "e" on 1 at {n}ms\n' for n in sorted(ROWS, key=lambda n: n * 7919 % 4001))
        return f"match {subject} {{ {arms} {others} }}"

    def chain(condition):
        return "".join(f'if {condition(n)} {{ fire "e" on 1 at {n}ms }} else\n' for n in ROWS) + "{}"

    digits = ", ".join(f'{n} => "{n}"' for n in range(10))
    joined = '"shell " + ' + " + ".join(f"match n / {unit} % 10 {{ {digits} }}" for unit in [1000, 100, 10, 1])
    written = "match n { " + "".join(f'{n} => "shell {n:04}"\n' for n in ROWS) + "}"
    return {
        "sparse": match("n * 4294967296", lambda n: n << 32),
        "times": match("n * 480ms", lambda n: f"{n * 480}ms"),
        "texts": match(written, lambda n: f'"shell {n:04}"'),
        "joined": match(joined, lambda n: f'"shell {n:04}"'),
        "missed": match("n + 4000", str, 'other => fire "e" on 1 at (other - 4000) * 1ms'),
        "missed-texts": match(joined, lambda n: f'"shelf {n:04}"', '_ => fire "e" on 1 at n * 1ms'),
        "in-closure": "fn() { " + match("n", str) + "; () }()",
        "tuples": match(f"(n / 2000, (n % 2 == 0, {joined}))", lambda n: f'({n // 2000}, (_, "shell {n:04}"))'),
        "else-if": chain(lambda n: f"n == {n}" if n % 2 else f"{n} == n"),
        "fields": 'let cue = "e" on n at 0s;' + chain(lambda n: f"cue.channel == {n}"),
    }


def every_kind_of_table_is_as_quick():
    for name, body in long_tables().items():
        show = saved(name, f"fn shoot(n: Int) {{ {body} }} show s {{ for i in 0..1000000 {{ shoot(i % 4000) }} }}")
        assert "fires 1,000,000 cues, the last at 0:03.999." in run(4, "rehearse", show, "--summary").stdout, name


every_kind_of_table_is_as_quick()
a_million_beats_are_looked_up_in_seconds()
