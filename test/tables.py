#!/usr/bin/env python3
"""Runs the built program, $PROGRAM, on a million lookups in long tables."""
from running import run, saved

ROWS = range(4000)


def a_million_beats_are_looked_up_in_seconds():
    arms = "".join(f"{n} => {n * 480}ms\n" for n in ROWS)
    show = f"""
        fn beat(n: Int) -> Time {{ match n {{ {arms} }} }}
        show s {{ for i in 0..1000000 {{ fire "e" on i % 4000 at beat(i % 4000) }} }}
    """
    rig = saved("beats.rig", 'channel 0..4000 pins 250\neffect "e"')
    printed = run(4, "script", saved("beats", show), "--rig", rig).stdout.split("\n")
    assert printed[1:-1] == [f'{n * 480},{n},{pin + 1},"e",{n * 480}' for n in ROWS for pin in range(250)]


a_million_beats_are_looked_up_in_seconds()
