#!/usr/bin/env python3
"""Runs the built program, $PROGRAM, on very many joined texts, and on very long ones."""
from running import run, saved

JOINING = """
fn digit(n: Int) -> Text { match n { %s } }
fn number(n: Int) -> Text { if n < 10 { digit(n) } else { number(n / 10) + digit(n %% 10) } }
fn doubled(t: Text, times: Int) -> Text { if times == 0 { t } else { doubled(t + t, times - 1) } }
show numbered { for n in 0..1000000 { fire "shell " + number(n) on 1 at n * 1ms } }
show doubling { fire doubled("x", 100) on 1 at 0s }
show wide { let t = doubled("x", 20); for n in 0..1000000 { fire t + number(n) on 1 at 0s } }
""" % ", ".join(f'{n} => "{n}"' for n in range(10))


def a_million_joined_names_run_in_seconds():
    show, numbers = saved("joining", JOINING), range(1_000_000)
    printed = run(10, "rehearse", show, "--show", "numbered", "--memory", "1K").stdout.split("\n")
    assert [line[21:] for line in printed[3:1_000_003]] == [f"shell {n}" for n in numbers]

    channel = "channel 1 pins 1000000\n"
    rig = saved("shells.rig", channel + "".join(f'effect "shell {n}" stock 1\n' for n in numbers))
    printed = run(15, "script", show, "--show", "numbered", "--rig", rig).stdout.split("\n")
    assert printed[1:-1] == [f'{n},1,{n + 1},"shell {n}",{n}' for n in numbers]
    done = run(20, "script", show, "--show", "numbered", "--rig", saved("bare.rig", channel), exit_code=1)
    assert done.stdout == "" and done.stderr.count("the rig doesn't declare") == 1_000_000


def texts_that_grow_without_end_get_a_message():
    show = saved("joining", JOINING)
    assert "doesn't fit" in run(10, "rehearse", show, "--show", "doubling", "--memory", "256M", exit_code=3).stderr
    assert "1,073,741,824 bytes of different" in run(15, "rehearse", show, "--show", "wide", exit_code=1).stderr


a_million_joined_names_run_in_seconds()
texts_that_grow_without_end_get_a_message()
