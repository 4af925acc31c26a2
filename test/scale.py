#!/usr/bin/env python3
"""Runs the built program, $PROGRAM, at the sizes that the spec speaks of.

The limits are on processor time, so that a busy machine doesn't fail them.
"""
import os
import pathlib
import signal
import subprocess

from running import run, saved

SHOWS = pathlib.Path(__file__).resolve().parent.parent / "shows"
LINES = 4000


def dispatcher(step, count):
    """A long function that calls many short ones, which call it back and pass a cue along."""
    states = range(count // 2)
    arms = "".join(f'{n} => f{n}(n, "e" on 1 at 0s)\n' for n in states)
    onward = {n: f"f{n + step}(n, c)" if n + step in states else "fire c" for n in states}
    return (
        f"fn go(n: Int) {{ match n {{ {arms} }} }} show s {{ go(3) }}\n"
        + "".join(f"fn f{n}(n: Int, c: Cue) {{ if n < 0 {{ go(0) }} else {{ {onward[n]} }} }}\n" for n in states)
    )


def long_programs(count):
    """Programs of about `count` lines, each of which is hard on some pass."""

    def lines(line):
        return "".join(line(n) + "\n" for n in range(count))

    finale = (SHOWS / "finale.fuse").read_text()
    return {
        "functions": finale
        + lines(lambda n: f"fn f{n}(cs: [Cue]) -> [Cue] {{ map(f{n + 1}(cs), later({n}ms)) }}")
        + f"fn f{count}(cs: [Cue]) -> [Cue] {{ cs }} show s {{ for c in f0(wave(1)) {{ fire c }} }}",
        "one-recursion": lines(
            lambda n: f"fn f{n}(n: Int, a: [Cue], b: [Cue], c: [Cue]) -> fn() -> [Cue] {{ if n == {n}"
            f" {{ fn() {{ {'[]' if n else 'a'} }} }} else {{ f{(n + 1) % count}(n, b, c, a) }} }}"
        )
        + "show s { let cues = f1(0, [], [], [])() }",
        **{f"dispatcher{step:+}": dispatcher(step, count) for step in [1, -1]},
        "joins": finale
        + lines(lambda n: f'fn f{n}(c: Cue, t: Text) -> Cue {{ f{(n + 1) % count}(c.effect + t on 1 at 0s, "{n}") }}')
        + 'show s { let t0 = ""\n'
        + lines(lambda n: f'let t{n + 1} = if t{n} == "ab" {{ "" }} else {{ t{n} + "ab" }}')
        + "}",
        "one-show": "show s {\n" + lines(lambda n: f'fire "e{n}" on {n} at {n}ms') + "}",
        "one-list": "show s { for c in [" + lines(lambda n: f'"e" on {n} at 0s,') + "] { fire c } }",
        "else-if": "show s { " + lines(lambda n: f'if {n} == 9 {{ fire "e" on 1 at 0s }} else') + "{} }",
        "deep-types": "fn same(x: a) -> a { x } show s { let a0 = 1\n"
        + lines(lambda n: f"let a{n + 1} = same((a{n}, fn() {{ a{n} }}))")
        + "}",
        "closures": "show s { let f0 = fn() { 0 }\n"
        + lines(lambda n: f"let f{n + 1} = fn() {{ let (a, _) = (f{n}(), 1); a + 1 }}")
        + f'fire "e" on f{count}() at 0s }}',
        "twin-types": "show s { let (a0, b0) = (1, 2)\n"
        + lines(lambda n: f"let a{n + 1} = (a{n}, [a{n}]); let b{n + 1} = (b{n}, [b{n}]); let _ = [a{n}, b{n}]")
        + "}",
        "wide-tuples": "show s { let t = (" + "1, " * 800 + ")\n"
        + lines(lambda n: "let (" * (n % 80 == 0) + "".join(f"x{n}_{i}, " for i in range(10)) + ") = t" * (n % 80 == 79))
        + "}",
        "late-types": "show s { let f = fn(a) {"
        + "fn(b) {" * 330
        + lines(lambda n: "let _ = (a + a, fn(c) { -c })")
        + "}(1)" * 330
        + '; fire a on 1 at 0s }; f("e") }',
        "nested-lambdas": "show s {"
        + "".join(f"let a{n} = [];\n" for n in range(count // 2))
        + "fn() {" * 330
        + "".join(f"let _ = [1, ..a{n}]\n" for n in range(count // 2))
        + "}()" * 330
        + "}",
    }


def long_programs_compile_within_a_second():
    for name, text in long_programs(LINES).items():
        run(1, "check", saved(name, text))
        run(5, "explain", name)
        run(5, "rehearse", name)


def longer_programs_compile_at_the_same_rate():
    """Work that grows with the square of the length shows here, well before it breaks the rule."""
    for name, text in long_programs(8 * LINES).items():
        run(8, "check", saved(name, text))


def a_million_cues_run_in_seconds():
    times = sorted((n * 7919 % 1_000_000, n % 500) for n in range(1_000_000))
    expected = [
        f"{t // 60000:3}:{t // 1000 % 60:02}.{t % 1000:03}  {channel:7}  silver willow"
        for t, channel in times
    ]

    for show in ["streamed", "planned", "sorted"]:
        printed = run(10, "rehearse", SHOWS / "million.fuse", "--show", show).stdout.split("\n")
        assert printed[3:1_000_004] == expected + [""], show

    run(10, "rehearse", SHOWS / "million.fuse", "--show", "streamed", "--summary", "--memory", "200")


def a_million_cues_get_their_script_in_seconds():
    rig = saved("million.rig", 'preroll 3s\nchannel 0..500 pins 2000 gap 500ms\neffect "silver willow" lift 1s')
    times = sorted((n * 7919 % 1_000_000, n % 500) for n in range(1_000_000))
    expected = [f'{t + 2000},{channel},{t // 500 + 1},"silver willow",{t}' for t, channel in times]
    arguments = ["script", SHOWS / "million.fuse", "--show", "streamed", "--rig", rig]
    assert run(10, *arguments).stdout.split("\n")[1:] == expected + [""]
    assert run(10, *arguments, "--pull").stdout == 'effect,used,left\n"silver willow",1000000,\n'


def a_rig_can_declare_a_million_channels():
    show = saved("spread", 'show s { for n in 0..1000000 { fire "e" on n * 4294967296 at n * 7919 % 1000 * 1s } }')
    channels = "".join(f"channel {n * 7919 % 1_000_000 << 32} pins 1\n" for n in range(1_000_000))
    assert run(15, "script", show, "--rig", saved("wide.rig", channels + 'effect "e"')).stdout.count("\n") == 1_000_001
    done = run(15, "script", show, "--rig", saved("wide.rig", channels + "channel 1..9000000000 pins 1"), exit_code=1)
    assert done.stderr.startswith("wide.rig:1000001:9: channel 4294967296 is already declared")


def a_million_problems_are_told_in_seconds():
    """Each points far into a long file, and into a long line."""
    padding = "# é\n" * 200_000 + "show s {" + " " * 1_000_000
    show = saved("astray", padding + 'for n in 0..1000000 { fire "e" on n at 0s } }')
    done = run(15, "script", show, "--rig", saved("bare.rig", 'effect "e"'), exit_code=1)
    assert done.stdout == "" and done.stderr.count("astray:200001:1000031: ") == 1_000_000


def cues_on_one_line_run_in_seconds():
    cues = "".join(f'fire "e" on {n} at 0s;' for n in range(250_000))
    assert "fires 250,000 cues" in run(10, "rehearse", saved("one-line", f"show s {{ {cues} }}")).stdout


def layout_does_not_slow_any_command():
    """This has each kind of place that's printed: a region, a callee's region and a lambda."""
    parts = [f'fire "é" on {n} at 0s; fire cue(); fn() {{ fire cue() }}();' for n in range(40_000)]
    for gap in ["\n", "\r\n", " "]:
        saved("layout", gap.join(['fn cue() -> Cue { "花火" on 1 at 0s }', "show s {", *parts, "}"]))
        for command in ["check", "explain", "rehearse"]:
            run(8, command, "layout")


def each_kind_of_nesting_runs_or_gets_a_message():
    """The checker's limit is all that keeps the later passes inside the stack."""
    for opener, inmost, closer in [
        ("{", "1", "}"),
        ("(1, ", "1", ")"),
        ("[1, ..", "[]", "]"),
        ("same(", "1", ")"),
        ("not ", "true", ""),
        ("", "true", " and true"),
        ("", '"a"', ' + "a"'),
        ("match 1 { _ => ", "1", " }"),
        ("if ", "true", " { true } else { false }"),
    ]:
        for depth, exit_code in [(995, 0), (1005, 1)]:
            nested(opener * depth + inmost + closer * depth, exit_code)

    # Each of these is two levels, with its block.
    for opener in ["if true { ", "for _ in 0..1 { ", "for _ in [1] { ", "fn() { "]:
        for depth, exit_code in [(495, 0), (505, 1)]:
            nested(opener * depth + "}" * depth, exit_code)


def nested(value, exit_code):
    text = f"fn same(x: a) -> a {{ x }} show s {{\n let x = {value}\n let y = 1 }}"
    done = run(5, "rehearse", saved("nested", text), exit_code=exit_code)
    assert ("nested too deeply" in done.stderr) == (exit_code == 1), value[:40]
    assert exit_code == 0 or done.stderr.startswith("nested:2:"), (value[:40], done.stderr[:80])


def extremes_get_a_message():
    chain = saved("chain", "show s { let x = 1" + " + 1" * 1_000_000 + " }")
    assert "nested too deeply" in run(10, "check", chain, exit_code=1).stderr
    deep = saved("deep", "show s { let x = " + "[" * 990 + "1" + "]" * 990 + " }")
    run(5, "rehearse", deep)
    endless = saved("endless", "fn f() -> Int { 1 + f() } show s { let x = f() }")
    assert "doesn't fit" in run(10, "rehearse", endless, "--memory", "256M", exit_code=3).stderr
    firing = saved("firing", 'fn go() { fire "e" on 1 at 0s; go() } show s { go() }')
    assert "firing:1:11: this fires more than 50,000,000" in run(30, "rehearse", firing, exit_code=1).stderr


def lost_output_is_never_a_success():
    script = ["script", "--rig", SHOWS / "lake.rig"]
    for command in [["rehearse"], ["explain"], script, [*script, "--pull"]]:
        with open("/dev/full", "w") as full:
            arguments = [os.environ["PROGRAM"], *command, SHOWS / "opener.fuse"]
            done = subprocess.run(arguments, stdout=full, stderr=subprocess.PIPE, text=True)
        assert done.returncode == 4 and "output was lost" in done.stderr, done

    arguments = [os.environ["PROGRAM"], "rehearse", SHOWS / "million.fuse", "--show", "streamed"]
    with subprocess.Popen(arguments, stdout=subprocess.PIPE) as child:
        child.stdout.read(1000)
        child.stdout.close()
    assert child.returncode == -signal.SIGPIPE, child.returncode  # A shell reports this as 141.


long_programs_compile_within_a_second()
longer_programs_compile_at_the_same_rate()
a_million_cues_run_in_seconds()
a_million_cues_get_their_script_in_seconds()
a_rig_can_declare_a_million_channels()
a_million_problems_are_told_in_seconds()
layout_does_not_slow_any_command()
cues_on_one_line_run_in_seconds()
each_kind_of_nesting_runs_or_gets_a_message()
extremes_get_a_message()
lost_output_is_never_a_success()
