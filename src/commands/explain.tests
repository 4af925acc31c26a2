// What `explain` prints.
import server/scenarios { CommandResult, run_command }
import ../main { with_files }

test "explain shows each function's regions, and where arenas are pushed and popped"
    with scenarios {
  text = `
    fn later(delay: Time) -> fn(Cue) -> Cue {
      fn(cue) { cue.effect on 1 at cue.time + delay }
    }
    show s { for cue in [] { fire later(1s)(cue) } }
    `
  expected = `
    fn later<p1, p4>(Time) -> (fn(Cue@p3) -e2-> Cue@p4)@p1 touches {p1, e2, p3, p4}, e2 has {p3, p4}
      frame of 48 bytes
         0  x5 = store the fn at 2:3 with (x2, x4) in x3
         1  return x5

    show s
      frame of 72 bytes
         8  x2 = 0
         9  x3 = x2
        10  go to 21
        11  x4 = x3[0]
        12  x3 = x3[1]
        13  x5 = 1000
        14  x6 = push r1: cues from later, in s at 4:31
        15  x7 = push r2: closures from later, in s at 4:31
        16  x8 = later(x5, x7, x6)
        17  x5 = x8(x4)
        18  pop
        19  fire x5
        20  pop
        21  go to 11 if x3 != 0
        22  return x3

    the fn at 2:3, in later
      frame of 72 bytes
         2  x5 = x2[0]
         3  x6 = 1
         4  x7 = x2[2]
         5  x8 = x7 + x3
         6  x7 = store (x5, x6, x8) in x4
         7  return x7
    `
  with_files(text, () => {
    expect run_command("explain show.fuse") == CommandResult { stdout: "{expected}\n" }
  })
}

test "in a file that joins nothing, a text has no region" with scenarios {
  show = `
    fn renamed(cue: Cue, name: Text) -> Cue { name on cue.channel at cue.time }
    fn repeat(n: Int, cue: Cue) { for _ in 0..n { fire cue } }
    `
  expected = `
    fn renamed<p2>(Cue@p1, Text) -> Cue@p2 touches {p1, p2}
      frame of 64 bytes
         0  x5 = x2[1]
         1  x6 = x2[2]
         2  x7 = store (x3, x5, x6) in x4
         3  return x7

    fn repeat(Int, Cue@p1) -> () touches {p1}
      frame of 64 bytes
         4  x4 = 0
         5  x6 = x4, or stop if x2 < x4
         6  go to 9
         7  fire x3
         8  x6 += 1
         9  go to 7 if x6 < x2
        10  return x5
    `
  with_files(show, () => {
    expect run_command("explain show.fuse") == CommandResult { stdout: "{expected}\n" }
  })
}

test "in a file that joins texts, every text and every cue's name has a region" with scenarios {
  show = `
    fn renamed(cue: Cue, name: Text) -> Cue { name on cue.channel at cue.time }
    fn tailed(cue: Cue) -> Cue { renamed(cue, cue.effect + " with tail") }
    `
  expected = `
    fn renamed<p4>(Cue(Text@p2)@p1, Text@p3) -> Cue(Text@p3)@p4 touches {p1, p4}
      frame of 64 bytes
         0  x5 = x2[1]
         1  x6 = x2[2]
         2  x7 = store (x3, x5, x6) in x4
         3  return x7

    fn tailed<p3, p4>(Cue(Text@p2)@p1) -> Cue(Text@p4)@p3 touches {p1, p2, p3, p4}
      frame of 64 bytes
         4  x5 = x2[0]
         5  x6 = 0
         6  x7 = store x5 joined to x6 in x4
         7  return renamed(x2, x7, x3)
    `
  with_files(show, () => {
    expect run_command("explain show.fuse") == CommandResult { stdout: "{expected}\n" }
  })
}
