# Reviews

## 2027-01-06, at 533a77e
No bug found.

### What was tried
- 124,000 random programs from a new generator, held against an interpreter that shares no code with
  this one. They mix joins, text patterns, returned closures, type variables and mutual recursion. Every
  schedule matched. 8,000 of them were also run in a box of exactly their peak and of a byte less, and
  were scripted on random rigs, against a separate model.
- Odd texts (empty, `#`, commas, invisible characters, an 8 MB name in a refusal), odd memory sizes, a
  show and a rig cut short at every byte, 10,000 with typos, links, pipes and lost output. None panicked.
- Both sides of the limits on cues and on joined names, 140 GB through one arena's slot, the deepest
  nesting, and chains of two million calls or fields.
- Programs of 4,000 lines in about twenty shapes. All compiled within a second, but for the ring below.
- A show with no join, in a file that has one elsewhere. Its schedule and its bytes never changed. In 2
  of 41,000 programs, two regions swapped their numbers, such as r2 and r3, which does no harm.

### For the owner to decide
The spec or the notes allow each of these, but each could hurt a user. Worst first:

1. **One join can make a loop's memory grow with every cue.** Each of these peaks at 200 bytes or less
   with its names written out. The peak is told correctly, but a small box then refuses the show.
   - This peaks at 96 MB, and with just 1,000 cues it doesn't fit in 64K. It joins only once, and its
     last call is passed a text that's written out. README.md's list of such cases doesn't have it.

         fn go(n: Int, name: Text) {
           if n > 0 {
             fire (if n == 1 { "big " + name } else { name }) on 1 at 0s
             go(n - 1, "peony")
           }
         }
         show s { go(1000000, "peony") }

   - This peaks at 24 MB. README.md and NOTES.md warn that a closure keeps what it returns (also 24 MB
     for a million cues), but not that it keeps what it's passed.

         show s {
           let shoot = fn(name) { fire name on 1 at 0s }
           for i in 0..1000000 { shoot("red " + "peony") }
         }

   - A million last calls such as `go(n - 1, "red " + "peony")` peak at 112 MB, as README.md warns.
2. **A rig that's cut short can still be accepted.** If its last line stops after `effect "red peony"`,
   that effect has no lift and unlimited stock. The script is printed with no warning, and a shell whose
   lift is really 2.2s would be seen that much late.
3. **An endless loop gets no message** if it neither fires nor keeps anything.
   `fn f() { f() } show a { f() } show b {}` runs until it's interrupted, and `b` is never rehearsed.
4. **The computer can need much more memory than the box.** The endless recursion
   `fn f(t: Text) -> Text { f(t) + "x" }` takes 1.8 GB before it's said not to fit, or 7 GB with
   `--memory 4G`. A pull list for 50 million cues takes 4.6 GB. A small laptop could run out first.
5. **Names that look the same can differ.** If a show spells "rosé" with a separate accent and its rig
   doesn't, the show is refused because "rosé" isn't declared, with no hint of the difference.
6. **`fn(a, b) { a + b + " " }` is refused,** with "`+` doesn't work on Int and Text", though it has no Int.
7. **A ring of 4,000 functions that pass 30 texts** compiles in 2 s, in a file that joins texts.

## 2027-01-06, second review, at 76be5de
No bug found.

### What was tried
- 60,000 random programs that are mostly callbacks: closures that take and return closures, in lists and
  tuples and through generic, recursive functions, with their results fired afterwards. Each fired the
  same cues, in the same order, as a separate model, and none read a value that had gone.
- 20,000 of those have no join, and were also run on a build from before joining (e080172). `rehearse`
  and `explain` printed the same bytes.
- The order of ties in schedules and scripts of a million cues, with four spreads of times up to 9e18 ms.
- Joined names of 2 and 2.5 GiB, a join that passes 4 GiB, a show of a million lines (9 s), and 24 more
  shapes of 4,000-line program. Those shapes compiled in 0.4 s or less, but for two (see 4 below).
- Slips that a designer might make, text that's pasted or in another encoding, 23 forms of a rig's
  `memory` line, repeated options, swapped files, and a closed output. None panicked.

### For the owner to decide
These are in addition to the list above. Worst first:

1. **A name in a pattern matches anything, with no warning,** even if that name already has a value.
   This passes `check`, and fires the red peony. Likewise an arm `True =>` is taken for `false`.

       show s {
         let red = "red"
         match "blue" { red => fire "red peony" on 1 at 0s, _ => {} }
       }

2. **Ordinary loops with no join can grow with every cue.** The spec allows it, and the peak is told,
   but a small box then refuses the show.
   - README.md's advice is to "call a named function in a long loop", but that doesn't help if the
     function is passed in. This peaks at 24 MB, and with 3,000 cues it doesn't fit in 64K. A loop that
     calls `shell` directly peaks at 176 bytes.

         fn shell(n: Int) -> Cue { "a" on 1 at 0s }
         fn repeat(n: Int, f: fn(Int) -> Cue) { for i in 0..n { fire f(i) } }
         show s { repeat(1000000, shell) }

   - One cue from outside a loop keeps all those that share a list or an `if` with it. This peaks at
     12 MB, or at 208 bytes with `base` written out in the list.

         show s {
           let base = "a" on 1 at 0s
           for i in 0..500000 { for c in ["b" on 1 at 0s, base] { fire c } }
         }

   - A million last calls such as `go(n - 1, shoot)`, where `shoot` is a named function, peak at 88 MB.
     Passing on the parameter that holds it peaks at 224 bytes.
3. **A show can lose cues with no warning.** `for c in 5..1 { … }` fires nothing, though in a rig an
   empty range is a mistake.
4. **A few unlikely shapes miss rule 7 in NOTES.md,** whose one exception is the ring. They're not counted
   as bugs, since no real show is likely to have them.
   - 4,000 calls of a function that returns a tuple of 100 joined cues compile in 1.1 s, or with 300
     cues in 3.8 s. 2,000 uses of a function with 2,000 parameters take 2 s.
   - A million cues that are each looked up in a `match` of 4,000 arms run in 17 s, or 1.4 s with 300.
