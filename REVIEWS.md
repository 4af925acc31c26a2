# Reviews

## 2027-01-06, at 533a77e
No bug found.

### What was tried
- 124,000 random programs from a new generator, held against an interpreter that shares no code with
  this one. They mix joins, text patterns, returned closures, type variables and mutual recursion. Every
  schedule matched. 8,000 of them were also run in a box of exactly their peak and of a byte less, and
  were scripted on random rigs, against a separate model.
- Odd texts (empty, `#`, commas, invisible characters, an 8 MB name in a refusal), odd memory sizes, a
  show and a rig cut short at every byte, 10,000 with typos, links, pipes and lost output. None panicked.
- Both sides of the limits on cues and on joined names, 140 GB through one arena's slot, the deepest
  nesting, and chains of two million calls or fields.
- Programs of 4,000 lines in about twenty shapes. All compiled within a second, but for the ring below.
- A show with no join, in a file that has one elsewhere. Its schedule and its bytes never changed. In 2
  of 41,000 programs, two regions swapped their numbers, such as r2 and r3, which does no harm.

### For the owner to decide
The spec or the notes allow each of these, but each could hurt a user. Worst first:

1. **One join can make a loop's memory grow with every cue.** Each of these peaks at 200 bytes or less
   with its names written out. The peak is told correctly, but a small box then refuses the show.
   - This peaks at 96 MB, and with just 1,000 cues it doesn't fit in 64K. It joins only once, and its
     last call is passed a text that's written out. README.md's list of such cases doesn't have it.

         fn go(n: Int, name: Text) {
           if n > 0 {
             fire (if n == 1 { "big " + name } else { name }) on 1 at 0s
             go(n - 1, "peony")
           }
         }
         show s { go(1000000, "peony") }

   - This peaks at 24 MB. README.md and NOTES.md warn that a closure keeps what it returns (also 24 MB
     for a million cues), but not that it keeps what it's passed.

         show s {
           let shoot = fn(name) { fire name on 1 at 0s }
           for i in 0..1000000 { shoot("red " + "peony") }
         }

   - A million last calls such as `go(n - 1, "red " + "peony")` peak at 112 MB, as README.md warns.
2. **A rig that's cut short can still be accepted.** If its last line stops after `effect "red peony"`,
   that effect has no lift and unlimited stock. The script is printed with no warning, and a shell whose
   lift is really 2.2s would be seen that much late.
3. **An endless loop gets no message** if it neither fires nor keeps anything.
   `fn f() { f() } show a { f() } show b {}` runs until it's interrupted, and `b` is never rehearsed.
4. **The computer can need much more memory than the box.** The endless recursion
   `fn f(t: Text) -> Text { f(t) + "x" }` takes 1.8 GB before it's said not to fit, or 7 GB with
   `--memory 4G`. A pull list for 50 million cues takes 4.6 GB. A small laptop could run out first.
5. **Names that look the same can differ.** If a show spells "rosé" with a separate accent and its rig
   doesn't, the show is refused because "rosé" isn't declared, with no hint of the difference.
6. **`fn(a, b) { a + b + " " }` is refused,** with "`+` doesn't work on Int and Text", though it has no Int.
7. **A ring of 4,000 functions that pass 30 texts** compiles in 2 s, in a file that joins texts.
