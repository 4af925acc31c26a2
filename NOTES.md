# Notes

## Rules that must always hold
1. No value is read after its arena has gone.
2. My show fires the same cues, at the same times and in the same order, as it would under a plain
   interpreter that never frees anything. They're the same whether it joins its effects' names or
   writes them out in full.
3. The peak that I'm told is exactly the most that the run held, and the regions listed under it are
   what it held at that moment.
4. If I'm told that a show fits in a box, it never held more than the box has.
5. Memory comes back only when the newest arena or frame is popped, and a pop harms nothing else.
6. A mistake in my show gets a message that points at it, and never a crash or a wrong schedule.
7. A show gets a message, and never a schedule or a script, if:
   - an arm's pattern has a name that already has a value, other than just after `..`. The name of a
     function or a show doesn't count.
   - an arm before the last has only names, `_` and tuples.
   - it reaches a range whose end is below its start.
8. A script has every cue of the schedule exactly once, and no other, and each is seen at its
   scheduled time.
9. A script never uses a pin twice, breaks a gap, or needs more pins, stock or memory than there is.
10. A few thousand lines compile within a second. A million cues run in seconds, and get their script
    or their refusal in seconds. There are three exceptions:
    - A ring of thousands of functions that pass many values around, such as 4,000 that pass ten
      closures or twenty cues, may take over a second to compile. In a file that joins texts, a text
      that's passed around costs about as much as a cue, and each cue about half as much again.
    - Very wide tuples and parameter lists may take over a second too, such as 4,000 calls that each
      return 100 joined cues, or 2,000 uses of a function with 2,000 parameters.
    - A million cues that each try thousands of arms in turn, such as list patterns or conditions
      like `n < 5`, can take tens of seconds.

## Other rules

### Writing a show
- Lines end with LF or CR LF. Any other line break, such as a lone CR, is a mistake, even in a comment.
- A line that starts with `(` or `-` begins a new statement. Any other operator continues the last.
- A text has no escapes, and can't hold a quote, a line break or a control character. Nothing is
  normalized, so an `e` joined to an accent isn't `é`.
- Expressions can nest 1,000 deep, where a block is a level and so is each operator in a chain. Blocks,
  lists, matches and chains of `else if` can be any length.
- `==` and `!=` work on Int, Time, Bool and Text, and `<` on Int and Time.
- A local closure has just one type, and a later call can't change an operand that was taken for an Int.
  An operand that shares its type with an outer closure's parameter, or a part of one, has until the end
  of that closure to get a type.
- Compiling stops at the first mistake. An arm that breaks rule 7 in both ways is told about its name.

### Running a show
- Everything is worked out from left to right. `and` and `or` skip what they don't need.
- Division rounds toward zero, and times are whole milliseconds. A time divided by a time is an Int.
- Every `+` on texts makes a new text as the show runs, even if both sides are written out or one is
  empty. So a show that joins its names may not fit in a box where it would with them written out.
  Joining, comparing and firing such a text take time in proportion to its length.
- Cues with the same time are listed in the order that they were fired. A channel can be fired more
  than once, even at the same time.
- These mistakes stop a show when it reaches them: a number that doesn't fit in 64 bits, division by
  zero, a value that no pattern matches, firing a cue whose time or channel is below 0, and passing
  README.md's limit on cues or on joined names. A name counts once, however often it's fired.
- `check` finds no mistake that a show has to run to reach.
- There's no limit on steps. A loop that never ends, and neither fires nor keeps anything, runs until
  it's interrupted, with no message, and the shows after it aren't rehearsed.
- The box has 1 GiB unless it's given a size, so that an endless recursion gets a message. The most is
  4 GiB, which is what an address has room for. K, M and G are powers of 1,024, and so are KB, MB and GB.
- Each show is rehearsed on an empty box, in the file's order. One that goes wrong prints no schedule,
  and doesn't stop the others. If one has a mistake and another doesn't fit, the exit code is 1.
- Output that can't be written exits with 4, or with 141 if a pipe closes during a schedule.

### Rigs and scripts
- `script` stops at the first of these that goes wrong: reading and compiling the show's file, choosing
  the show, reading the rig, and the rehearsal. Only then is the schedule held against the rig.
- Reading a rig stops at its first mistake. Of two declarations that clash, the later is the mistake.
  A bad `memory` line is one even if `--memory` overrides it. A rig that isn't UTF-8 is unreadable.
- A time in a rig needs its unit, even `0s`. Pins and stock can be 0.
- A cue can ignite as late as 2^63 − 1 ms, the most that a show's own numbers can hold. Only the result
  of preroll + time − lift has to fit.
- Cues that ignite together keep the schedule's order. Two ignitions that are exactly a gap apart are
  allowed, and of two that are closer, the later one breaks the gap.
- A refusal's problems are in the order that their cues ignite. A cue that breaks one rule still counts
  toward the others. An undeclared channel has no pins or gap to break, and an undeclared effect has no
  stock and no lift.
- A problem's message gives the time that its cue is seen, as the schedule prints it, and quotes only the
  part of a long line that's near the `fire`.
