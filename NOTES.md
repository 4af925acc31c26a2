# Notes

## Open questions
None.

## Rules that must always hold
1. No value is read after its arena has gone.
2. My show fires the same cues, at the same times and in the same order, as it would under a plain
   interpreter that never frees anything.
3. The peak that I'm told is exactly the most that the run held, and the regions listed under it are
   what it held at that moment.
4. If I'm told that a show fits in a box, it never held more than the box has.
5. Memory comes back only when the newest arena or frame is popped, and a pop harms nothing else.
6. A mistake in my show gets a message that points at it, and never a crash or a wrong schedule.
7. A few thousand lines compile within a second, and a million cues run in seconds. The exceptions
   are below.
8. A script has every cue of the schedule exactly once, and no other, and each is seen at its
   scheduled time.
9. A script never uses a pin twice, breaks a gap, or needs more pins, stock or memory than there is.
10. A million cues get their script, or their refusal, in seconds.
11. A show that joins its effects' names fires the same cues, in the same order, as one that writes
    those names out in full.
12. A show gets a message, and never a schedule or a script, if an arm's pattern has a name that already
    has a value, other than just after `..`, or an arm before the last has only names, `_` and tuples.
13. A show that reaches a range whose end is below its start gets a message, and never a schedule or a
    script.

## Other rules
- A joined text takes the box's memory. So a show that joins its names has a higher peak than one that
  writes them out, and may not fit in a box where that one does.
- The schedule takes none of the box's memory. `fire` hands a cue to the firing circuit, so a cue
  and its name count only until their arenas are popped. The compiled code, the texts that are written
  out in it and the rig take none either.
- A show is stopped, as a mistake, when it fires more than 50 million cues, or when the different
  joined names that it fires come to more than 1 GiB. A name counts once, however often it's fired.
- There's no limit on steps. A loop that never ends, and neither fires nor keeps anything, runs until
  it's interrupted, with no message, and the shows after it aren't rehearsed.
- A ring of thousands of functions that pass many closures or cues around, such as 4,000 that pass ten
  closures or twenty cues, may take over a second to compile. In a file that joins texts, a text that's
  passed around costs about as much as a cue, and each cue about half as much again.
- Very wide tuples and parameter lists may take over a second to compile too, such as 4,000 calls that
  each return 100 joined cues, or 2,000 uses of a function with 2,000 parameters.
- Arms that aren't a long table, as README.md describes one, are tried in turn. So a million cues that
  each try thousands of list patterns, or of conditions such as `n < 5`, can take tens of seconds.
- Every list, tuple, cue, closure and joined text has a region. A number, a time, a Bool or a text
  that's written out has none: it's one word of the value or the frame that holds it. Frames count
  toward the peak.
- Every `+` on texts makes a new text as the show runs, even if both sides are written out or one is
  empty. Joining, comparing and firing such a text take time in proportion to its length.
- Texts are equal if they have the same characters, however they were made, and a rig counts them as
  one effect. Nothing is normalized, so an `e` joined to an accent isn't `é`.
- The box has 1 GiB unless `--memory` says otherwise, so that an endless recursion gets a message. The
  most is 4 GiB, which is what an address has room for. K, M and G are powers of 1,024, and so are
  KB, MB and GB.
- Each show is rehearsed on an empty box, in the file's order. One that goes wrong prints no schedule,
  and doesn't stop the others. If one has a mistake and another doesn't fit, the exit code is 1.
- Output that can't be written exits with 4, or with 141 if a pipe closes during a schedule.
- Cues with the same time are listed in the order that they were fired. A channel can be fired more
  than once, even at the same time.
- These stop a show when it reaches them: a number that doesn't fit in 64 bits, division by zero, a
  backward range, a value that no pattern matches, firing a cue whose time or channel is below 0, and
  firing more than 50 million cues or 1 GiB of joined names. `check` doesn't find them.
- Compiling stops at the first mistake.
- An arm that breaks both parts of rule 12 is told about its name. An arm can reuse the name of a function
  or a show. `[..rest]` can come before other arms, though it matches every list.
- Everything is worked out from left to right. `and` and `or` skip what they don't need.
- Division rounds toward zero, and times are whole milliseconds. A time divided by a time is an Int.
- `==` and `!=` work on Int, Time, Bool and Text, and `<` on Int and Time.
- A local closure has just one type. An operand that has no type by its closure's end is an Int, however
  the closure is called later. If it shares its type with an outer closure's parameter, or a part of one,
  it has until the end of that closure.
- Lines end with LF or CR LF. Any other line break, such as a lone CR, is a mistake, even in a comment.
- A line that starts with `(` or `-` begins a new statement. Any other operator continues the last.
- A text has no escapes, and can't hold a quote, a line break or a control character.
- Expressions can nest 1,000 deep, where a block is a level and so is each operator in a chain. Blocks,
  lists, matches and chains of `else if` can be any length.

### Rigs and scripts
- `script` stops at the first of these that goes wrong: reading and compiling the show's file, choosing
  the show, reading the rig, and the rehearsal. Only then is the schedule held against the rig.
- Reading a rig stops at its first mistake. Of two declarations that clash, the later is the mistake.
  A bad `memory` line is one even if `--memory` overrides it. A rig that isn't UTF-8 is unreadable.
- A time in a rig needs its unit, even `0s`. Pins and stock can be 0.
- A cue ignites at preroll + time − lift. That has to be from 0 to 2^63 − 1 ms, the most that a show's
  own numbers can hold. Only the result has to fit.
- Rows are in order of ignition, with ties in the schedule's order, and a channel's pins are taken in
  that order. Two ignitions that are exactly a gap apart are allowed.
- A refusal has every problem, once for each channel or effect, in the order that their cues ignite.
  A cue that breaks one rule still counts toward the others. An undeclared channel has no pins or gap
  to break, and an undeclared effect has no stock and no lift.
- Of two ignitions that are too close, the later one breaks the gap. A message gives the time that its
  cue is seen, as the schedule prints it, and quotes only the part of a long line that's near the `fire`.
