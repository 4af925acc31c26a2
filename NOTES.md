# Notes

## Open questions
- **Does the schedule count against the box's memory?** The spec doesn't say. We take it that `fire`
  hands a cue to the firing circuit, so a cue counts until its arena is popped, and the finished
  schedule doesn't count. If a real box has to queue its cues in the same memory, the peak is too low.
- **Is 50 million cues enough for one show?** The spec speaks of a million, and gives no limit. But
  the schedule isn't in the box, so a loop that fired forever used up the computer's memory. We stop a
  show, as a mistake, when it fires more than 50 million. A show at that limit takes about 2.3 GB of
  the computer's memory.
- **Should a rehearsal give up on a loop that never ends?** One that neither fires nor keeps anything,
  such as a countdown that steps past 0, runs until it's interrupted, with no message, and the shows
  after it aren't rehearsed. A limit on steps would point at it, but would also refuse a long, correct
  show. The spec gives no limit, so we have none.
- **Do the compiled code and its texts take the box's memory?** We take it that they're stored apart,
  so they don't count toward the peak. If a real box loads them into the same memory, the peak is too
  low, and most of all for a long show that's written out cue by cue.
- **May a closure keep all that it has returned?** A million cues from a named function peak at a few
  hundred bytes, but from one closure at 24 MB. The spec lets inference keep values longer, so we do.
  Giving closures region parameters would end that, and is a large change.
- **Does the one-second rule cover any few thousand lines?** A recursion is inferred again whenever
  more is learned about one of its parameters. So 4,000 functions that pass ten closures or twenty cues
  around one ring, in over a megabyte of source, can take a second or more. We've left that.
- **Does "every value" include numbers?** We give a region to every list, tuple, cue and closure. A
  number, a time, a Bool or a text is one word, and lives in the value or the call frame that holds
  it. Frames are pushed and popped too, and count toward the peak.

## Rules that must always hold
1. No value is read after its arena has gone.
2. My show fires the same cues, at the same times and in the same order, as it would under a plain
   interpreter that never frees anything.
3. The peak that I'm told is exactly the most that the run held, and the regions listed under it are
   what it held at that moment.
4. If I'm told that a show fits in a box, it never held more than the box has.
5. Memory comes back only when the newest arena or frame is popped, and a pop harms nothing else.
6. A mistake in my show gets a message that points at it, and never a crash or a wrong schedule.
7. A few thousand lines compile within a second, and a million cues run in seconds.

## Other rules
- The box has 1 GiB unless `--memory` says otherwise, so that an endless recursion gets a message. The
  most is 4 GiB, which is what an address has room for. K, M and G are powers of 1,024, and so are
  KB, MB and GB.
- Each show is rehearsed on an empty box, in the file's order. One that goes wrong prints no schedule,
  and doesn't stop the others. If one has a mistake and another doesn't fit, the exit code is 1.
- Output that can't be written exits with 4, or with 141 if a pipe closes during a schedule.
- Cues with the same time are listed in the order that they were fired. A channel can be fired more
  than once, even at the same time.
- These stop a show when it reaches them: a number that doesn't fit in 64 bits, division by zero, a
  value that no pattern matches, firing a cue whose time or channel is below 0, and firing more than
  50 million cues. `check` doesn't find them.
- Compiling stops at the first mistake.
- Everything is worked out from left to right. `and` and `or` skip what they don't need.
- Division rounds toward zero, and times are whole milliseconds. A time divided by a time is an Int.
- `==` and `!=` work on Int, Time, Bool and Text, and `<` on Int and Time.
- A local closure has just one type. If nothing has yet given a type to a parameter that's used with
  an operator, it's an Int, unless it's added to or compared with something else.
- Lines end with LF or CR LF. Any other line break, such as a lone CR, is a mistake, even in a comment.
- A line that starts with `(` or `-` begins a new statement. Any other operator continues the last.
- A text has no escapes, and can't hold a quote, a line break or a control character.
- Expressions can nest 1,000 deep, where a block is a level and so is each operator in a chain. Blocks,
  lists, matches and chains of `else if` can be any length.
