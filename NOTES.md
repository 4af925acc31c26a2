# Notes

## Open questions
- **Does the schedule count against the box's memory?** The spec doesn't say. We take it that `fire`
  hands a cue to the firing circuit, so a cue counts until its arena is popped, and the finished
  schedule doesn't count. If a real box has to queue its cues in the same memory, the peak is too low.
- **Does "every value" include numbers?** We give a region to every list, tuple, cue and closure. A
  number, a time, a Bool or a text is one word, and lives in the value or the call frame that holds
  it. Frames are pushed and popped too, and count toward the peak.

## Rules that must always hold
1. No value is read after its arena has gone.
2. My show fires the same cues, at the same times and in the same order, as it would under a plain
   interpreter that never frees anything.
3. The peak that I'm told is exactly the most that the run held, and the regions listed under it are
   what it held at that moment.
4. If I'm told that a show fits in a box, it never held more than the box has.
5. Memory comes back only when the newest arena or frame is popped, and a pop harms nothing else.
6. A mistake in my show gets a message that points at it, and never a crash or a wrong schedule.
7. A few thousand lines compile within a second, and a million cues run in seconds.
