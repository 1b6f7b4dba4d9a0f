# Notes

## Open questions about the spec
None.

## Rules that must always hold
1. All logs follow one order: by Lamport stamp, with ties broken by device name. A log may lag, but it
   never skips, reorders, drops or repeats a report, even after a restart.
2. A report is released only after every other device has acknowledged it with a higher stamp. If a
   device goes silent, the log waits for it, however long that takes.
3. A log holds only reports that an official filed, exactly as they were filed. A correction comes
   after the report that it corrects, and leaves that report unchanged.
4. Once every device is running and messages get through, every correction, and every report that
   wasn't ignored, is released everywhere.
5. When a log is waiting, the run says who is holding it up. An unfinished run would finish if every
   device in `Held up by` were on and connected, messages got through, and nothing else failed.
6. A script that is accepted runs with exactly the devices that it names: at most 100, and none
   whose name begins with `#`.
7. The record has each original that every device has released exactly once, unless every device has
   released its withdrawal. It shows each with the latest-made of its amendments that every device has
   released, and has nothing else.
8. A report is only ever ignored as a double tap of one that its own official made, and that one
   isn't ignored. A correction never changes whether a report that it doesn't name is ignored.

## Other rules that a user would notice
- An author acknowledges its own report by a later message, such as the one that carries it.
- What a device acknowledged before it went silent may be released, once nothing earlier can be on its
  way. Everything else waits.
- Names compare byte by byte, so `Zoe` comes before `ann`, and `ar10` before `ar2`.
- `restart` on a running device crashes it first. `crash` on one that's down keeps it down until the
  script restarts it, even if it was about to come back from a random crash.
- A random crash strikes after a message is saved and before it's answered.
- Script lines may be in any order of time. Those with the same time happen in the order written.
- A tab counts as a space. Any other control character is refused anywhere in a line, even at either end,
  in a comment or with nothing else. So is a carriage return that isn't directly before a line feed.
  An opening byte-order mark is accepted.
- A `devices` line with several problems is refused for the first of these: a control character, no
  `devices` or no names, a name that begins with `#`, more than 100 names, a repeated name.
- A wait is announced once the same report has waited for four resends, which is about 2 seconds,
  even if the cause keeps changing. It's announced again when that has been out of date for as long.
- Simulated time stops after about 36,000 years, which cuts short any overtime beyond that.
- If a peer can't acknowledge a report because its silent author never delivered it, the author is
  blamed. A device that's on and connected isn't blamed for keeping a correction, but whoever holds up
  the original is.
- For 2 seconds after a restart, a device is "recovering from a crash". It works as usual, but it's
  blamed for a missing answer that nothing silent explains, even one that it's waiting for itself.
- The summary's `lost` includes what a disconnected device sent, but not what a silent one missed.
  Its crashes include the script's.
- The counts after `holds`, in `--show messages`, are for each device in order of name.
- A correction's line is checked from left to right, so a bad name is reported before a bad time, and
  that before missing or extra text. Of several corrections that match no single earlier report, the
  one nearest the top of the script is refused, whenever it would play.
- `not filed` rows go by device name, and then in the order made.
- The record's counts and the count of double taps have commas, as in `1,500 standing`.
- A kept correction gets one line in the timeline, when it's made, even if its device was down then
  and restarts without the original.
- Spaces at either end of a text don't count towards a double tap. Case, and the number of spaces
  between words, do.
