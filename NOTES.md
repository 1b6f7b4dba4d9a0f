# Notes

## Open questions about the spec
- Does an author acknowledge its own report? The spec says "every other node", so yes. The message
  that carries a report is a later event than filing it, and counts as that acknowledgment.
- May a log move at all while a device is silent? We release what the device had acknowledged before
  it went silent, once nothing earlier can be on its way. Everything else waits.
- How do names compare? Byte by byte, so `Zoe` comes before `ann`, and `ar10` before `ar2`.

## Rules that must always hold
1. Every device releases the same reports in the same order. One log may lag, but never differs.
2. A log is in order of Lamport stamp, with ties broken by device name, and skips no report.
3. A released report is never reordered, dropped or repeated, even after a restart.
4. A report is released only after every other device has acknowledged it with a higher stamp. If a
   device goes silent, the log waits for it, however long that takes.
5. A log holds only reports that an official filed, exactly as they were filed.
6. Once every device is running and messages get through, every filed report is released everywhere.
7. When a log is waiting, the run says who is holding it up.
