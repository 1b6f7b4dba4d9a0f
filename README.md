# officials

This program simulates the devices that the officials at a sports match use to file incident reports.
Every device has to release those reports to its log in the same order, even if messages are lost and
devices crash. If a device goes silent, the logs wait for it, and the run says who they're waiting for.

The devices don't agree on that order by the time of day. Each has a counter, called a Lamport clock,
which goes up with everything that it files, sends or receives. A *stamp* is a reading of that counter.
Reports are released in order of stamp, and the author's name breaks a tie.

## A first run
A script says what happens in a match. In this one, matches/goal.txt, the referee reports a goal while
the video assistant is out of range.

    devices referee video
    10:00  video    disconnect
    10:01  referee  report  Goal, Rovers 9
    10:05  video    reconnect

Build the program, and play the script:

    stet build
    tmp/main matches/goal.txt --loss 0 --repeat 0 --crash 0 --delay 1ms

It prints a timeline, and then a summary:

    10:00.000  video    is disconnected
    10:01.000  referee  files 1/referee: Goal, Rovers 9
    10:03.000  referee  waits for video (disconnected): 1/referee isn't acknowledged by video
    10:05.000  video    is reconnected
    10:05.001  video    releases 1/referee as #1
    10:05.002  referee  releases 1/referee as #1

    The run ended at 10:05.500.
    Messages: 10 sent, 0 lost, 0 repeated. Crashes: 0.

    #  stamp  author   released by  report
    1      1  referee  2 of 2       Goal, Rovers 9

    Every device released the same 1 report.

`1/referee` is the report's stamp and author, and `#1` is its place in the log.

## Running a match
**A run has random faults unless you turn them off,** as `--loss 0 --repeat 0 --crash 0 --delay 1ms` did
above. Otherwise 10% of messages are lost, 5% of the rest arrive twice, each takes up to 200ms, and a
device has a 1% chance of crashing, for up to 5 seconds, whenever it takes one in. Time is simulated,
and the same script, options and `--seed` always give the same run. `--help` lists the options.

    tmp/main matches/derby.txt
    tmp/main matches/derby.txt --seed 7 --loss 60 --crash 10 --show summary
    tmp/main matches/derby.txt --show messages
    tmp/main matches/abandoned.txt

The last match never finishes, because a device doesn't come back. It ends like this:

    #  stamp  author     released by  report
    1      1  referee    3 of 3       Goal, Rovers 9
    -      7  assistant  nobody       Offside, United 11

    assistant  released 1  waits for video (down): 7/assistant isn't acknowledged by video
    referee    released 1  waits for video (down): 7/assistant isn't acknowledged by video
    video      released 1  is down

    Held up by video (down).

The run would finish if every device in `Held up by` were on and connected, messages got through, and
nothing else failed.

A run ends when nothing is left to do, or `--overtime` after the script's last event. It exits with 0
if every report was released everywhere, apart from any double taps that it ignored. It exits with 1 if
any is still waiting, and with 2 for a bad script or option. Finished or not, if any of its output can't
be written, it says so on standard error and exits with 101, though a broken pipe ends it quietly.

## Scripts
A script names the devices, and then says what happens to them. Pass `-` to read it from standard input.

    # Times are minutes and seconds, and may have milliseconds.
    devices referee assistant fourth
    03:10      referee    report Foul by Rovers 5
    24:00      fourth     crash
    31:00      fourth     restart
    67:00.250  assistant  disconnect
    68:00      assistant  reconnect

A device that has crashed is *down*. Its official *keeps* any report that they make meanwhile, and files
it when the device restarts. A disconnected device goes on running and filing, but what it sends is
lost, and what arrives is missed. A device is *silent* if it's down or disconnected.

A script may name from 1 to 100 devices, and one with more is refused. A name can't begin with `#`,
so a remark after the names is refused too: a comment needs a line of its own. A `#` later in a name,
as in `ar#2`, or anywhere in a report's text is an ordinary character.

## Corrections
Any official may amend or withdraw anyone's report, including their own:

    12:00  referee  report    Goal, Rovers 9
    13:10  video    amend     referee 12:00 Goal, Rovers 10
    55:00  referee  report    Penalty to United
    56:30  referee  withdraw  referee 55:00

The name and time after the verb must match exactly one `report` line in the whole script, which must
play before the correction. Times compare by value, so `0:01` is `00:01.000`. A correction can't itself
be corrected. The first line that breaks these rules is refused, unless the script has another bad line.

A correction is a new report, which is stamped, released and counted like any other, and the original
stays in the log. It's shown as `amends referee 12:00.000: Goal, Rovers 10` or
`withdraws referee 55:00.000`. An ordinary report with such words corrects nothing.

A device files a correction only when it's on and holds the original, released or not. Until then its
official keeps it, through any crash, and the timeline says so once. It's filed as soon as possible,
just after the device has released and sent what it would anyway. Kept reports and corrections are
filed in the order made, skipping those that must still wait, so a kept correction delays nothing else.
One that's never filed is listed as `not filed`, and counts for blame and the exit code.

## The record
`--record` prints the match record after the summary, with any `--show`.

    tmp/main matches/review.txt --record

That ends with:

    Final record: 3 standing, 1 withdrawn.
    time       author   amended by  report
    12:00.000  referee  video       Goal, Rovers 10
    70:00.000  fourth   -           Substitution, United 14 for 4
    72:00.000  referee  -           Yellow card, United 14

- It uses only what every device has released, and says `Provisional` if the run is unfinished.
- Each original that isn't withdrawn has a row. With no rows, there's no table.
- `time` is when the official made the original, even if it was filed later. Rows go by that time, and
  ties by their order in the log.
- The amendment that was made latest, by the script's times, gives the text and `amended by`, whenever
  it was filed. A tie goes to the one that's last in the log.
- A withdrawal is final. Later corrections are still released but change nothing, and the report counts
  as withdrawn once.

## Double taps
An official who presses the button twice files the same report twice. `--double-tap TIME` ignores the
second one. TIME is written like that of `--overtime`, as in `500ms` or `2s`, and is at least 1ms.

A `report` line is a double tap if the same official's last report that wasn't itself a double tap has
exactly the same text, and was made at most TIME earlier. That goes by the script's times, with ties in the
order written, whether or not the device is down or disconnected, and whatever other lines come in between.

A double tap isn't filed or kept, uses no stamp and sends nothing. It's in no log, table or record, and
counts for neither blame nor the exit code. It's still an event of the script, for when the run ends.
The timeline shows it like this:

    12:00.400  referee  ignores a double tap: Goal, Rovers 9

With the option, the summary has a line such as `Double taps ignored: 1.` below `Messages:`, even for 0.

- An `amend` or `withdraw` line is never a double tap, and the option changes no script's refusal.
- A report that any correction names is never ignored, since the correction has to follow it in the log.
  Such a double tap is filed as usual, isn't counted as ignored, and takes that correction alone. So
  withdrawing the second tap leaves the first one standing, and amending it leaves both in the record.
  It's still a double tap, so later reports aren't compared with it.
- **Withdrawing the first tap brings no ignored one back.** If a goal was tapped twice, that leaves no
  goal in the record, since a script can't say whether the tap or the goal was meant. To keep the goal,
  withdraw the second tap, or neither.

## Limits
- Just after a device reconnects, its peers may be blamed for its silence, as `messages late or lost`.
- `Held up by` doesn't tell a lasting crash from a brief random one. Both are shown as `down`.
- A large cluster is slow: 100 reports on 100 devices take millions of messages. Each message is another
  chance to crash, so at a high `--crash` it may release nothing before the run ends.
- Two reports by one official at the very same time can't be corrected, since a correction names its
  report by author and time. A script that tries is refused, even if one of them is a double tap.
- A direction mark, which is common in Hebrew or Arabic text, is refused as a control character.
- A no-break space is part of a word, and so is any other Unicode space. Two names with one between
  them are a single device.
- No spare can take over from a dead device, so the logs wait for it for good.
- A script can't cut a single link. `disconnect` cuts a device off from all the others.

## The rules that a device follows
These rules are in src/node.stet and src/journal.stet.

- **Stamps.** Filing, sending and receiving each advance the Lamport clock, and receiving pushes it
  past the message's stamp. The order is by stamp and not by the time of day, so a device that has
  been silent can file a report that goes ahead of those that were waiting for it.
- **Acknowledging.** Each author numbers its reports. Every message says how many reports the sender
  holds from each author. That acknowledges them, and the sender's own count shows if any are missing.
- **Releasing.** The earliest waiting report is released once every other device has acknowledged it
  with a higher stamp, and none of that device's missing reports could come before it.
- **Resending.** While a report waits, a device asks again every 500ms, and includes up to 32 of its
  own reports that the peer hasn't acknowledged. When nothing waits, nothing is sent.
- **Crashing.** The clock, the reports held and the log are on disk before any message mentions them.
  Acknowledgments received and messages not yet sent are lost, and a restarted device asks again.

## What's proved
`stet prove` proves the following for any number of devices, after any sequence of filings, losses,
delays, repeats and crashes.

**The logs** (src/guarantees.stet, and the claims in cluster.stet, node.stet and simulation.stet)
- Any two logs are the same, or one is the start of the other.
- A log is in order of stamp and then of author, and has no report twice. That authors go in order of
  name is checked each time that a script is read.
- A log only ever grows at its end, at every step of a run, even across a crash.
- A log holds only reports that were filed, unchanged, and never passes over an earlier one.
- A device releases a report only when every other device has acknowledged it with a higher stamp,
  and by then the report is on every device's disk.
- A new report has a higher stamp than every report that its device already holds.
- A correction comes after an original with the author and time that it names.
- A device may file a correction just when that original is on its disk. That a run only asks it to
  then is checked at each filing.

**The record** (src/record.stet and src/cluster.stet)
- It's made from just the reports that every device has released.
- It has one row for each original among them, unless its withdrawal is among them too, and no other
  rows. The originals that have no row are counted as withdrawn, once each.
- A row has the original's author and time. The latest-made of its amendments among those reports, if it
  has any, gives its text and who amended it. A tie goes to the last in the log.
- Rows are in order of time, and then of the log.

**Double taps** (src/double_tap.stet)
- A `report` line is marked to be ignored just when it's a double tap, as described above, and no
  correction names it. No other kind of line is marked.
- Each marked report repeats an earlier one by the same official, which isn't marked. That one can still
  be amended or withdrawn, so its words may not reach the record.
- Adding or removing a correction never changes whether a report that it doesn't name is marked.

That a run ignores just the marked lines is only tested.

**Faults** (src/cluster.stet and src/recovery.stet)
- A crash keeps a device's disk, and wipes out its acknowledgments and its unsent messages.
- No faults can leave the devices stuck. From any state, there's an order of resends, deliveries and
  releases that ends with every filed report in every log. That a run's own timers and random network
  get there is only tested.
- No message or fault makes a device's rules panic, unless a stamp or a count of messages passes 2^63.

**Blame** (src/blame.stet, and `is_complete` in src/simulation.stet)
- If a device is on and can't release its next report, someone is always to blame. A silent peer that
  owes it an answer always is. A device that's down waits for nobody.
- A running device is blamed only if it owes an answer, and no device that's silent or recovering from a
  crash at that moment explains why. So it may be blamed for the silence of one that has just reconnected.
- A run ends by blaming just those that hold up the log of a device that's on, and the silent devices
  that are still needed. One is needed if it has something left to release, if anything isn't filed, or
  if another device has a filed report still to release and lacks its acknowledgment of it.
- If a silent device isn't blamed, its log is complete, nothing is left to file, and no device is waiting
  for it to clear any report.
- A run counts as complete just when every log has every filed report, and no official has one left
  to file.

**Scripts** (src/script.stet and src/simulation.stet)
- An accepted script has from 1 to 100 devices, none of whose names begins with `#`, and its events are
  put in order of time.
- No line of an accepted script has a control character other than a tab, apart from its LF or CR LF.
- The names are exactly the words in the rest of the `devices` line, and a run has one device for each.
- The search for a bad correction finds just the first that doesn't name exactly one earlier report.

The rest of reading a script is only tested: finding the `devices` line and where its names begin,
keeping ties in the order written, which other scripts are refused, and the line and reason given.

**Where the proofs stop.** They take the simulated disk as it is: a write is all or nothing, and is
never lost. Messages aren't corrupted or forged, and memory doesn't run out. They cover what each
step does, and not when the simulation takes it. They end at the list of devices to blame, the
record's rows and counts, and the answer to whether a run is complete, so they don't cover the words
printed or the exit code. Outside the devices' rules, they don't rule out a panic.

## What's only tested
`stet test --scripts` checks the following on examples and on generated matches, but none of it is proved.

- A run releases every correction, and every report that wasn't ignored, once all devices are running
  and messages get through.
- The simulation does what its timeline says. Each copy of a message arrives once and in time, a silent
  device gets nothing in or out, stamps follow Lamport's rules, and a release follows acknowledgments
  that were received since the last crash.
- A wait is announced on time and with the right reasons, and an unfinished run always blames someone.
- An unfinished run finishes once just the devices in `Held up by` are brought back.
- A device counts as recovering for 2 seconds after each restart, so a perfect network isn't blamed for
  a crash.
- A report or an amendment carries the time of its line in the script.
- Kept reports and corrections are each filed once, as soon as they can be and in the order made.
- `--record` adds the record to the output, and changes nothing else.
- A double tap leaves only its line in the timeline and its count in the summary. Generated matches are
  compared with runs of the same scripts with the double taps struck out.
- A run without `--double-tap` files both taps, and says nothing of double taps.
- A run ends when it should, and the same seed gives the same run.
- Each option has its own effect, at about the rate that was asked for.
- Scripts are read, and exit codes and output are given, as this page says. The record, the summary's
  reports, and its counts of messages and crashes are compared with the timeline.
- A run says when its output is full, closed or cut short (test/lost_output.sh).
- Large runs work (test/long_match.sh). They have 100,000 reports, 100,000 lines of which half are
  corrections, 100,000 reports of which half are double taps, 100 devices, or a day of silence.
