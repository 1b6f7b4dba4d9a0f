# Reviews

## 2027-01-06, at 7b4116c
No bug was found.

### What was tried
- 4,000 random matches with ties, corrections, double taps, crashes, disconnections and bad networks,
  against a separate model. It checked each log's order, the acknowledgments behind each release, the
  ignored taps, the record and the exit code, and that a match whose devices all come back finishes.
- 500 more without `--double-tap`, which printed just what the build before that option did.
- The ends of each option's range and of simulated time. Names and texts that look like keywords, times
  or corrections. Unicode, CR LF, a byte-order mark, bad UTF-8 and an empty script. A link, a pipe, a
  full disk, the program's own output as its script, and README.md's samples.
- Large runs. A million taps, 100,000 reports at one instant, 100,000 amendments of one report and a
  5 MB report each took under 3 s, and 30 days of silence took 7 s. A 90-minute match on 100 devices took
  21 to 42 s, for 18 to 65 million messages. The most memory used was about 740 MB.

### For the owner to decide
Each of these follows README.md or NOTES.md, but could hurt a user. The scripts begin with `devices a b`.

1. **Amending a double tap leaves two goals in the record.** This is the open question in NOTES.md. With
   `--double-tap 1s --record`, both `Goal` and `Goal 10` stand, and the summary says
   `Double taps ignored: 0.` The ticket has no exception for a tap that a correction names.

       12:00    a  report  Goal
       12:00.4  a  report  Goal
       13:00    b  amend   a 12:00.4 Goal 10

2. **Withdrawing the first tap leaves no goal.** This script has one goal standing without the option,
   and none with `--double-tap 1s`. So a script whose double tap was already mended by hand loses the
   real goal. A report that's withdrawn and then made again within TIME is lost in the same way.

       12:00    a  report    Goal
       12:00.4  a  report    Goal
       13:00    b  withdraw  a 12:00

3. **Withdrawing a double tap can remove a different report.** With `--double-tap 1s`, the first three
   lines leave 12:00 and 12:01.6 standing. The fourth names neither, yet with it only 12:00 stands, since
   12:01.6 is now ignored as a double tap of the withdrawn one.

       12:00    a  report    Goal
       12:00.8  a  report    Goal
       12:01.6  a  report    Goal
       13:00    b  withdraw  a 12:00.8

4. **An older amendment can beat a newer one, with no warning.** The record says `older`, since a device
   that has been silent files with a low stamp, and the amendment that's last in the log wins.

       0:00  a  report  Goal
       0:30  b  crash
       1:00  a  amend   a 0:00 older
       3:00  b  amend   a 0:00 newer
       4:00  b  restart

5. **Two taps at the very same time can't be corrected.** A script that tries is refused, even if
   `--double-tap` would leave only one of them.

6. **Just after a device reconnects, its peers are blamed for its silence.** A restart has 2 seconds of
   "recovering", but a reconnection has none. With `devices a b c` and
   `--loss 0 --crash 0 --repeat 0 --delay 1ms`, the only wait announced here is
   `a  waits for b (messages late or lost), c (messages late or lost)`. A run that's cut off just after a
   reconnection ends by blaming them too.

       0:00    a  disconnect
       1:00    a  report  Goal
       1:01.9  a  reconnect

7. **On 100 devices, the one that never came back is hard to find.** With the usual options, 100 reports
   over 90 minutes and one device down for good from 10:00, `Held up by` named 69 devices. Of those, 54
   were `(down)`, and nothing in that line tells a random crash of a few seconds from the lasting one.

## 2027-01-06, at 3fc8b39
This one looked where the review above didn't. It found two bugs, neither in the logs or the record.

### Bugs
1. **An unfinished run loses its output with no warning, and exits with 1.**

       tmp/main matches/abandoned.txt --record > /dev/full

   It should say that the output couldn't be written, and exit with 101. README.md says "It exits with
   101 if its output can't be written", and matches/derby.txt, which finishes, does so. Instead it prints
   nothing on standard error and exits with 1, just as if all had been saved. That happens with any
   `--show`, and with an output that's closed (`>&-`) or read-only. It also happens part-way through:

       (trap '' XFSZ; ulimit -f 100; tmp/main matches/abandoned.txt --show messages --record > out)

   That exits with 1 in silence, and `out` stops in mid-line, with no summary, blame or record.

2. **A form feed at either end of a line isn't refused.** This one does no harm that could be found.

       printf 'devices a b\n0:01 a report Goal\f\n' | tmp/main -

   It should exit with 2 and `line 2: the line has a control character`, as it does for a form feed inside
   the line, since NOTES.md says that any control character but a tab is refused. Instead it drops the
   character and exits with 0. A carriage return at the start of a line is accepted too.

### What was tried
- 3,000 random matches on 2 to 6 devices, half of them unfinished, with backlogs at the edges of the 32
  reports that fit in a message. A separate model replayed `--show messages`, and agreed on every stamp
  and release, when each wait was announced and in what words, the counts of messages and crashes, each
  device's last state, `Held up by` and the exit code. The three levels of `--show` agreed with each other.
- Every control, format and space character, inside a text, inside a name, at either end of a line and
  at the end of a comment. Joined emoji, flags, and Persian, Hebrew and Hindi text.
- Odd spellings of times, percentages and options, and times that aren't whole milliseconds.
- A script that's a folder, a named pipe, a slow or closed standard input, a file with an odd name, or
  the same script twice over. Output that fails, for finished and unfinished runs.
- 100,000 restarts among 100,000 reports, and a million reports on one device, each in under 4 s. Delays
  of an hour, and 99% loss. On 100 devices, the slowest run was 100 reports over 90 minutes with
  `--delay 5s`, at 114 s for 41 million messages. The most memory was 1.9 GB, for `--delay 10m`, and also
  for 5,000 reports filed at one restart.

### For the owner to decide
These are numbered on from the seven above.

8. **Hebrew or Arabic text with a direction mark is refused.** The invisible marks U+200E, U+200F and
   U+061C are common in such text. One of them, even in a comment, refuses the whole script with `the line
   has a control character`, which doesn't say which character or where in the line.

9. **A no-break space changes a match with no warning.** NOTES.md makes it part of a word, but text that's
   pasted from a document may have one. Writing it as `~`, `devices a b~c` runs with two devices, and
   `devices a b ~` with three, one of which has a blank name. `Goal~` isn't a double tap of `Goal`, so
   both are released, and they look the same.

10. **Random crashes can keep a large cluster from releasing anything.** NOTES.md says only that it takes
    longer. With one report on 100 devices and `--overtime 2h`, just one device had released it by the end
    with `--crash 5`, and none with `--crash 10`. On 30 devices, README.md's `--loss 60 --crash 10` needed
    over 9 hours of match time for one report.

11. **`Held up by` can leave out a device that has to come back too.** With `devices a b c`, this ends with
    `Held up by a (down).` Yet the goal can't be released without `c`, whose row says only `is down`.

        0:00  a  crash
        0:00  c  crash
        1:00  a  report  Goal
