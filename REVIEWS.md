# Reviews

## 2027-01-06, at 7b4116c
No bug was found.

### What was tried
- 4,000 random matches with ties, corrections, double taps, crashes, disconnections and bad networks,
  against a separate model. It checked each log's order, the acknowledgments behind each release, the
  ignored taps, the record and the exit code, and that a match whose devices all come back finishes.
- 500 more without `--double-tap`, which printed just what the build before that option did.
- The ends of each option's range and of simulated time. Names and texts that look like keywords, times
  or corrections. Unicode, CR LF, a byte-order mark, bad UTF-8 and an empty script. A link, a pipe, a
  full disk, the program's own output as its script, and README.md's samples.
- Large runs. A million taps, 100,000 reports at one instant, 100,000 amendments of one report and a
  5 MB report each took under 3 s, and 30 days of silence took 7 s. A 90-minute match on 100 devices took
  21 to 42 s, for 18 to 65 million messages. The most memory used was about 740 MB.

### For the owner to decide
Each of these follows README.md or NOTES.md, but could hurt a user. The scripts begin with `devices a b`.

1. **Amending a double tap leaves two goals in the record.** This is the open question in NOTES.md. With
   `--double-tap 1s --record`, both `Goal` and `Goal 10` stand, and the summary says
   `Double taps ignored: 0.` The ticket has no exception for a tap that a correction names.

       12:00    a  report  Goal
       12:00.4  a  report  Goal
       13:00    b  amend   a 12:00.4 Goal 10

2. **Withdrawing the first tap leaves no goal.** This script has one goal standing without the option,
   and none with `--double-tap 1s`. So a script whose double tap was already mended by hand loses the
   real goal. A report that's withdrawn and then made again within TIME is lost in the same way.

       12:00    a  report    Goal
       12:00.4  a  report    Goal
       13:00    b  withdraw  a 12:00

3. **Withdrawing a double tap can remove a different report.** With `--double-tap 1s`, the first three
   lines leave 12:00 and 12:01.6 standing. The fourth names neither, yet with it only 12:00 stands, since
   12:01.6 is now ignored as a double tap of the withdrawn one.

       12:00    a  report    Goal
       12:00.8  a  report    Goal
       12:01.6  a  report    Goal
       13:00    b  withdraw  a 12:00.8

4. **An older amendment can beat a newer one, with no warning.** The record says `older`, since a device
   that has been silent files with a low stamp, and the amendment that's last in the log wins.

       0:00  a  report  Goal
       0:30  b  crash
       1:00  a  amend   a 0:00 older
       3:00  b  amend   a 0:00 newer
       4:00  b  restart

5. **Two taps at the very same time can't be corrected.** A script that tries is refused, even if
   `--double-tap` would leave only one of them.

6. **Just after a device reconnects, its peers are blamed for its silence.** A restart has 2 seconds of
   "recovering", but a reconnection has none. With `devices a b c` and
   `--loss 0 --crash 0 --repeat 0 --delay 1ms`, the only wait announced here is
   `a  waits for b (messages late or lost), c (messages late or lost)`. A run that's cut off just after a
   reconnection ends by blaming them too.

       0:00    a  disconnect
       1:00    a  report  Goal
       1:01.9  a  reconnect

7. **On 100 devices, the one that never came back is hard to find.** With the usual options, 100 reports
   over 90 minutes and one device down for good from 10:00, `Held up by` named 69 devices. Of those, 54
   were `(down)`, and nothing in that line tells a random crash of a few seconds from the lasting one.
