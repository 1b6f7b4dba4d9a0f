# Four officials, a tie, a flat battery and a dead spot.
devices referee assistant1 assistant2 fourth

# Two reports with the same stamp. The name breaks the tie.
03:10  referee     report  Foul by Rovers 5
03:10  assistant1  report  Offside, United 9

# The fourth official's battery dies, and every log waits for it.
24:00  fourth      crash
25:30  referee     report  Yellow card, United 4
27:00  fourth      report  Substitution, Rovers 14 for 7
31:00  fourth      restart

# An assistant runs out of radio range.
67:00  assistant2  disconnect
67:20  assistant2  report  Handball, Rovers 3
67:25  referee     report  Penalty to United
68:00  assistant2  reconnect
