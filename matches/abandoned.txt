# The video assistant's device never comes back, so the last report is never released.
devices referee assistant video

10:00  referee    report  Goal, Rovers 9
40:00  video      crash
41:00  assistant  report  Offside, United 11
