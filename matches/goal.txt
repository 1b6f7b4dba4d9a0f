devices referee video
10:00  video    disconnect
10:01  referee  report  Goal, Rovers 9
10:05  video    reconnect
