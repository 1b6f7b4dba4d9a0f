# Video names another scorer and overturns a penalty.
devices referee fourth video

12:00  referee  report    Goal, Rovers 9
13:10  video    amend     referee 12:00 Goal, Rovers 10
55:00  referee  report    Penalty to United
56:30  referee  withdraw  referee 55:00

# The substitution is filed after the substitute's card, and the record still has it first.
69:00  fourth   crash
70:00  fourth   report    Substitution, United 14 for 4
72:00  referee  report    Yellow card, United 14
73:00  fourth   restart
