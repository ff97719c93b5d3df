# Friends Passed Your Score

An HTTP service that turns a casual game's scores into stories about overtaking, comebacks and
rivalries within each player's own circle of friends.
