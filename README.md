# Friends Passed Your Score

An HTTP service that turns a casual game's scores into stories about overtaking, comebacks and
rivalries within each player's own circle of friends. The game server signs players up, submits
their scores and collects alerts for those who have been passed. Players manage their friendships,
and moderators strike out false scores.

## Running it

    stet build
    export GAME_TOKENS=main:a-long-random-game-token
    export MODERATOR_TOKENS=mo:a-long-random-moderator-token
    tmp/main

Each variable is a list of `name:token` pairs, with commas between them. The server listens on
`HOST` and `PORT` (127.0.0.1:8080), and keeps its data in the folder `DATA` (data). In another
shell, with `jq` to read the replies:

    api() { curl -s -X "$2" "127.0.0.1:8080$3" -H "Authorization: Bearer $1" ${4:+--json "$4"}; }
    join() { api $GAME POST /join '{"name":"'$1'","password":"a long password"}'; }
    GAME=a-long-random-game-token MO=a-long-random-moderator-token
    ANN=$(join ann | jq -r .token) BO=$(join bo | jq -r .token)

    api $ANN PUT /friends/bo
    api $BO PUT /friends/ann
    api $GAME POST /scores '{"player":"ann","level":"3","points":1000}'
    ID=$(api $GAME POST /scores '{"player":"bo","level":"3","points":1200}' | jq -r .id)
    api $ANN GET /feed

Ann's feed now has this story, until `api $MO PUT /scores/$ID/strike '{"reason":"cheated"}'`:

    {"kind": "overtaking", "text": "bo passed you on level 3 with 1,200, taking the lead.",
     "at": "2027-01-07T09:00:00.000Z", "is_new": true, "player": "bo", "level": "3", "points": 1200,
     "passed": [{"player": "ann", "points": 1000, "is_comeback": false}],
     "took_lead_from": {"player": "ann", "points": 1000}}

A plain copy of a running server's folder may start with scores missing, so stop the server first.

## Routes

| Caller | Route | |
|-|-|-|
| Anyone | `POST /login` | Takes `name` and `password`, and returns a `token` |
| Anyone | `GET /healthz` | Whether the server is ready. It doesn't show that writes work |
| Player | `POST /logout` | Ends the session |
| Player | `PUT /friends/:name` | Asks, or accepts. Returns the `status`, `asked` or `friends` |
| Player | `DELETE /friends/:name` | Withdraws, declines or ends it |
| Player | `GET /friends` | Your `friends`, and those you've `asked` |
| Player | `GET /friend-requests` | Those who have asked you, in pages |
| Player | `GET /feed` | Your `stories` |
| Player | `POST /feed/open` | The same, and counts as a visit |
| Player | `GET /levels/:level/ranking` | You and your friends, by best score, and who has moved |
| Game server | `POST /join` | Takes a new player's `name` and `password`, and returns their `token` |
| Game server | `POST /scores` | Takes `player`, `level` and `points`, and returns the score's `id` |
| Game server | `POST /alerts` | Hands over the `alerts` to send now |
| Moderator | `GET /levels/:level/scores` | Everyone's personal bests, highest first, in pages |
| Moderator | `GET /players/:name/scores` | All of a player's scores, or one `?level=`'s, in pages |
| Moderator | `PUT /scores/:id/strike` | Takes a `reason` |

A paged list takes `?limit=` (50, up to 200), and `?from=` with the previous page's `next`. An error
looks like `{"error": "unknown_player", "message": "No player has that name."}`. The game server
should send an `Idempotency-Key` header with each score and each call for alerts, so that a retry
within a day gets the first reply and changes nothing. Keys belong to a token's name, so a
replacement token should keep that name. The header is ignored on `POST /join`, where a retry may
get 409, and on a player's requests, so a retried visit shows its stories as not new.

A player keeps 20 sessions, and a further login ends the one that was least recently used. A
password can't be under 8 characters, common or the player's name.

## Rankings

Each row has `rank`, `player`, `points` and `at`. Its `previous_rank` is the rank that its player
had just after your latest score on that level arrived, even if that wasn't a personal best. Here
Bo has passed Ann since she last played:

    {"ranking": [
      {"rank": 1, "previous_rank": 2, "player": "bo", "points": 1200, "at": "…"},
      {"rank": 2, "previous_rank": 1, "player": "ann", "points": 1000, "at": "…"}]}

It compares those who are in your ranking now, by the best that each had then. The field is left
out for a player who had no score on the level then, and from every row if you have none. A struck
score doesn't count, either as your latest or as anyone's best.

## Stories

| `kind` | When |
|-|-|
| `overtaking` | A friend went from level with you or behind to strictly ahead, or you did that to them |
| `comeback` | The same, by whichever of you was last overtaken by the other on that level |
| `new_lead` | One friend took first place in your circle from another, even on a level you haven't played |
| `rivalry` | In the last 14 days you've each overtaken the other, with two comebacks or more, on the levels that count. It has `rival`, `you_passed` and `they_passed` |

A level counts toward a rivalry only if one of you has made a comeback against the other on it in
the last 14 days. All of your overtakings of each other there in those days then count, even by a
first score. Those on other levels are still told as stories, but have no effect on whether there's
a rivalry, or on its tallies, its `at` or its age.

If a player's name is the ASCII letters "you", in any case, a story's `text` puts it in straight
double quotes, spelled as they signed up: `"You" took the lead from cy on level 1 with 200.` Other
names, and all other fields, are bare. The game chooses the names, so look-alikes are allowed, such
as "yоu" with a Cyrillic "о", and get no quotes.

### How a feed's stories are chosen

A feed has up to ten stories from the last 14 days. These are the ones that it chooses from:
- For each friend and level, only the latest overtaking between you is told, though the earlier ones
  may count toward a rivalry. One score makes one story, however many friends it passes, and it's a
  comeback if any of those overtakings is.
- For each level, only the score with which the present leader took the lead is told. Being first to
  play a level takes no lead, and a lead that you won or lost is told as part of that overtaking.
- Each rivalry is one story.

A story `is_new` if its score arrived after your last visit, or you've made none. For a rivalry,
that's the score which last added to it. `POST /feed/open` is a visit, and `GET /feed` isn't. A
visit covers the stories that didn't fit in the feed too.

The new stories come before the rest. Each of those two groups goes newest first, after each story
is given a head start, so that what matters most stays on top for a few days:

| Story | Head start |
|-|-|
| A rivalry | 5 days |
| A friend's comeback | 4 days |
| A friend passing you | 3 days |
| Your comeback | 2 days |
| Your passing a friend | 1 day |
| A new lead | None |

A tie goes to the later score, and between two rivalries, to the rival who signed up first. Once a
group has three stories about one player's scores, or three rivalries, any more of those go below
the rest of that group. The feed is the first ten stories in this order.

## Alerts

`POST /alerts` takes a JSON object, which may be `{}`, with `limit` (50, from 1 to 200) and
`quiet_seconds` (14,400, from 0 to 604,800).

A story is *waiting* for you if it tells of a friend overtaking you, your feed would have it but for
the limit of ten, and its score arrived after both your last visit and your last alert. You're due
an alert if a story is waiting and you've had none in the last `quiet_seconds`. One alert covers all
of your waiting stories:

| Field | |
|-|-|
| `player` | Your name |
| `story` | The waiting story that's first after the head starts, as your feed gives it |
| `to_beat` | That friend's present best on that level |
| `more` | How many other stories were waiting |

Those who've never had an alert go first, then those who've gone longest without one, and ties go to
whoever signed up first. Anyone beyond `limit` stays due. An alert that was handed over stays your
last, even if its score is struck.

Scores wait for a call, so it stops searching after 0.8 s. It may then have fewer alerts than
`limit`, or none. The rest stay due, in their order, and further calls reach them. If there's no
room to keep a reply for its retries, the call gets 507, and its players stay due.

## What's proved, and what's tested

The proofs cover the functions that change the stored data and make replies from it, and trust the
store's library. That each route calls them properly is only tested. Nor do the proofs show that a
request finishes, or has the memory that it needs (see Size).

A score "stands" until it's struck. Times go by the server's clock, so a score that it dated in the
future counts as within the last 14 days.

Proved of feeds and rankings:
- Every overtaking, comeback and new lead in a feed is a score from the last 14 days that stands. It
  took its player from level or behind to strictly ahead of each player whom it's said to have
  passed, or taken the lead from. The story's fields have the right players, level, points and time.
- If a story tells of you or a friend passing the other, neither has passed the other on that level
  since.
- The last overtaking between you and each friend on each level is told for 14 days, if you were
  friends by then, unless your feed is full.
- A feed has ten stories at most, and no score or rivalry twice.
- A story is new just if its score came after your last recorded visit. No story that isn't new
  goes before a new one, or takes the place of a new overtaking or comeback.
- A ranking has just you and those of your friends who have a score that stands, each with their
  highest. More points come first, and a tie goes to the earlier score.
- The previous ranks order the same players in the same way, by the scores that stand up to and
  including your latest. A row has none just if its player has no such score, or you have none.
- The previous ranks run from 1 upward, with no gap and no repeat. Just after you play a level, each
  equals its row's `rank`.
- Once a score is struck, every feed and ranking is the same, to the last word, as on a server that
  was never sent it, but got all the other requests at the same times. That includes the order,
  `is_new` and `previous_rank`. The two servers' alerts may differ, but alerts have no effect on
  feeds or rankings.
- A long strike is prepared in batches. Until its last change, every feed and ranking is as all of
  the above says, with the false score still standing.
- A score from outside your circle makes no difference to your feed or your rankings. That says
  nothing of how long they take.

Proved of alerts:
- An alert's story is true, as a feed's is: a friend passed you in the last 14 days with a score
  that stands, and neither of you has passed the other on that level since. To be sure of that, each
  call looks the story up among the feed's, and would fail if it weren't there.
- Its score came after your last recorded visit and your last alert.
- It's recorded as your last alert, which then covers its score for good. So you're alerted to an
  overtaking once at most.
- A reply has `limit` alerts at most, and no player twice. Nobody else's last alert changes.

Proved of every change to the stored data:
- The stored personal bests are exactly the scores that stand and beat all of their player's earlier
  ones that do, on that level, apart from those that an unfinished strike is holding back. No two
  scores share a place in the order of arrival.
- No route can make a friendship unless one player asked and the other accepted. It's always mutual,
  and only those two can end it.
- Only you record your visits, and a score that you've seen stays seen.

It's also proved that accepting a request succeeds while both players have room for a friend, and
that ending a friendship leaves neither it nor a request.

Proved of every route: an account is only made in a request whose caller has the game server's role.
That only the game server's tokens have that role is tested.

Checked on every change: only the game server adds a score, only a moderator strikes one, and
nothing else edits or removes one. A player's last alert changes only when the game server is handed
the next. No change alters the number of stored bests by more than 1,000.

Only tested:
- Which overtakings are comebacks, that a lead is dropped once a later one replaces it, and that no
  new lead is missed.
- Rivalries: which pairs are rivals, which levels count, their tallies, and which score last added
  to one, which decides its `at` and `is_new`.
- The order within the new stories and within the others, which ten are chosen, and their `text`.
- That everyone who's due gets an alert, the quiet time, the players' order, which story an alert
  has, and its `to_beat` and `more`. That includes calls that stop early, with other players' scores
  and strikes in between.
- That a retry gets its first reply, however full the memory is.
- That opening a feed records a visit, which covers just the scores that its reply took into
  account.
- That scores from before the server had alerts raise none.
- That each route passes on the right caller, time and input, and writes its reply as JSON.
- Sign-in, the limits on friends and requests, and that the other routes show no stranger's scores.
- That a feed's work is in proportion to its circle's personal bests, that your other scores don't
  slow your rankings, that opening a feed doesn't hold up scores, and that no player's idempotency
  key is stored.
- That large feeds finish, even on a full server, and that large strikes and calls for alerts do
  without holding up the scores.
- That acknowledged scores, strikes, visits and alerts, and asking, accepting, declining and ending
  a friendship, outlast crashes and disk faults and are saved whole or not at all, and that requests
  which race agree.

Stories, visits and alerts are tested by playing random seasons through the server. Each feed,
ranking and list of alerts is compared with a plain model's. Feeds and rankings are also compared
with those of a second server which was never sent the struck scores.

## Size

The times are from four cores.

All scores are kept in memory as well as on disk, at about 120 bytes each, or 200 to 450 for a
personal best. Each idempotency key takes about 400 for a day, and a call's alerts take about 300
each for as long. Once three quarters of `STET_MEMORY` (or the machine's memory) is in use, the
server is full, and new scores and calls for alerts get 507. A full server may also refuse visits,
logins and strikes, until it's given more memory. It took 2,000 to 7,000 scores a second.

A feed is worked out when it's read, from its circle's personal bests on the levels that had a new
one in the last 14 days, and may take 30 s. With 500 friends on 500 levels, it took 0.3 s, and still
worked once a server with 1 GB was full. The largest that we try has a million bests that are each a
story. It took 2.7 s, and needs `STET_MEMORY=640M`, which is about what its scores need anyway.
A large feed may get 503 while the server is busy with a great many others like it.

A ranking reads its circle's personal bests on that level, and looks up your latest score. With 500
friends it took 1.3 ms, and no longer after a million scores that weren't bests, or 100,000 that
were struck. After 1,500,000 rising scores, it took 50 ms.

A strike brings back the personal bests that the false score hid, a thousand at a time, and other
writes go on in between. One that hid 1,500,000 took 6 s and 130 MB. A score can't be struck if
those would fill the server: the strike then gets 507, and gives its memory back. One that's cut off
by a restart, or by its limit of an hour, carries on when it's sent again.

Striking 10,000 rising or equal scores in turn took 1.5 s in either order, or 4 to 7 s on a slow
disk. A strike reads all the scores that its own hid, so striking falling or random ones from the
highest down takes longer: 3 to 4 s for 10,000, and up to four times that for twice as many. From
the lowest up, they're as quick as the others.

A call for alerts looks only at players who may have been passed since their last one, and at their
friends' recent bests. With 10,000 players, 20 friends each and a million unseen bests, 200 alerts
took 0.2 s, and a call that found nobody due took 0.1 ms. Alerting a club of 300 friends with 1,000
levels each took 22 calls and 18 s. A call always finishes the player whom it's searching, which
took 0.5 s for a million stories, or for a friend's 1,500,000 rising scores.

### Limits for huge circles

Two limits remain, for circles far larger than honest play makes:
- A feed, a ranking or an alert holds its circle's bests on one level, at 24 bytes each, and a feed
  also holds a few hundred bytes for each level. If that's over a 70th of the memory limit, it has
  to fit below the three quarters. So with 1,500,000 bests on a level, they fail from about 40 MB
  before the server is full, unless its limit is 3 GB or more.
- The store drops a call for alerts that keeps scores waiting for 10 s, which would take about 20
  million bests in one circle.

A call for alerts that fails in either way holds up the players who are further down the line.

`slow/run` tries the largest feeds, rankings, strikes and calls for alerts, in half an hour or more.
