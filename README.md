# Friends Passed Your Score

This is an HTTP service for a casual game whose players want to hear when a friend beats them. It
turns the game's scores into a short feed for each player, with stories about overtaking, comebacks
and rivalries within that player's own circle of friends.

It has three kinds of caller. The game server signs players up, submits their scores and collects
the alerts that it should send to those who have been passed. Players manage their friendships and
read their feeds and rankings. Moderators strike out false scores, which then leave no trace in any
feed or ranking.

## Running it

Build the server, and start it with one token for the game server and one for a moderator:

```sh
stet build
export GAME_TOKENS=main:a-long-random-game-token
export MODERATOR_TOKENS=mo:a-long-random-moderator-token
tmp/main
```

Each variable is a list of `name:token` pairs, with commas between them. The server listens on
`HOST` and `PORT`, which are 127.0.0.1 and 8080 unless you set them. It keeps its data in the folder
that `DATA` names, or else in `data`. Stop the server before you copy that folder, since a plain
copy of a running server's may have scores missing.

The rest of this example runs in another shell, and needs `curl` and `jq`. First the game server
signs up Ann and Bo, and they become friends by each asking the other:

```sh
GAME=a-long-random-game-token
MO=a-long-random-moderator-token
api() {
  curl -s -w '\n' -X "$2" "127.0.0.1:8080$3" -d "$4" \
    -H "Authorization: Bearer $1" -H 'Content-Type: application/json'
}

ANN=$(api $GAME POST /join '{"name":"ann","password":"a long password"}' | jq -r .token)
BO=$(api $GAME POST /join '{"name":"bo","password":"a long password"}' | jq -r .token)
api $ANN PUT /friends/bo
api $BO PUT /friends/ann
```

Ann plays level 3, Bo beats her score, and she reads her feed:

```sh
api $GAME POST /scores '{"player":"ann","level":"3","points":1000}'
ID=$(api $GAME POST /scores '{"player":"bo","level":"3","points":1200}' | jq -r .id)
api $ANN GET /feed
```

It has one story:

```json
{"stories": [
  {"kind": "overtaking", "text": "bo passed you on level 3 with 1,200, taking the lead.",
   "at": "2027-01-07T09:00:00.000Z", "is_new": true, "player": "bo", "level": "3", "points": 1200,
   "passed": [{"player": "ann", "points": 1000, "is_comeback": false}],
   "took_lead_from": {"player": "ann", "points": 1000}}]}
```

The game server asks whom it should alert:

```sh
api $GAME POST /alerts '{}' | jq -c '.alerts[] | {player, text: .story.text, to_beat}'
```

It's handed one alert, for Ann, which no later call will repeat:

```json
{"player":"ann","text":"bo passed you on level 3 with 1,200, taking the lead.","to_beat":1200}
```

Bo turns out to have cheated, so a moderator strikes his score:

```sh
api $MO PUT /scores/$ID/strike '{"reason":"cheated"}'
api $ANN GET /feed
```

Ann's feed is now `{"stories":[]}`, just as if that score had never been sent.

## Routes

| Caller | Route | What it does |
|-|-|-|
| Anyone | `POST /login` | It takes `name` and `password`, and returns a `token`. |
| Anyone | `GET /healthz` | It says whether the server is ready, but doesn't show that writes work. |
| Player | `POST /logout` | It ends the session. |
| Player | `PUT /friends/:name` | It asks or accepts, and returns a `status` of `asked` or `friends`. |
| Player | `DELETE /friends/:name` | It withdraws or declines a request, or ends a friendship. |
| Player | `GET /friends` | It lists your `friends`, and those you've `asked`. |
| Player | `GET /friend-requests` | It lists those who have asked you, in pages. |
| Player | `GET /feed` | It returns your `stories`. |
| Player | `POST /feed/open` | It returns the same, and counts as a visit. |
| Player | `GET /levels/:level/ranking` | It ranks you and your friends by best score, and shows who has moved. |
| Game server | `POST /join` | It takes a new player's `name` and `password`, and returns their `token`. |
| Game server | `POST /scores` | It takes `player`, `level` and `points`, and returns the score's `id`. |
| Game server | `POST /alerts` | It hands over the `alerts` to send now. |
| Moderator | `GET /levels/:level/scores` | It lists everyone's personal bests, highest first, in pages. |
| Moderator | `GET /players/:name/scores` | It lists all of a player's scores, or one `?level=`'s, in pages. |
| Moderator | `PUT /scores/:id/strike` | It takes a `reason`, and strikes the score. |

A page has 50 items, unless you pass a `?limit=` from 1 to 200. To get the next page, pass the
reply's `next` as `?from=`. An error looks like
`{"error": "unknown_player", "message": "No player has that name."}`.

The game server should send an `Idempotency-Key` header with each score and each call for alerts, so
that a retry within a day gets the first reply and changes nothing. Keys belong to a token's name,
so a replacement token should keep that name. The header is ignored on `POST /join`, where a retry
may get 409, and on a player's requests, so a retried visit shows its stories as not new.

A player keeps 20 sessions, and a further login ends the one that was least recently used. A
password can't be under 8 characters, common or the player's name.

## Rankings

Each row has `rank`, `player`, `points` and `at`. Its `previous_rank` is the rank that its player
had just after your latest score on that level arrived, even if that wasn't a personal best. Here
Bo has passed Ann since she last played:

    {"ranking": [
      {"rank": 1, "previous_rank": 2, "player": "bo", "points": 1200, "at": "…"},
      {"rank": 2, "previous_rank": 1, "player": "ann", "points": 1000, "at": "…"}]}

It compares those who are in your ranking now, by the best that each had then. The field is left
out for a player who had no score on the level then, and from every row if you have none. A struck
score doesn't count, either as your latest or as anyone's best.

## Stories

A story has one of four kinds:
- An `overtaking` tells that a friend went from level with you or behind to strictly ahead on a
  level, or that you did that to them.
- A `comeback` is an overtaking by whichever of you was last overtaken by the other on that level.
- A `new_lead` tells that one friend took first place in your circle from another, even on a level
  that you haven't played.
- A `rivalry` tells that in the last 14 days you and a friend have each overtaken the other, with
  two comebacks or more, on the levels that count. It has the fields `rival`, `you_passed` and
  `they_passed`.

A level counts toward a rivalry only if one of you has made a comeback against the other on it in
the last 14 days. All of your overtakings of each other there in those days then count, even by a
first score. Those on other levels are still told as stories, but have no effect on whether there's
a rivalry, or on its tallies, its `at` or its age.

If a player's name is the ASCII letters "you", in any case, a story's `text` puts it in straight
double quotes, spelled as they signed up: `"You" took the lead from cy on level 1 with 200.` Other
names, and all other fields, are bare. The game chooses the names, so look-alikes are allowed, such
as "yоu" with a Cyrillic "о", and get no quotes.

### How a feed's stories are chosen

A feed has up to ten stories from the last 14 days. These are the ones that it chooses from:
- For each friend and level, only the latest overtaking between you is told, though the earlier ones
  may count toward a rivalry. One score makes one story, however many friends it passes, and it's a
  comeback if any of those overtakings is.
- For each level, only the score with which the present leader took the lead is told. Being first to
  play a level takes no lead, and a lead that you won or lost is told as part of that overtaking.
- Each rivalry is one story.

A story `is_new` if its score arrived after your last visit, or you've made none. For a rivalry,
that's the score which last added to it. `POST /feed/open` is a visit, and `GET /feed` isn't. A
visit covers the stories that didn't fit in the feed too.

The new stories come before the rest. Each of those two groups goes newest first, after each story
is given a head start, so that what matters most stays on top for a few days:

| Story | Head start |
|-|-|
| A rivalry | 5 days |
| A friend's comeback | 4 days |
| A friend passing you | 3 days |
| Your comeback | 2 days |
| Your passing a friend | 1 day |
| A new lead | None |

A tie goes to the later score, and between two rivalries, to the rival who signed up first. Once a
group has three stories about one player's scores, or three rivalries, any more of those go below
the rest of that group. The feed is the first ten stories in this order.

## Alerts

`POST /alerts` takes a JSON object, which may be `{}`, with two optional fields. `limit` is from 1
to 200, and is 50 if it's left out. `quiet_seconds` is from 0 to 604,800, and is 14,400 (four hours)
if it's left out.

A story is *waiting* for you if it tells of a friend overtaking you, your feed would have it but for
the limit of ten, and its score arrived after both your last visit and your last alert. You're due
an alert if a story is waiting and you've had none in the last `quiet_seconds`. One alert covers all
of your waiting stories. Its `player` is your name, and its `story` is the waiting story that's
first after the head starts, as your feed gives it. `to_beat` is that friend's present best on that
level, and `more` counts the other stories that were waiting.

Those who've never had an alert go first, then those who've gone longest without one, and ties go to
whoever signed up first. NOTES.md has the one exception to that order. Anyone beyond `limit` stays
due. An alert that was handed over stays your last, even if its score is struck.

Scores wait for a call, so it stops searching after 0.8 s. It may then have fewer alerts than
`limit`, or none. The rest stay due, and further calls reach them. If there's no room to keep a reply
for its retries, the call gets 507, and its players stay due.

## What's proved, and what's tested

The proofs cover the functions that change the stored data and make replies from it, and trust the
store's library. That each route calls them properly is only tested. Nor do the proofs show that a
request finishes, or has the memory that it needs (see Size).

A score "stands" until it's struck. Times go by the server's clock, so a score that it dated in the
future counts as within the last 14 days.

These things are proved of feeds and rankings:
- Every overtaking, comeback and new lead in a feed is a score from the last 14 days that stands. It
  took its player from level or behind to strictly ahead of each player whom it's said to have
  passed, or taken the lead from. The story's fields have the right players, level, points and time.
- If a story tells of you or a friend passing the other, neither has passed the other on that level
  since.
- The last overtaking between you and each friend on each level is told for 14 days, if you were
  friends by then, unless your feed is full.
- A feed has ten stories at most, and no score or rivalry twice.
- A story is new just if its score came after your last recorded visit. No story that isn't new
  goes before a new one, or takes its place: a new story of any kind that the server finds on any
  level is in your feed, unless that has ten new ones.
- A ranking has just you and those of your friends who have a score that stands, each with their
  highest. More points come first, and a tie goes to the earlier score.
- The previous ranks order the same players in the same way, by the scores that stand up to and
  including your latest. A row has none just if its player has no such score, or you have none.
- The previous ranks run from 1 upward, with no gap and no repeat. Just after you play a level, each
  equals its row's `rank`.
- Once a score is struck, every feed and ranking is the same, to the last word, as on a server that
  was never sent it, but got all the other requests at the same times. That includes the order,
  `is_new` and `previous_rank`. The two servers' alerts may differ, but alerts have no effect on
  feeds or rankings.
- A long strike is prepared in batches. Until its last change, every feed and ranking is as all of
  the above says, with the false score still standing.
- A score from outside your circle makes no difference to your feed or your rankings. That says
  nothing of how long they take.

These are proved of alerts:
- An alert's story is true, as a feed's is: a friend passed you in the last 14 days with a score
  that stands, and neither of you has passed the other on that level since. To be sure of that, each
  call looks the story up among the feed's, and would fail if it weren't there.
- Its score came after your last recorded visit and your last alert.
- It's recorded as your last alert, which then covers its score for good. So you're alerted to an
  overtaking once at most.
- A reply has `limit` alerts at most, and no player twice. Nobody else's last alert changes.

These are proved of every change to the stored data:
- The stored personal bests are exactly the scores that stand and beat all of their player's earlier
  ones that do, on that level, apart from those that an unfinished strike is holding back. No two
  scores share a place in the order of arrival.
- No route can make a friendship unless one player asked and the other accepted. It's always mutual,
  and only those two can end it.
- Only you record your visits, and a score that you've seen stays seen.

It's also proved that accepting a request succeeds while both players have room for a friend, and
that ending a friendship leaves neither it nor a request.

It's proved of every route that an account is only made in a request whose caller has the game
server's role. That only the game server's tokens have that role is tested.

Some rules aren't proved, but are checked on every change, which is refused if it breaks one. Only
the game server adds a score, only a moderator strikes one, and nothing else edits or removes one.
No two scores have one id. A player's last alert changes only when the game server is handed the
next. No change alters the number of stored bests by more than 1,000.

The rest is only tested:
- The right overtakings are called comebacks. Every new lead is found, and is dropped once a later
  one replaces it.
- The right pairs are rivals, on the right levels. A rivalry has the right tallies, and takes its
  `at` and `is_new` from the score that last added to it.
- The new stories and the others are each in the right order, so the right ten are chosen, and each
  has the right `text`.
- Everyone who's due gets an alert, in their turn and after their quiet time, with the right story,
  `to_beat` and `more`. That includes calls that stop early, with other players' scores and strikes
  in between.
- A retry gets its first reply, however full the memory is.
- Opening a feed records a visit, which covers just the scores that its reply took into account.
- Scores from before the server had alerts raise none.
- Each route passes on the right caller, time and input, and writes its reply as JSON.
- Signing in works, the limits on friends and requests hold, and the other routes show no stranger's
  scores.
- A feed's work is in proportion to its circle's personal bests, and your other scores don't slow
  your rankings. Opening a feed doesn't hold up scores, and no player's idempotency key is stored.
- Large feeds finish, even on a full server. Large strikes and calls for alerts finish without
  holding up the scores.
- Acknowledged scores, strikes, visits, alerts and changes to a friendship outlast crashes and disk
  faults, and are saved whole or not at all. Requests that race agree with each other.

Stories, visits and alerts are tested by playing random seasons through the server. Each feed,
ranking and list of alerts is compared with a plain model's. Feeds and rankings are also compared
with those of a second server which was never sent the struck scores.

`stet prove` checks the proofs, and `stet test --scripts` runs the tests. `slow/run` tries the
largest feeds, rankings, strikes and calls for alerts, which takes half an hour or more.

## Size

### Memory

Every score is kept in memory as well as on disk. Allow about 120 bytes for each, or up to 450 for a
personal best. Allow another 400 for each idempotency key and 300 for each alert, which are kept for
a day. Set `STET_MEMORY` so that all of that fits in three quarters of it. If it isn't set, the
limit is the machine's memory. A million personal bests, without keys, fit in `STET_MEMORY=640M`.

Past three quarters, the server is full. New scores and calls for alerts then get 507, and visits,
logins and strikes may be refused too, until it's given more memory. A strike also gets 507 if the
personal bests that the false score hid would fill the server.

### Typical times

These were measured on four cores, where the server took 2,000 to 7,000 scores a second.

| Request | Time |
|-|-|
| A ranking of 500 friends | 1.3 ms |
| A feed, with 500 friends on 500 levels | 0.3 s |
| A call for 200 alerts, among 10,000 players with 20 friends each | 0.2 s |
| Striking 10,000 rising or equal scores in turn | 1.5 s, or 4 to 7 s on a slow disk |
| Striking one score that hid 1,500,000 personal bests | 6 s |

Striking falling or random scores from the highest down is slower. It takes 3 to 4 s for 10,000, and
up to four times that for twice as many. From the lowest up, they're as quick as the others.

A feed may take up to 30 s, and a large one may get 503 while the server is busy with many others
like it. A strike may take up to an hour, and other writes go on meanwhile. One that's cut off by
that limit or by a restart carries on when it's sent again.

### Limits for huge circles

There are two limits on circles that are far larger than honest play makes:
- A feed, a ranking or an alert holds its circle's bests on one level, at 24 bytes each, and a feed
  also holds a few hundred bytes for each level. If that's over a 70th of the memory limit, it has
  to fit below the three quarters. So with 1,500,000 bests on a level, they fail from about 40 MB
  before the server is full, unless its limit is 3 GB or more.
- The store drops a call for alerts that keeps scores waiting for 10 s, which would take about 20
  million bests in one circle.

A call for alerts that fails in either way holds up the players who are further down the line.
