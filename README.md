# Friends Passed Your Score

An HTTP service that turns a casual game's scores into stories about overtaking, comebacks and
rivalries within each player's own circle of friends. The game server submits scores, players manage
their friendships, and moderators strike out false scores.

## Running it

    stet build
    export GAME_TOKENS=main:a-long-random-game-token
    export MODERATOR_TOKENS=mo:a-long-random-moderator-token
    tmp/main

Each variable is a list of `name:token` pairs, with commas between them. The server listens on
`HOST` and `PORT` (127.0.0.1:8080), and keeps its data in the folder `DATA` (data). In another shell,
with `jq` to read the replies:

    api() { curl -s -X "$2" "127.0.0.1:8080$3" -H "Authorization: Bearer $1" ${4:+--json "$4"}; }
    join() { curl -s 127.0.0.1:8080/join --json '{"name":"'$1'","password":"a long password"}'; }
    GAME=a-long-random-game-token MO=a-long-random-moderator-token
    ANN=$(join ann | jq -r .token) BO=$(join bo | jq -r .token)

    api $ANN PUT /friends/bo
    api $BO PUT /friends/ann
    api $GAME POST /scores '{"player":"ann","level":"3","points":1000}'
    ID=$(api $GAME POST /scores '{"player":"bo","level":"3","points":1200}' | jq -r .id)
    api $ANN GET /feed

Ann's feed now has this story, until `api $MO PUT /scores/$ID/strike '{"reason":"cheated"}'`:

    {"kind": "overtaking", "text": "bo passed you on level 3 with 1,200, taking the lead.",
     "at": "2027-01-07T09:00:00.000Z", "player": "bo", "level": "3", "points": 1200,
     "passed": [{"player": "ann", "points": 1000, "is_comeback": false}],
     "took_lead_from": {"player": "ann", "points": 1000}}

## Routes

| Caller | Route | |
|-|-|-|
| Anyone | `POST /join`, `POST /login` | Take `name` and `password`, and return a `token` |
| Anyone | `GET /healthz` | Whether the server is ready |
| Player | `POST /logout` | Ends the session |
| Player | `PUT /friends/:name` | Asks, or accepts. Returns the `status`, `asked` or `friends` |
| Player | `DELETE /friends/:name` | Withdraws, declines or ends it |
| Player | `GET /friends` | Your `friends`, and those you've `asked` |
| Player | `GET /friend-requests` | Those who have asked you, in pages |
| Player | `GET /feed` | Your `stories` |
| Player | `GET /levels/:level/ranking` | You and your friends, by best score |
| Game server | `POST /scores` | Takes `player`, `level` and `points`, and returns the score's `id` |
| Moderator | `GET /levels/:level/scores` | Everyone's personal bests, highest first, in pages |
| Moderator | `GET /players/:name/scores` | All of a player's scores, or one `?level=`'s, in pages |
| Moderator | `PUT /scores/:id/strike` | Takes a `reason` |

A paged list takes `?limit=` (50, up to 200), and `?from=` with the previous page's `next`. An error
looks like `{"error": "unknown_player", "message": "No player has that name."}`. The game server
should send an `Idempotency-Key` header with each score, so that a retry within a day isn't saved
twice.

## Stories

| `kind` | When |
|-|-|
| `overtaking` | A friend went from level with you or behind to strictly ahead, or you did that to them |
| `comeback` | The same, by whichever of you was last overtaken by the other on that level |
| `new_lead` | One friend took first place in your circle from another, even on a level you haven't played |
| `rivalry` | In the last 14 days you've each overtaken the other, with two comebacks or more, on any levels. It has `rival`, `you_passed` and `they_passed` |

A feed has up to ten stories from the last 14 days. NOTES.md says how they're chosen.

## What's proved, and what's tested

Proved, trusting the store's library:
- Given two friends' personal bests on a level, the overtakings that are found are exactly the times
  during their friendship when one went from level or behind to strictly ahead.
- Ranking a list of bests loses none, puts more points first, and gives a tie to the earlier score.
- After every change, the stored personal bests are exactly the unstruck scores that beat all of
  their player's earlier unstruck ones on that level. So a struck score leaves no trace in them.
- No route can make a friendship unless one player asked and the other accepted. It's always mutual,
  and only those two can end it.
- A circle has nobody but its owner and their friends.
- Ten stories are chosen, or all of them if there are fewer.

Checked on every change: only the game server adds a score, only a moderator strikes one, and
nothing else edits or removes one.

Only tested:
- Reading a circle's bests, and turning them into stories: comebacks, leads, rivalries and which are
  still news. Random seasons are compared with a plain model, and whole feeds with those of a world
  where the struck scores were never sent.
- The stories' order and wording, sign-in, and that no route shows a stranger's scores.
- That acknowledged scores and strikes outlast crashes and disk faults, that friendships outlast a
  power loss, and that requests which race agree.

## Size

All scores are kept in memory as well as on disk, at about 400 bytes each. A feed is worked out when
it's read, from its circle's personal bests on the levels that had a new one in the last 14 days. On
four cores, the server took 7,000 scores a second, and a feed took 8 ms for 5,000 bests and 1.5 s
for a million. A strike has to finish in about a second, and one that brought back over 100,000
personal bests took 0.7 s.
