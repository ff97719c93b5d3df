# Reviews

## 2027-01-07, of c11a41a

Three bugs, all in long writes. I found no wrong story, ranking or alert, and no lost data. The
times are from the built server, on four cores.

### Bugs, worst first

**1. One player's long run of scores stops everyone's alerts, for as long as scores keep arriving.**
- Input: bo has 25 friends, who each score 5 on level 1. bo then scores 1, 2, 3 and so on to 900,000
  there. Two other players, ann and cy, sign up after those friends and are friends only with each
  other. On level 2, ann scores 100 and cy 200. While the game sends one score a second for an
  unrelated player, it calls `POST /alerts` with `{}`.
- Right answer: 200, with 26 alerts, or as many as there was time for. README.md says that a long
  call "stops with the alerts that it has, and the other players stay due". The alerts ticket asked
  for under a second with a million scores and 20 friends each.
- What it did: 503 `unavailable` after 16 to 21 s, on all five calls, one of them after a restart.
  Nobody was alerted, not even ann, and each call held up a score for 10 s. With the scores stopped,
  a call worked, in 16 s. So did one with `limit` 1.
- Also seen with 500 friends, 300,000 rising scores and `limit` 200: 503 after 30 s. With 20 friends,
  900,000 scores and no other traffic, a call took 12 s.

**2. A false score that hides a million others can't be struck while the game is running.**
- Input: ann and bo are friends. On level 1, ann scores 5, and bo 1,000,000,000,000 and then 1, 2, 3
  and so on to 1,000,000, strictly in order. While the game sends one score a second for an unrelated
  player, a moderator strikes bo's first score.
- Right answer: 200, and the false score leaves every ranking and feed. README.md says that a strike
  "may take 60 s", that "other writes wait for it", and that one with 1,500,000 rising scores took 9 s.
- What it did: 503 on every try, and each try held up a score for 10 s. The false score stood.

  | Rising scores after it | With one score a second | With no other traffic |
  |-|-|-|
  | 500,000 | 200, in 6 s | not tried |
  | 1,000,000 | 503, after 13 and 15 s | 200, in 16 s |
  | 1,500,000 | 503, after 26 and 31 s | 200, in 32 s |
  | 2,500,000 | 503, after 60 s | 503, after 60 s, even after a restart |

**3. Striking all of a cheater's rising scores takes minutes.**
- Input: bo scores 1, 2, 3 and so on to 20,000 on one level. A moderator's script strikes each in
  turn, which is the only way to remove them.
- Right answer: about 10 s, which is what striking 20,000 equal scores took. None of these strikes
  brings a hidden score back.
- What it did: 398 s oldest first, and 415 s newest first. 5,000 took 26 s and 10,000 took 109 s, so
  twice the scores take four times as long. Other writes wait for each strike.

### For the owner to decide
- **A full server refuses more than scores.** README.md says only that new scores get 507. With
  `STET_MEMORY=64M` and 360,000 scores, `POST /feed/open` also got 507, as did a strike that had 5,000
  scores to bring back, and `POST /login` got 503. Nothing removes a score, so every server gets
  there in the end, and a restart cured none of those three.
- **Alerts can be lost once memory is half full,** as README.md says. The retry of a call with 20
  alerts got 409 `already_done`, and the next call had none of them.
- **A clock that was once ahead silences players until it catches up.** On a simulated clock, ann was
  alerted while it was a year ahead. Two months after it was put right, cy passed her, and a call
  with `{}` gave no alert. The story that was dated in the future was still first in her feed.
- **Striking my latest score moves my arrows,** which is the open question in NOTES.md. ann scores
  100, bo 200 and ann 50, and her ranking is bo (1), ann (2). Once her 50 is struck, it's
  bo (left out), ann (1). I'd keep that, since SPEC.md has a strike leave no trace.
- **A declined player can ask again at once,** any number of times, as NOTES.md says.

### What else I tried, with nothing found
- 240 random seasons of 500 steps, with 2 to 12 players, many ties, strikes, ended friendships,
  visits, alerts and restarts. Every feed, ranking, alert and moderator's page that I read matched a
  model of my own, written from README.md and NOTES.md. Those ran on the real clock, so I tried the
  14-day edge apart, on a simulated one.
- 16 callers at once, with retries and six `kill -9`s. All 22,954 scores were stored once, no alert
  came twice, and previous ranks never had a gap or a repeat.
- Every signed-in route with every kind of caller and with none. About 50 odd names, points at and
  past their limits, odd JSON and reused idempotency keys.
- 502 requests accepted at once (500 succeeded), and the retry of a 170 KB reply of alerts after a
  restart.
- Data from the build before previous ranks, and a second server on the same folder (it's refused).

## 2027-01-07, a second review, of 62e11ca

Two bugs, and neither needs a flood of scores from one player. The first is akin to bug 1 above, but
`limit` 1 doesn't get past it. The code hasn't changed, so the three above are still open. I looked
at large circles of ordinary players, feeds under load and with less memory, damaged files and page
cursors. The times are from the built server, on four cores.

### Bugs, worst first

**1. One ordinary strike can stop everyone's alerts at any `limit`, and then scores are refused.**
- Input: 300 players each send one random score on each of 1,000 levels, and one of them also sends
  a false 999,999,999. Then they all become friends with each other. None has opened a feed. A
  moderator strikes the false score. ann and cy signed up after the 300, and are friends only with
  each other. ann scores 100 and cy 200. While the game sends one score a second for an unrelated
  player, it calls `POST /alerts`.
- Right answer: 200, with ann's alert. Nobody else is due one, since scores from before a friendship
  make no stories. README.md allows one slower call, which "stops with the alerts that it has".
- What it did: 503 `unavailable` after 12 to 14 s, twice with `limit` 1 and once with `{}`, all after
  a restart. Before the strike, a call took 1 ms. Only a call with the scores stopped cleared it.
- The alerts ticket says that the game asks every few seconds. With a call every 5 s for a minute,
  not waiting for the last reply, all 12 got 503. In the two minutes that they took, a sender of one
  score at a time got only four stored, and **two more got 503 after 30 s**.
- Also seen with no strike or false score. If the 300 become friends before they play, a call with
  `limit` 200 gets 503, after 20 s and again after 27 s. There, `limit` 50 worked, in 7 s.

**2. A player with many friends loses her feed on an idle server that still has room for scores.**
- Input: with `STET_MEMORY=1G`, 10,000 players with 20 friends each send one random score on each of
  100 levels. ann befriends 500 of them, and she and they play 500 more levels once each. The game
  then sends scores of 0 on level 1 for random players, which add nothing to any feed. With no other
  request running, ann reads her feed.
- Right answer: 200, with ten stories. README.md says that a feed "may use 2 GB and 30 s", and warns
  of an error only "while the server is busy with others like it". With no memory limit, hers takes
  0.35 s and about 150 MB.
- What it did: it failed on every try once about 60% of the memory was in use, though scores still
  got 201. A restart didn't help, and nothing removes a score. A feed with 20 friends still worked.

  | Scores stored | Memory in use | `GET /feed` | `POST /feed/open` |
  |-|-|-|-|
  | 1,500,000 | 590 MB | 200 | 200 |
  | 1,750,000 | 630 MB | 503, "too much long-running work is in progress" | 200 |
  | 2,000,000 | 660 MB | that, or 500 `over_cpu` after 250 ms | 500 `unsure` |

- Also seen with README.md's own largest feed, a million stories in "3.5 s and 1 GB", whose scores
  take 420 MB. `GET /feed` got 503 every time with `STET_MEMORY` at 2G or 2500M, and worked at 3G.

### For the owner to decide
- **A data file that's cut short is only refused after a clean stop.** I stored 300 scores, used
  `kill -9` and cut the journal in half, as an unfinished copy of a running server's folder might.
  It started with 138 scores, and logged only that it had removed 169 bytes. README.md says nothing
  of how to make a backup.
- **A player who misses the reply to `POST /feed/open` misses what was new.** ann's connection closed
  before she read it. Her retry, with the same `Idempotency-Key`, had all ten stories as not new.
  README.md does say that a player's key is ignored.
- **An idempotency key belongs to one of the game's tokens.** With two names in `GAME_TOKENS`, as
  when a token is being replaced, a score that was retried under the other was stored twice. A call
  for alerts that was retried that way got none of the first reply's alerts.
- **A session can end before its 30 days,** which NOTES.md doesn't mention. A player keeps 20, so
  after cy logged in 25 times, the token that the game got from `POST /join` gave 401.
- **`POST /join` has rules for passwords that no page here gives.** It refuses one that's under 8
  characters, is common or is the player's name.
- **`GET /healthz` says `ok` just after a write has failed** for want of room on disk, or because
  the data folder was removed.

### What else I tried, with nothing found
- A journal that was emptied, removed or had a bit changed, after a clean stop and after `kill -9`:
  the server refused to start. One that was replaced while in use or couldn't grow: writes were
  refused, and every acknowledged score was there after a restart. A folder behind a link worked.
- Up to 64 large feeds at once, with 4 GB. The server stayed up, and other players' scores and small
  feeds all succeeded within half a second.
- Alerts for all of 10,000 players with 20 friends each and a million scores, while more arrived.
  There were 10,000, and no call took over 0.2 s.
- Another player's page cursor, another list's, and broken ones. None showed anyone else's rows.
- The retry of an empty reply of alerts, after a story had begun to wait and after `kill -9`.
- Data from a build before alerts (cd6024e), which kept its rankings, scores, strikes, friends and
  sessions, and raised no old alerts. That build then refused the upgraded data.
- About 45 names that resemble paths or escapes, or differ by case in other scripts. Each was either
  refused at sign-up, or could be befriended, given a score and found by a moderator.
- A stranger guessing passwords from the game's address, which only slowed sign-ups to 2 s each.
