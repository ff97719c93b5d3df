# Reviews

## 2027-01-07, of c11a41a

Three bugs, all in long writes. I found no wrong story, ranking or alert, and no lost data. The
times are from the built server, on four cores.

### Bugs, worst first

**1. One player's long run of scores stops everyone's alerts, for as long as scores keep arriving.**
- Input: bo has 25 friends, who each score 5 on level 1. bo then scores 1, 2, 3 and so on to 900,000
  there. Two other players, ann and cy, sign up after those friends and are friends only with each
  other. On level 2, ann scores 100 and cy 200. While the game sends one score a second for an
  unrelated player, it calls `POST /alerts` with `{}`.
- Right answer: 200, with 26 alerts, or as many as there was time for. README.md says that a long
  call "stops with the alerts that it has, and the other players stay due". The alerts ticket asked
  for under a second with a million scores and 20 friends each.
- What it did: 503 `unavailable` after 16 to 21 s, on all five calls, one of them after a restart.
  Nobody was alerted, not even ann, and each call held up a score for 10 s. With the scores stopped,
  a call worked, in 16 s. So did one with `limit` 1.
- Also seen with 500 friends, 300,000 rising scores and `limit` 200: 503 after 30 s. With 20 friends,
  900,000 scores and no other traffic, a call took 12 s.

**2. A false score that hides a million others can't be struck while the game is running.**
- Input: ann and bo are friends. On level 1, ann scores 5, and bo 1,000,000,000,000 and then 1, 2, 3
  and so on to 1,000,000, strictly in order. While the game sends one score a second for an unrelated
  player, a moderator strikes bo's first score.
- Right answer: 200, and the false score leaves every ranking and feed. README.md says that a strike
  "may take 60 s", that "other writes wait for it", and that one with 1,500,000 rising scores took 9 s.
- What it did: 503 on every try, and each try held up a score for 10 s. The false score stood.

  | Rising scores after it | With one score a second | With no other traffic |
  |-|-|-|
  | 500,000 | 200, in 6 s | not tried |
  | 1,000,000 | 503, after 13 and 15 s | 200, in 16 s |
  | 1,500,000 | 503, after 26 and 31 s | 200, in 32 s |
  | 2,500,000 | 503, after 60 s | 503, after 60 s, even after a restart |

**3. Striking all of a cheater's rising scores takes minutes.**
- Input: bo scores 1, 2, 3 and so on to 20,000 on one level. A moderator's script strikes each in
  turn, which is the only way to remove them.
- Right answer: about 10 s, which is what striking 20,000 equal scores took. None of these strikes
  brings a hidden score back.
- What it did: 398 s oldest first, and 415 s newest first. 5,000 took 26 s and 10,000 took 109 s, so
  twice the scores take four times as long. Other writes wait for each strike.

### For the owner to decide
- **A full server refuses more than scores.** README.md says only that new scores get 507. With
  `STET_MEMORY=64M` and 360,000 scores, `POST /feed/open` also got 507, as did a strike that had 5,000
  scores to bring back, and `POST /login` got 503. Nothing removes a score, so every server gets
  there in the end, and a restart cured none of those three.
- **Alerts can be lost once memory is half full,** as README.md says. The retry of a call with 20
  alerts got 409 `already_done`, and the next call had none of them.
- **A clock that was once ahead silences players until it catches up.** On a simulated clock, ann was
  alerted while it was a year ahead. Two months after it was put right, cy passed her, and a call
  with `{}` gave no alert. The story that was dated in the future was still first in her feed.
- **Striking my latest score moves my arrows,** which is the open question in NOTES.md. ann scores
  100, bo 200 and ann 50, and her ranking is bo (1), ann (2). Once her 50 is struck, it's
  bo (left out), ann (1). I'd keep that, since SPEC.md has a strike leave no trace.
- **A declined player can ask again at once,** any number of times, as NOTES.md says.

### What else I tried, with nothing found
- 240 random seasons of 500 steps, with 2 to 12 players, many ties, strikes, ended friendships,
  visits, alerts and restarts. Every feed, ranking, alert and moderator's page that I read matched a
  model of my own, written from README.md and NOTES.md. Those ran on the real clock, so I tried the
  14-day edge apart, on a simulated one.
- 16 callers at once, with retries and six `kill -9`s. All 22,954 scores were stored once, no alert
  came twice, and previous ranks never had a gap or a repeat.
- Every signed-in route with every kind of caller and with none. About 50 odd names, points at and
  past their limits, odd JSON and reused idempotency keys.
- 502 requests accepted at once (500 succeeded), and the retry of a 170 KB reply of alerts after a
  restart.
- Data from the build before previous ranks, and a second server on the same folder (it's refused).
