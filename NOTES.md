# Notes

## Rules that must always hold
1. I'm told of an overtaking only when someone went from level or behind to strictly ahead.
2. If a friend and I have the same best score, whoever got it first ranks higher.
3. Once a strike is acknowledged, every ranking with its previous ranks, and every feed with its
   order and `is_new`, is as it would be had the score never been sent. None shows half a strike.
4. I see only the scores of my own friends, and nobody becomes my friend unless we both agree.
5. Only the game server makes an account or adds a score, and only a moderator strikes one.
6. A score, a strike, a friendship, a visit or an alert that was acknowledged is never lost.
7. My feed is short: ten stories at most.
8. A rivalry counts only the levels on which we've lately traded places.
9. The previous ranks in a ranking run from 1 upward, with no gap and no repeat. Just after I play a
   level, each of them in my ranking there equals its row's `rank`.
10. I'm alerted to an overtaking once at most, even when calls race, and only while it's still true
    and I haven't seen it. A retry within a day never loses that alert, and no alert affects a feed.
11. No other player's scores, friends or strikes can keep me from an alert that I'm due, within the
    two [limits for huge circles](README.md#limits-for-huge-circles).

## Other rules

Scores and strikes:
- Points are whole numbers from 0 to 999,999,999,999,999, and higher is better on every level.
- A level's name is 1 to 64 ASCII letters, digits, hyphens or underscores, and its case matters.
  Levels aren't declared.
- A score is earlier if it reached this service first. The game server can't backdate one.
- There's no limit on a player's scores, or on reading feeds. Every score is kept for good, and the
  game server is trusted not to pass on a flood.
- A moderator strikes one score at a time, with a reason of up to 500 characters, and the player
  isn't told. Moderators still see the score, with who struck it, when and why. A strike can't be
  undone, and a second changes nothing, but the game server can send the score again as a new one.

Stories:
- A player with no score is behind, so a first score that beats a friend's best overtakes them. But
  nobody overtakes a friend who has no score on that level.
- Scores from before a friendship make no stories. They count in the ranking, and set the mark to
  beat. Ending a friendship removes its stories, and renewing it doesn't bring them back. A former
  friend is left out of my circle's past too, so a score that only they had kept from first place
  may then be told as a new lead.
- A story lists the friends whom I passed with the comebacks first, then by their points from the
  highest down, then by name. Its text names up to three of them, or else two and a count of the
  rest.

Visits and alerts:
- My visits cover all the scores that any of their replies took into account, even if they overlap,
  so one that arrives meanwhile and is missed stays new. A story whose score was covered by a visit
  or an alert stays so, even if a strike only brings it to light afterward.
- A friend's overtaking still waits for me after I draw level, since my feed still tells it.
- Players who were alerted by the same call have gone equally long without an alert. That time and
  the quiet time go by the server's clock, so setting it back makes the quiet time longer. With
  `quiet_seconds` 0 there's none, whatever the clock says.
- The order of alerts has one exception, for rule 11. If a call ran out of time with none, and the
  next finds none in half of its time, it skips to where the last one stopped. Someone whom it skips
  may have become due since they were searched, and then waits for a later call.
- Scores that were stored before the server had alerts raise none, and don't count in `more`.

Accounts and friends:
- A player's name has up to 64 bytes, with no @, slash or invisible character, and its case doesn't
  matter. Accounts can't be renamed or deleted, and a password can't be changed or reset.
- The game server may sign up any number of players. A taken name counts like a wrong password from
  its address, so a long run of them slows its sign-ups down.
- A session lasts 30 days.
- A player has at most 500 friends, and 500 unanswered requests of their own.
- A player can't block another, so someone whose request was declined can ask again at once.
