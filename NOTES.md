# Notes

## Rules that must always hold
1. I'm told of an overtaking only when someone went from level or behind to strictly ahead.
2. If a friend and I have the same best score, whoever got it first ranks higher.
3. Once a strike is acknowledged, every ranking, and every feed with its order and `is_new`, is as it
   would be had the score never been sent. None ever shows half a strike.
4. I see only the scores of my own friends, and nobody becomes my friend unless we both agree.
5. Only the game server adds a score, and only a moderator strikes one.
6. A score, a strike, a friendship, a visit or an alert that was acknowledged is never lost.
7. My feed is short: ten stories at most.
8. Only the game server can make an account.
9. A rivalry counts only the levels on which we've lately traded places.
10. I'm alerted to an overtaking once at most, even when calls race, and only while it's still true
    and I haven't seen it. A retry within a day never loses that alert.
11. Alerts have no effect on feeds.
12. The previous ranks in a ranking run from 1 upward, with no gap and no repeat.
13. Just after I play a level, every row's `previous_rank` in my ranking there equals its `rank`.
14. No other player's scores, friends or strikes can keep me from an alert that I'm due.

## Other rules
- A player with no score is behind, so a first score that beats a friend's best overtakes them. But
  nobody overtakes a friend who has no score on that level.
- A score is earlier if it reached this service first. The game server can't backdate one.
- Scores from before a friendship make no stories. They count in the ranking, and set the mark to
  beat. Ending a friendship removes its stories, and renewing it doesn't bring them back.
- A struck score is never my latest, for `previous_rank`. If all of mine were struck, I have none.
- A higher score is better, on every level.
- One score makes one story, however many friends it passes. It's a comeback if any of those is.
- For each friend and level, only the latest overtaking between us is told. The earlier ones may
  still count toward a rivalry.
- For each level, only the score with which the present leader took the lead is told. Being first to
  play a level takes no lead. A lead that I won or lost is told as part of that overtaking.
- A former friend is left out of my circle's past too, so a score that only they had kept from first
  place may then be told as a new lead.
- New stories come before the rest. Each of those two groups goes newest first, after each story
  gets a head start: five days for a rivalry, four for a friend's comeback, three for a friend
  passing me, two for my comeback, one for my passing a friend, and none for a new lead. A tie goes
  to the later score, and between two rivalries, to the rival who signed up first.
- A story lists the friends whom I passed with the comebacks first, then by their points from the
  highest down, then by name. Its text names up to three of them, or else two and a count of the
  rest.
- After three stories about one player's scores, or three rivalries, any more go below the rest of
  their group. The new stories and the others are counted apart.
- A score that arrives while my feed is being opened, and that the reply missed, stays new. If two
  of my visits overlap, I've seen all that either took into account.
- A story stays seen, or covered by an alert, even if a strike only brings it to light afterward.
- A friend's overtaking still waits for me after I draw level, since my feed still tells it.
- Players who were alerted by the same call have gone equally long without an alert.
- If a call for alerts ran out of time with none, and the next finds none in half of its time, it
  skips to where the last one stopped, for rule 14. Someone whom it skips may have become due since
  they were searched, and then waits for a later call. That's the only exception to the order.
- The quiet time goes by the server's clock, so setting that back makes it longer. With
  `quiet_seconds` 0 there's none, whatever the clock says.
- Scores that were stored before the server had alerts raise none, and don't count in `more`. They
  are new in a feed until its reader's first visit.
- A player has at most 500 friends, and 500 unanswered requests of their own.
- A player can't block another, so someone whose request was declined can ask again at once.
- There's no limit on a player's scores, or on reading feeds. Every score is kept for good, and the
  game server is trusted not to pass on a flood.
- Points are whole numbers from 0 to 999,999,999,999,999.
- A level's name is 1 to 64 ASCII letters, digits, hyphens or underscores, and its case matters.
  Levels aren't declared.
- A player's name has up to 64 bytes, with no @, slash or invisible character, and its case doesn't
  matter. Accounts can't be renamed or deleted, and a password can't be changed or reset.
- The game server may sign up any number of players. A taken name counts like a wrong password from
  its address, so a long run of them slows its sign-ups down.
- An account from the days when anyone could sign up still belongs to whoever made it.
- A session lasts 30 days.
- A strike needs a reason of up to 500 characters. Moderators still see the score, with who struck
  it, when and why. Striking it again changes nothing, and the player isn't told.
- A moderator strikes one score at a time, and a strike can't be undone. The game server can send
  the score again, as a new one.
