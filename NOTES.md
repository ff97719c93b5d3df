# Notes

## Open questions about the spec
SPEC.md is a short brief. These are the readings that the program takes, for the owner to confirm.

- **Is a player with no score "behind"?** Yes: a first score that beats a friend's best overtakes
  them. But nobody overtakes a friend who has no score on that level.
- **What makes a score "earlier"?** The order in which scores reach this service. The game server
  can't backdate one.
- **Do scores from before a friendship make stories?** No. They count in the ranking, and set the
  mark to beat. Ending a friendship removes its stories, and renewing it doesn't bring them back.
- **Is a higher score always better?** Yes, on every level.
- **Can a strike be undone?** No. The game server can send the score again, as a new one.

## Rules that must always hold
1. I'm told of an overtaking only when someone went from level or behind to strictly ahead.
2. If a friend and I have the same best score, whoever got it first ranks higher.
3. Once a score is struck, every feed and ranking is as it would be had it never been sent.
4. I see only the scores of my own friends, and nobody becomes my friend unless we both agree.
5. Only the game server adds a score, and only a moderator strikes one.
6. A score, a strike or a friendship that was acknowledged is never lost.
7. My feed is short: ten stories at most.
