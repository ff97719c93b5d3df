// A feed is the same without a score that its circle can't see.

part of feed

import ../circle { is_hidden_from }

// The reader gets the very same feed as if the score had never been sent.
pub proof fn replies_agree(
  reader: Text,
  real: State,
  honest: State,
  gone: Int,
  names: Members,
  now: Moment,
) {
  require is_hidden_from(reader, real, honest, gone)
  require reply_to(reader, real, names, now) returns _,
    reply_to(reader, honest, names, now) returns _
  claim reply_to(reader, real, names, now) == reply_to(reader, honest, names, now)

  (unseen, unseen2) = (visits.first_unseen(real, reader), visits.first_unseen(honest, reader))
  stories.stories_agree(reader, real, honest, gone, unseen, unseen2, now)
  found = stories.find(real, reader, unseen, now)
  found2 = stories.find(honest, reader, unseen2, now)
  selection.choices_agree(found, found2, reader, unseen, unseen2, gone)
  (xs, ys) = (selection.choose(found, reader, unseen), selection.choose(found2, reader, unseen2))
  (one, other) = (tell_all(xs, reader, names, unseen), tell_all(ys, reader, names, unseen2))
  prove every i in 0..xs.size { one[i] == other[i] } by {
    wording.replies_agree(xs[i], ys[i], reader, names, unseen, unseen2, gone)
  }
}
