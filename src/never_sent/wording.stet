// A reply shows no numbers, so renumbering a story doesn't change it.

part of wording

import ../never_sent { shifted }

pub proof fn replies_agree(
  real: Story,
  honest: Story,
  reader: Text,
  names: Members,
  unseen: Int,
  unseen2: Int,
  gone: Int,
) {
  require stories.same_story(real, honest, gone), unseen2 == shifted(unseen, gone)
  require tell(real, reader, names, unseen) returns _,
    tell(honest, reader, names, unseen2) returns _
  claim tell(real, reader, names, unseen) == tell(honest, reader, names, unseen2)
}
