// A reply shows no numbers, so renumbering a story doesn't change it.

part of wording

pub proof fn replies_agree(real: Story, honest: Story, reader: Text, names: Members, gone: Int) {
  require stories.same_story(real, honest, gone)
  require tell(real, reader, names) returns _, tell(honest, reader, names) returns _
  claim tell(real, reader, names) == tell(honest, reader, names)
}
