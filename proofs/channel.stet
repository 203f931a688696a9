// The volumes that the diffusion counts are the ones that the firing codes really lay.

part of channel

proof fn volumes_are_real(channel: Channel) {
  claim every x in 0..channel.width() { channel.ink_at(x) == channel.diffusion.volumes[x] } by {
    one_head_fires(channel, x, channel.bar.heads.size)
  }

  claim channel.ink_in_row() == channel.diffusion.volumes.sum()
}

proof fn one_head_fires(channel: Channel, x: Int, heads: Int) {
  require 0 <= x < channel.width(), heads >= 0
  claim range_list(0, heads).sum(head => channel.laid_by(head, x))
    == if channel.diffusion.heads[x] < heads { Int(channel.diffusion.volumes[x]) } else { 0 }

  if heads > 0 { one_head_fires(channel, x, heads - 1) }
}
