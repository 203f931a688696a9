// Keeps a spot's inks under the total limit, without changing its color.

// The part of what a spot asks for that it may have, in units of 2^-31.
pub type Scale = u32 where it <= 1 << 31

// `own` is an ink's part of a spot where it asks for `request`, and all inks ask for `total`.
// That's all of it, or else its proportion of the limit, rounded by under 2 femtoliters.
pub spec fn is_share(own: Int, request: Int, total: Int, limit: Int) -> Bool {
  if total <= limit {
    own == request
  } else {
    0 <= own <= request and (own - 1) * total < request * limit < (own + 2) * total
  }
}

// This is the largest scale at which `total` rounds down to within the limit.
pub spec fn is_scale_for(scale: Int, total: Int, limit: Int) -> Bool {
  total * scale < (limit + 1) << 31
    and if total <= limit { scale == 1 << 31 } else { total * (scale + 1) >= (limit + 1) << 31 }
}

pub proof fn scaling_gives_share(request: u32, total: Int, limit: u32, scale: Scale) {
  require request < 1 << 24, request <= total, is_scale_for(scale, total, limit)
  claim is_share(scaled(request, scale), request, total, limit)

  own = Int(scaled(request, scale))
  if total > limit {
    prove total * request * (scale + 1) < (total * (own + 2)) << 31
  }
}

// Returns the scale for a spot where all inks together ask for `total`. It's the largest at which
// they round down to within the limit, so an ink that's alone gets all of the limit.
pub fn scale_for(total: Int, limit: u32) -> Scale {
  claim is_scale_for(result, total, limit)

  if total <= limit { 1 << 31 } else { u32(((Int(limit) << 31) + ((1 << 31) - 1)) / total) }
}

// Each of a spot's inks is reduced in the same proportion.
pub fn scaled(amount: u32, scale: Scale) -> u32 { u32((u64(amount) * scale) >> 31) }
