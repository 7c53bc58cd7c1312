// Ids are random, so that two tabs don't give the same one to different things.

// With 48 bits, the odds that a new id matches one of a full show's 200 are under one in a
// trillion. It also stays under 2^53, beyond which JSON can't be trusted with a number.
pub fn new_id() -> Int { Random.below(1 << 48) }
