// The size of a person's name tag, in the tree and on the ladder.

pub const card_width = 92.0
pub const card_height = 76.0
pub const card_corner = 9.0
