// The colours of ornament and lettering. All are warm, and all the ice is cold.
pub const red = "#c1121f"
pub const deep_red = "#6e0a12"
pub const gold = "#f7c23c"
pub const old_gold = "#b9811a"
pub const straw = "#f3d68f"
pub const cream = "#fbefd0"
pub const ink = "#3a120c"

// The floor of the ring, and of the key.
pub const night = "#090d29"
