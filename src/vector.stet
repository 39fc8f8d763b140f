// A position in micrometers, or a force in millinewtons.
pub data Vector { x: i32 = 0, y: i32 = 0, z: i32 = 0 }

pub const zero = Vector {}
