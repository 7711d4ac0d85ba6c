// A place on a map, or a step between two. Every map is this many units wide and high.
pub const map_width = 1000.0
pub const map_height = 680.0

pub data Point { x: F64, y: F64 }

pub fn Point.new(x: F64, y: F64) -> Point { Point { x, y } }
