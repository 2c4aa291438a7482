// The shares that a cage's corners have in a point.

pub data Weight { corner: Size, value: F64 }
