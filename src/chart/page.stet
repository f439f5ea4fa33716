// What all the parts of the chart share.

// The plot runs between these, and the heading and the caption line up with it.
pub const left = 64.0
pub const right = 980.0

pub const deadline_color = "#5b3a9b"

pub fn px(length: F64) -> Text { length.to_fixed(1) }
