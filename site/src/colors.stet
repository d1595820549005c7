// The office's signs and the rainmakers' gauges share these, for starting and ending a storm.

pub const started_color: Literal = "#ffd25e"
pub const ended_color: Literal = "#7fe3ff"
