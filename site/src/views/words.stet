// Figures and events, as the page tells them.

// Lengths are given in tenths of a millimeter.
pub fn meters(length: Int) -> Text { "{(F64(length) / 10_000.0).to_fixed(1)} m" }

expect meters(166_736) == "16.7 m"
