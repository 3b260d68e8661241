// Tool life, cutting time and the clock are all exact thousandths of a minute.
pub type Minutes = Decimal(3)

// Minutes late, summed over jobs, in thousandths. Many long jobs would overflow Minutes.
pub type Lateness = i128

pub fn show(minutes: Minutes) -> Text { minutes.text().without_trailing_zeros() }

expect show(12.5) == "12.5"
expect show(120) == "120"
expect show(0) == "0"
