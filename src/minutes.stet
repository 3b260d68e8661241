// Tool life, cutting time and the clock are all exact thousandths of a minute.
pub type Minutes = Decimal(3)

pub fn show(minutes: Minutes) -> Text { minutes.text().without_trailing_zeros() }

expect show(12.5) == "12.5"
expect show(120) == "120"
expect show(0) == "0"
