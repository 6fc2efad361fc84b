// The figures and sentences that the page shows.
import ./water { block }

pub fn meters(level: Int) -> Text { "{level / block}.{(level % block).zero_pad(2)}" }

expect meters(305) == "3.05"
