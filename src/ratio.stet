// A measure that the word list defines, as one column of the results divided by another.
pub data Ratio { dividend: Text, divisor: Text, is_percent: Bool }

pub const no_ratio = "there is no ratio, as its divisor is zero or less"
