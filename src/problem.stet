// A mistake in an input file, worded for the person who has to mend it.
pub data Problem { message: Text, line: Int? = none }

pub fn Problem.new(take message: Text) -> Problem { Problem { message } }

pub fn Problem.at(take self, line: Int) -> Problem { Problem { message: @message, line } }
