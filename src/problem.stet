// Something is wrong with an input. The message is for the user, and says where.
pub data Problem { message: Text }

pub fn problem(take message: Text) -> Problem { Problem { message } }
