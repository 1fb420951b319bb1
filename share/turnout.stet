// An election with fewer isn't counted, since its figures would show how those people voted.
pub const fewest_ballots = 3
