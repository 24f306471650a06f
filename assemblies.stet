// Expands local rules for joining and changing parts into every reachable assembly and reaction.

pub module
