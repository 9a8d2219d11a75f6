// Referees the responses to a played card, in a game whose players are seldom awake together.

pub module
