# conditions

Boolean conditions over attributes with finite sets of values, kept as short lists of alternatives.
