// Draws the pages of a picture book as they curl and turn.

pub module
