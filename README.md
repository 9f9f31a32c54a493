# A Voter's Walk

Walk through a planned polling place as a voter, in a terminal.
