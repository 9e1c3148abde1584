# Ben's handheld is lost, written off, and found again.
rangers anna ben

note anna waterhole okaukuejo low
note anna fence old-boma sagging
meet anna ben
meet ben station

# Ben makes two more notes before he drops it in the veld.
day 2
note ben fence north-cutline cut by elephants
note ben fence old-boma down

# The old boma is taken off the round, but nobody can trim the news: Ben hasn't seen it.
day 9
note anna waterhole okaukuejo dry
delete anna fence old-boma
meet anna station crash 1
meet anna station
status

retire ben
meet station anna
status

# It's found. Only the station can take it back, and a broken link just delays that.
day 30
meet ben anna
meet ben station break 2
meet ben station
meet ben anna
meet anna station
status
report ben
