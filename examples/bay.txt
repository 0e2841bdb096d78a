# A merchant ship, lost in a bay. Columns run from A in the west, and rows from 1 in the north.

dives 8  # all that the permit allows, including those already made

# The chance that one dive would spot the wreck: sand by the shore, then seagrass, then deep mud.
detection
  100%  80%  80%  60%
   80%  50%  50%  40%
   50%  25%  25%  20%

account 3 The sponge diver's story
  1  4  1  .
  .  2  .  .
  .  .  .  .

account 2 The harbor master's log
  .  .  .  .
  .  1  3  1
  .  1  3  1

account 1 Amphorae in a trawl net
  .  .  .  1
  .  .  1  2
  .  .  .  1

closed D2  # the ferry lane
