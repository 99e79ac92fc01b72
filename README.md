# Outvoted by Your Heads
A terminal game. You are the lion's head of a chimera that's chasing its own runaway tail through a
palace garden, and all three heads vote on every step.
