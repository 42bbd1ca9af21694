# Necklace Swap Puzzle

Turn one bead necklace into another with a few substitution rules, in as few moves as you can.
