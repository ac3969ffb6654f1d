# stretches
Compares the labeled ranges that a program found with a hand-checked reference.
