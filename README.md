# Power Line Regrowth Dates

An HTTP service that predicts when trees will grow too near power lines, and chooses between
trimming a whole circuit and visiting single spans. SPEC.md has the brief.
