FLAGGED: no valid order was found, so these are still overloaded
Stack  As drafted
01-05  27,000 kg on BOX501 (pinned), limit 20,000 kg

Stacks
kept      1  valid, and no better order was found
improved  2  reordered for fewer extra lifts
repaired  1  reordered because the draft broke a load limit
flagged   1  no valid order was found

Extra lifts at each port
Port   Unloaded  Draft  Proposed  Saved
SGSIN         4      4         0      4
AEJEA         4      2         2      0
NLRTM         5      0         0      0
Total        13      6         2      4
