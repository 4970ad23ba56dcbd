Changed stacks, and their extra lifts
Stack  Result    Draft  Proposed  Ordering            From the bottom up
01-02  improved      3         0  unloading           BOX203 BOX202 BOX201
01-03  improved      3         1  unloading, bearing  BOX302 BOX303 BOX301
01-04  repaired      0         1  unloading, bearing  BOX402 BOX401

Conflicts: unloading order would take fewer extra lifts, but breaks a load limit
Stack  Unloading  Proposed  Heavy low  Unloading order would put
01-03          0         1          3  54,000 kg on BOX303, limit 30,000 kg
01-04          0         1          1  22,000 kg on BOX401, limit 10,000 kg

FLAGGED: no valid order was found, so these are still overloaded
Stack  As drafted
01-05  27,000 kg on BOX501 (pinned), limit 20,000 kg

Stacks
kept      1  valid, and no better order was found
improved  2  reordered for fewer extra lifts
repaired  1  reordered because the draft broke a load limit
flagged   1  no valid order was found

Extra lifts at each port
Port   Unloaded  Draft  Proposed  Saved
SGSIN         4      4         0      4
AEJEA         4      2         2      0
NLRTM         5      0         0      0
Total        13      6         2      4
