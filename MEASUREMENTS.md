# Measurements

These figures were measured by hand, in simulated contests, and aren't guarantees. README.md says which of them the tests sample.

## With no correction or withdrawal

Each row comes from 1,000 or more contests.

With no late entries, the gauge counts down from the number of questions that no method can promise to beat. So it's out by as much as your own total differs from that, and if you need more, it waits at "about 1 to go" until the end.

| Entries | The gauge expects | Nine contests in ten took | The widest seen |
|-|-|-|-|
| 20 | 62 | 60 to 62 | 57 to 62 |
| 40 | 160 | 158 to 161 | 154 to 161 |
| 100 | 525 | 523 to 530 | 519 to 533 |
| 200 | 1,246 | 1,244 to 1,254 | 1,239 to 1,258 |

For late entries it counts what halving takes on average, and corrects itself as they're placed. When they join a finished ranking, it's never out by more than the number that joined, and doesn't stick at "about 1 to go". These are the questions from when they arrive.

| Late entries | The gauge expects | Nine contests in ten took | The widest seen | Most that the gauge was out |
|-|-|-|-|-|
| 1 added to a finished 39 | 5 | 5 to 6 | 5 to 6 | 1 |
| 5 added to a finished 35 | 27 | 25 to 28 | 25 to 30 | 3 |
| 15 added to a finished 25 | 76 | 74 to 78 | 72 to 81 | 5 |
| 37 added to a finished 63 | 237 | 233 to 242 | 227 to 247 | 10 |
| 5 added to 35 after 60 answers | 100 | 97 to 103 | 95 to 105 | 5 |

Forty entries took under 164 questions on average in every way of arriving that was tried, and about 161 when each joined a finished ranking.

The gauge can wait at "about 1 to go" when late entries join the sort. With 17 added to 23 after 34 answers, it did so for more than three questions in 60 contests of 200, and for 10 at most.

## After a correction or a withdrawal

These figures are for forty entries, from 1,000 simulated contests each. The gauge's error is averaged over every question from the change on.

| Answers before the change | One slip corrected: answers at the end | Gauge out by | At worst | One entry withdrawn: answers at the end | Gauge out by | At worst |
|-|-|-|-|-|-|-|
| 1 | 159.7 | 0.8 | 5 | 157.9 | 1.9 | 12 |
| 10 | 163.5 | 1.9 | 14 | 158.4 | 1.9 | 15 |
| 20 | 164.5 | 2.1 | 20 | 159.8 | 2.0 | 19 |
| 30 | 163.9 | 2.2 | 21 | 159.5 | 2.0 | 22 |
| 60 | 163.1 | 1.3 | 10 | 158.0 | 1.3 | 8 |
| 100 | 163.1 | 0.8 | 6 | 158.1 | 0.8 | 6 |
| 140 | 163.4 | 0.4 | 6 | 159.1 | 0.3 | 3 |
| All | 163.3 | 0.4 | 4 | 159.7 | Nothing is asked | |

After a change at 20 to 30 answers, the gauge starts several too high, and a contest's worst reading is typically out by 7 to 9.

An early correction or withdrawal costs a large contest more. With neither, 100 entries took 527 answers on average, and 200 took 1,249. These figures are from 200 simulated contests each.

| Entries | Answers before the change | One slip corrected: answers at the end | Gauge out by | At worst | One entry withdrawn: answers at the end | Gauge out by | At worst |
|-|-|-|-|-|-|-|-|
| 100 | 25 | 542 | 5 | 26 | 535 | 5 | 27 |
| 100 | 75 | 547 | 7 | 39 | 542 | 7 | 42 |
| 100 | 150 | 538 | 5 | 29 | 531 | 5 | 29 |
| 100 | 300 | 532 | 2 | 9 | 526 | 2 | 9 |
| 200 | 50 | 1,288 | 12 | 48 | 1,281 | 13 | 49 |
| 200 | 150 | 1,300 | 16 | 53 | 1,292 | 16 | 57 |
| 200 | 300 | 1,280 | 14 | 55 | 1,273 | 14 | 58 |
| 200 | 700 | 1,259 | 3 | 15 | 1,251 | 3 | 16 |

For the newest answer, `u` is cheaper than `a`, since it upsets no pairing. Taking back the 75th answer about 100 entries and giving it again ended at 527 by `u` and 546 by `a`, and the 150th about 200 at 1,249 and 1,299.

After a correction or a withdrawal, a key took 6 ms with 600 entries, and a quarter of a second with 5,000.
