# Times
To take these again, run `stet build bench/main.stet` and then tmp/main. The package's README.md has the worst times known.

## Random records
These are from main.stet. Random records are a hard case, since few of them need the same rungs.

| Records | Conditions | Rungs each | Wanted | Offers | Time |
|-:|-:|-:|-:|-:|-:|
| 10,000 | 5 | 5 | 20 | 3 | 2 ms |
| 1,000,000 | 5 | 5 | 1,000 | 3 | 0.2 s |
| 10,000 | 5 | 1,000 | 100 | 3 | 0.3 s |
| 10,000 | 5 | 100 | 1,000 | 3 | 1.7 s |
| 10,000 | 8 | 30 | 100 | 3 | 5 s |
| 1,000,000 | 10 | 4 | 20 | 3 | 0.5 s |
| 10,000 | 10 | 4 | 20 | 1,000 | 3 s |
| 100,000 | 15 | 4 | 20 | 3 | 1.2 s |
| 10,000 | 20 | 4 | 10 | 3 | 7 s |

## Within limits
These are for `suggest_within`, beside the time that `suggest` took for the same search in that run. A limit on cost that's just too low for a full offer is the hardest.

| Records | Conditions | Rungs each | Wanted | Limit | Offers | Time | `suggest` |
|-:|-:|-:|-:|-|-|-:|-:|
| 1,000,000 | 6 | 5 | 1,000 | 2 conditions | 3 full | 0.24 s | 0.23 s |
| 1,000,000 | 6 | 5 | 1,000 | cost just too low | 3 partial | 0.24 s | 0.23 s |
| 1,000,000 | 6 | 10 | 1,000 | 3 conditions | 3 full | 0.8 s | 0.7 s |
| 1,000,000 | 6 | 10 | 1,000 | cost just too low | 3 partial | 1.0 s | 0.7 s |
| 10,000 | 5 | 1,000 | 100 | cost a little over the cheapest | 3 full | 0.3 s | 0.3 s |
| 10,000 | 5 | 1,000 | 100 | 4 conditions | 3 partial | 0.1 s | 0.3 s |
| 10,000 | 5 | 1,000 | 100 | cost just too low | 3 partial | 0.3 s | 0.3 s |
| 10,000 | 5 | 1,000 | 100 | cost just too low | 100 partial | 1.6 s | 2.5 s |

Records that are close on one ladder just when they're far on the others are harder than random ones. The worst that was found for five ladders of 1,000 rungs, 10,000 records and 100 wanted took 20 s, where `suggest` took 10 s.

## Ties
Where each near miss fails just one condition and each rung costs 1 more than the last, millions of offers tie. These are from test/ties.stet.

| Records | Conditions | Rungs each | Wanted | Limit | Offers | Time |
|-:|-:|-:|-:|-|-|-:|
| 10,000 | 5 | 1,000 | 100 | none | 3 full | 0.2 s |
| 10,000 | 5 | 1,000 | 100 | cost just too low | 3 partial | 2.5 s |
| 200 | 10 | 21 | 20 | none | 3 full | 0.05 s |
| 30 | 30 | 2 | 10 | none | 3 full | 0.01 s |
| 30 | 30 | 2 | 11 | 10 conditions | 3 partial | 0.5 s |

## Featuring
Featuring adds a pass over the featured positions and a few over the near misses, for each offer. These are for 1,000,000 records and 6 conditions of 5 rungs, and include listing each offer's featured records.

| Wanted | Offers | Nothing featured | 100,000 featured |
|-:|-|-:|-:|
| 1,000 | 3 full | 0.23 s | 0.24 s |
| 1,000 | 3 partial | 0.24 s | 0.24 s |
| 500,000 | 26 full | 0.95 s | 1.06 s |
| 500,000 | 100 partial | 2.8 s | 3.1 s |

## Ranges and categories
shoes.stet searches a million shoes with conditions from `ranges` and `categories`, and takes about 0.2 s. Nearly all of that is spent running rungs, so run it after a change to either of those or to lookup.stet.
