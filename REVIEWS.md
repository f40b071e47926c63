# Reviews

## 2027-01-07, at 950cb90
**One bug was found.** This review looked where the one below didn't. Anything that isn't given is
the default.

### The bug
**A clustered plan to detect a difference in counts can miss its target, by up to 5 points.**

- **Input:** `plan` for rates, control 0, exposure 1, difference 3.1, clusters of 10, correlation 0,
  target 0.95.
- **Right answer:** 30 in each group, which is the first size that reaches 95% by the test that the
  plan names. SPEC.md says that sizes "always reach the requested power". Rules 1 and 5 in NOTES.md say
  so too, and excuse only a study with a margin. README.md says that simulated plans to detect a
  difference reached their power at an alpha of 0.05, which this one has.
- **What it did:** it gave 20 in each group, "with 95.37% power". They have 93.00%. The plan's note
  warns of few events and of a power under 70%, but this study expects 62 events.

To check it by hand: the treatment's two clusters have Poisson counts `a` and `b` with a mean of 31,
and the control's have none. So t is `(a + b) / |a - b|`, and it has to pass 4.303.

| Study, with an exposure of 1 for rates | Target | Plan | Said | True |
|-|-|-|-|-|
| Rates, control 5, difference -4.9, clusters of 10, correlation 0 | 0.99 | 20 and 20 | 99.03% | 97.60% |
| Rates, control 8, difference -7.95, clusters of 5, correlation 0.05 | 0.95 | 10 and 10 | 95.41% | 93.2%* |
| Rates, control 3, difference -2.9, clusters of 50, correlation 0.05, 3:2, alpha 0.01 | 0.9 | 150 and 100 | 90.08% | 86.8%* |
| Rates, control 0, difference 5, clusters of 5, correlation 0, 1:2, alpha 0.005 | 0.8 | 10 and 20 | 80.18% | 76.18% |
| Rates, control 0.1, difference 5.9, clusters of 10, correlation 0, 1:2, alpha 0.001 | 0.8 | 20 and 40 | 80.43% | 75.5%* |
| Proportions, control 0.02, difference 0.28, clusters of 5, correlation 0, one-sided, alpha 0.2 | 0.7 | 10 and 10 | 75.62% | 66.21% |

A true power is a sum over every outcome, or if it's starred, from a million simulated studies with
gamma-Poisson clusters. `smallest_effect` has the bug too. With the first study and a total of 40, it
gives 3.01994 "with 95.00% power", which has 92.63%.

It's rare. Of 67,000 plans, 219 missed by over a point. Those had at most 22 clusters in all, and
mostly one rate that was many times the other. At an alpha of 0.05, only rates missed, and by about 2
points at most. Proportions missed only at a one-sided alpha of 0.2.

### For the owner to decide
1. **A large score test can be a third larger than it needs to be,** where its note says that "a
   slightly smaller study may exist" and README.md says "nearly the smallest". Proportions, control
   0.0002, lower is better, margin 0.0006, expecting -0.0001, 1:2, one-sided, target 0.9: the plan is
   5,035 and 10,070. But 3,734 and 7,468 have 90.32%, and a `max_total` of 15,000 gets that plan.
   Expecting 0 at 1:3, it's 15% too large. Rule 3 excuses this, but doesn't say by how much.
2. **Random dropouts can cost a small clustered study of means 15 points,** and its plan says only that
   they weren't checked. A difference of 2.5 standard deviations, pairs, correlation 0.05, dropout 0.5:
   8 in each group have 82.71%, and 65% on average. README.md names this kind of case.
3. **Exact rates with billions of events take longer than README.md says,** which is "up to about a
   second for 3 million" observations. `smallest_effect` with that total and an exposure of 1 took 3
   seconds at a control's rate of 1,000, 10 at 10,000, and 55 at 300,000.

### What was tried
All of it went through a separate program, which added the package as README.md says.
- 67,000 clustered plans to detect a difference in counts, some of them repeats, against simulated
  studies. They had alphas from 5e-8 to 0.2, targets up to 0.99, and as few as two clusters in a group.
- 480 clustered plans for means with dropouts of up to 0.5, against simulated studies.
- 2,140 score tests of rare events with 10,000 to 100,000 observations, against 300 sizes from half
  the plan to half as much again. 82 were over 3% too large. None without `shortfalls` had a dip of
  over 0.2 points.
- 13,800 smallest effects and margins, or reports that there's none, against `power` at 24 or more
  smaller values. None of those would do. Each answer that was given back to `plan` got a plan, and no
  larger a one if it had up to 10,000 in all. Its text rounded the power, the margin and the difference
  as NOTES.md says.
- 22,000 calls with ratios such as 1,001:1,000 and 1:100,000, clusters of 5,000, alphas down to 1e-30,
  targets up to 0.999999 and dropouts up to 0.9999. None panicked. The only ones that took over 5
  seconds had billions of events, and those that passed 20 seconds were stopped.

## 2027-01-07, at a24dd1c
**No bug was found.** The limits below are deliberate or documented, but could hurt a user.

### What was tried
All of it went through a separate program that imports the package.
- 2,400 unclustered plans, smallest effects and smallest margins, against powers that were worked
  out independently. They had every outcome and aim, ratios up to 19:1, dropouts, minimums, and alphas
  down to 5e-8. All agreed, as did 30 averages over random dropouts.
- 97,000 plans with a known answer, found by trying every size of 10,000 studies. The target and
  `max_total` were only just met, or the minimum was in a dip. Each got the first size that would do.
  At targets of 0.8 and 0.9, no plan without `shortfalls` had a dip.
- 32,000 clustered plans, against simulated studies. Without dropouts, no plan to detect a difference
  was found to miss its target by a point.
- 16,000 calls with rare or very many events and ratios up to 1,000:1, and the edges of `minimum`,
  `max_total`, the dropout and the target. None panicked, and the times fit README.md.

### For the owner to decide
Worst first. Anything that isn't given is the default. The true rates in 1 to 3 are from simulating
the test that the plan names, at least 40,000 times, with beta-binomial clusters for proportions and
gamma-Poisson ones for rates.

1. **Clustered proportions with a margin can pass falsely at three times the level, with no warning.**
   Control 0.02, lower is better, margin 0.05, expecting 0, clusters of 10, correlation 0, 3 control
   to 1 treatment: the plan is 660 and 220, "with a one-sided level of 0.025". At a difference of 0.05,
   `power` gives 2.5% as the chance of a false pass, and the test really passes 7.5% of the time. With
   a control of 0.05 and a correlation of 0.02 it's 4.6%, and 2.8% if the groups are also equal. The
   plan's note warns only that a power can be too high, and README.md warns of false passes only for
   the score test. That one was milder: at worst 3.8% in 566 plans (control 0.1, lower is better,
   margin 0.2, 1:3, which gets 17 and 51), also with no note.
2. **Clustered plans for rare events can enroll far more than they need.** Rates, control 0.01,
   difference 0.02, clusters of 10, correlation 0, 3:1: the plan is 1,980 and 660, with 80.06% power.
   Those really have 91%, and 1,380 and 460 have 81%, so 80 of the 264 clusters aren't needed.
   Proportions, control 0.02, lower is better, margin 0.03, expecting 0, with the same design, get 1,350
   and 450 where 750 and 250 have 82%. This follows the formula in NOTES.md. But NOTES.md excuses rule 3
   only for proportions with a very large difference, and README.md says "several clusters".
3. **Clustered counts with a margin can miss their target by more than README.md's examples, and with
   equal groups, which don't get the new warning.** The large misses all took an extreme margin or
   correlation. Each of these has lower as better:
   - Proportions, control 0.1, margin 0.8, expecting 0.05, clusters of 50, correlation 0.8: 200 in each
     group are said to have 84.40%, and have 70%.
   - Proportions, control 0.05, margin 0.8, expecting 0.2, uncorrelated pairs, target 0.9: 10 in each
     group have 87.5%.
   - Rates, control 0.01, margin 0.05, expecting 0, clusters of 200, correlation 0.8, 1:5, target 0.9:
     41,800 and 209,000 have 87.7%. That one is warned, but rule 1 excuses only a small study.
4. **Random dropouts can cost 16 points where the plan says only that they weren't checked.** Rates,
   control 0, difference 0.01, one-sided, 19:1, dropout 0.1: 3,401 and 179 have 80.01%, and 63.8% on
   average.
5. **A dip can go unreported for very unequal groups.** README.md's example holds: rates, control 0.001,
   difference 0.0042, 1:100, get 1,480 controls and no `shortfalls`, though 1,600 have 79.03%. A minimum
   of 1,600 is rightly raised to 1,644. No such dip was found at ratios from 15 to 40.
6. **A very large exact test takes minutes.** `smallest_effect` for a control of 0.5 took 24 seconds
   with a total of 100 million, and 2 minutes with a billion.
