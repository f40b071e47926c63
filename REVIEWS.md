# Reviews

## 2027-01-07, at a24dd1c
**No bug was found.** The limits below are deliberate or documented, but could hurt a user.

### What was tried
All of it went through a separate program that imports the package.
- 2,400 unclustered plans, smallest effects and smallest margins, against powers that were worked
  out independently. They had every outcome and aim, ratios up to 19:1, dropouts, minimums, and alphas
  down to 5e-8. All agreed, as did 30 averages over random dropouts.
- 97,000 plans with a known answer, found by trying every size of 10,000 studies. The target and
  `max_total` were only just met, or the minimum was in a dip. Each got the first size that would do.
  At targets of 0.8 and 0.9, no plan without `shortfalls` had a dip.
- 32,000 clustered plans, against simulated studies. Without dropouts, no plan to detect a difference
  was found to miss its target by a point.
- 16,000 calls with rare or very many events and ratios up to 1,000:1, and the edges of `minimum`,
  `max_total`, the dropout and the target. None panicked, and the times fit README.md.

### For the owner to decide
Worst first. Anything that isn't given is the default. The true rates in 1 to 3 are from simulating
the test that the plan names, at least 40,000 times, with beta-binomial clusters for proportions and
gamma-Poisson ones for rates.

1. **Clustered proportions with a margin can pass falsely at three times the level, with no warning.**
   Control 0.02, lower is better, margin 0.05, expecting 0, clusters of 10, correlation 0, 3 control
   to 1 treatment: the plan is 660 and 220, "with a one-sided level of 0.025". At a difference of 0.05,
   `power` gives 2.5% as the chance of a false pass, and the test really passes 7.5% of the time. With
   a control of 0.05 and a correlation of 0.02 it's 4.6%, and 2.8% if the groups are also equal. The
   plan's note warns only that a power can be too high, and README.md warns of false passes only for
   the score test. That one was milder: at worst 3.8% in 566 plans (control 0.1, lower is better,
   margin 0.2, 1:3, which gets 17 and 51), also with no note.
2. **Clustered plans for rare events can enroll far more than they need.** Rates, control 0.01,
   difference 0.02, clusters of 10, correlation 0, 3:1: the plan is 1,980 and 660, with 80.06% power.
   Those really have 91%, and 1,380 and 460 have 81%, so 80 of the 264 clusters aren't needed.
   Proportions, control 0.02, lower is better, margin 0.03, expecting 0, with the same design, get 1,350
   and 450 where 750 and 250 have 82%. This follows the formula in NOTES.md. But NOTES.md excuses rule 3
   only for proportions with a very large difference, and README.md says "several clusters".
3. **Clustered counts with a margin can miss their target by more than README.md's examples, and with
   equal groups, which don't get the new warning.** The large misses all took an extreme margin or
   correlation. Each of these has lower as better:
   - Proportions, control 0.1, margin 0.8, expecting 0.05, clusters of 50, correlation 0.8: 200 in each
     group are said to have 84.40%, and have 70%.
   - Proportions, control 0.05, margin 0.8, expecting 0.2, uncorrelated pairs, target 0.9: 10 in each
     group have 87.5%.
   - Rates, control 0.01, margin 0.05, expecting 0, clusters of 200, correlation 0.8, 1:5, target 0.9:
     41,800 and 209,000 have 87.7%. That one is warned, but rule 1 excuses only a small study.
4. **Random dropouts can cost 16 points where the plan says only that they weren't checked.** Rates,
   control 0, difference 0.01, one-sided, 19:1, dropout 0.1: 3,401 and 179 have 80.01%, and 63.8% on
   average.
5. **A dip can go unreported for very unequal groups.** README.md's example holds: rates, control 0.001,
   difference 0.0042, 1:100, get 1,480 controls and no `shortfalls`, though 1,600 have 79.03%. A minimum
   of 1,600 is rightly raised to 1,644. No such dip was found at ratios from 15 to 40.
6. **A very large exact test takes minutes.** `smallest_effect` for a control of 0.5 took 24 seconds
   with a total of 100 million, and 2 minutes with a billion.
