# Notes

## Open questions about the spec
- **Should one false `:too_many_events` be mended?** For a rate of 8e307 and an exposure of 5e-324,
  `smallest_effect` tries a treatment's rate that rounds to infinity, where `:effect_limit` would be
  right. It's left because refusals were to stay as they are, and no real study comes near it.

## Rules that must always hold
1. The sizes that I'm given reach the power that I asked for, after the expected dropouts.
2. My groups are whole numbers, exactly in my ratio, and made of whole clusters.
3. I'm not asked to enroll more than I need: no smaller study of my design reaches the power.
4. If a larger size was checked and falls short, I'm told.
5. If my target can't be reached, I'm told so, and I'm never handed a plan that misses it.
6. Each adjustment that was made to my study comes with a note.
7. An input that makes no sense is refused by name, and never turned into a number.
8. A correlation that matters to my study is never ignored.
9. If a plan's average over random dropouts is under my target, or wasn't worked out, I'm told.
10. I'm told that my study has too many events only when it has.

## Other rules
- A study has two independent groups, a control and a treatment, and asks whether they differ.
- It's planned for Student's t test on means, Fisher's exact test on proportions, or the exact
  conditional test on Poisson rates. Every clustered study is planned for a t test with a design effect.
- The test on clusters weights uneven ones, and the plan names it as weighted.
- Observations drop out one by one, at random, and as often in both groups. No whole cluster is lost,
  except that a group never has more clusters than observations left.
- Clustered proportions err large. That keeps rule 1 at the cost of rule 3, since a very large
  difference gets some clusters more than it needs.
- Where power zigzags, the answer is the smallest size that reaches the target.
- The sizes just past the answer are checked one by one, and the rest of the curve is sampled.
- An exact test stays exact up to the largest study, however long that takes.
- A ratio is reduced to its lowest terms, so 50:50 is planned as 1:1.
- A t test needs two observations, or two clusters, in each group. With fewer, its power is 0.
- A p-value of exactly alpha is significant.
- Clustered proportions and rates are planned with the true standard error, or with the one that
  both groups would have at their overall proportion or rate, if that's larger. Clustered
  proportions of 0 against 1 are always detected, if the test can be run.
- Clustered rates are Poisson within a cluster, so an observation's variance is its mean divided by
  1 minus the correlation. The design effect in their note includes that.
- The average over random dropouts errs low, so one that only just reaches the target can be noted as
  under it.
- The curve may go past `max_total`. It stops early only at 10^12 observations or events.
- In text, a power is rounded down to a hundredth of a percent, and a difference to the nearest six
  digits.
