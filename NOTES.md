# Notes

## Open questions about the spec
- **Should small clustered studies of proportions or rates with a margin be planned larger?** They use
  the standard error that the ticket gave, and a few then miss their target, against rule 1. Of 16,000
  simulated plans of up to 400 observations, 21 missed it by over a point, nearly all with unequal
  groups. The worst has a control of 0.1, lower is better, a margin of 0.4, uncorrelated pairs, a
  ratio of 1 to 3 and a target of 70%. It gets 6 and 18, which pass 65% of the time. The formula stays,
  since only a simulation was found to pick those studies out, and each has the note that its power
  is approximate.

## Rules that must always hold
1. The sizes that I'm given reach the power that I asked for, after the expected dropouts and by the
   test that the plan names.
2. My groups are whole numbers, exactly in my ratio, and made of whole clusters.
3. I'm not asked to enroll more than I need: no smaller study of my design reaches the power. The
   one exception is a score test that needs over 10,000 in all. Then the next smaller size falls
   short, and I'm told that a slightly smaller study may exist.
4. If a larger size was checked and falls short, I'm told.
5. If my target can't be reached, I'm told so, and I'm never handed a plan that misses it.
6. Each adjustment that was made to my study comes with a note.
7. An input that makes no sense is refused by name, and never turned into a number.
8. A correlation that matters to my study is never ignored.
9. If a plan's average over random dropouts is under my target, or wasn't worked out, I'm told.
10. I'm told that my study has too many events only when it has. The one exception is a treatment's
    rate that overflows in `smallest_effect`, as at a control's rate of 8e307.
11. I never get a plan with a margin when the difference that I expect is on or beyond a boundary.

## Other rules
- A study has two independent groups, a control and a treatment, and aims to show a difference,
  non-inferiority or equivalence.
- A difference is planned for Student's t test on means, Fisher's exact test on proportions, or the
  exact conditional test on Poisson rates. Every clustered study is planned for a t test with a design
  effect.
- With a margin, each boundary has a one-sided test, and the power is the chance of rejecting them
  all. The t tests are shifted to the boundary, and unclustered proportions and rates get the score
  test, with its power from exact counts.
- A margin has to be positive and finite, and keep each boundary strictly inside the outcome's range.
  A study that aims to show a difference can't have one, since it would be ignored.
- `smallest_effect` is only for a difference, and `smallest_margin` is only for the other aims. It
  checks any margin that the study has, and then replaces it.
- A margin that doesn't clear the expected difference never counts as reaching the target, however
  likely a false pass is.
- A target is unreachable within `max_total` only if every size up to it falls short, even for a
  score test of over 10,000.
- The test on clusters weights uneven ones, and the plan names it as weighted.
- Observations drop out one by one, at random, and as often in both groups. No whole cluster is lost,
  except that a group never has more clusters than observations left.
- Clustered proportions err large. That keeps rule 1 at the cost of rule 3, since a very large
  difference gets some clusters more than it needs.
- Where power zigzags, the answer is the smallest size that reaches the target.
- The sizes just past the answer are checked one by one, and the rest of the curve is sampled.
- An exact test stays exact up to the largest study, however long that takes.
- A ratio is reduced to its lowest terms, so 50:50 is planned as 1:1.
- A t test needs two observations, or two clusters, in each group. With fewer, its power is 0.
- A p-value of exactly alpha is significant.
- Clustered proportions and rates are planned with the true standard error, or with the one that
  both groups would have at their overall proportion or rate, if that's larger. Clustered
  proportions of 0 against 1 are always detected, if the test can be run. With a margin, each
  boundary's score standard error is used instead, if that's larger still.
- Clustered rates are Poisson within a cluster, so an observation's variance is its mean divided by
  1 minus the correlation. The design effect in their note includes that.
- The average over random dropouts errs low, so one that only just reaches the target can be noted as
  under it.
- The curve may go past `max_total`. It stops early only at 10^12 observations or events, or in a
  score test's dip that's still going on 10,000 sizes past twice the answer.
- In text, a power is rounded down to a hundredth of a percent, a difference to the nearest six
  digits, and a margin up to six digits.
