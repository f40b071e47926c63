# Notes

## Open questions about the spec
- Is it enough for a plan to detect a difference in clustered proportions to come within a point of
  its target? A few tiny or very lopsided ones still miss it by that little, as README.md shows. It's
  taken to be, since closing the gap would need an exact sum over every outcome, or larger plans
  where the owner asked for today's.

## Rules that must always hold
1. The sizes that I'm given reach the power that I asked for, after the expected dropouts and by the
   test that the plan names. The one exception is a clustered study of proportions or rates with a
   margin, whose formula can overstate the power. One without a margin is held to within a point.
2. My groups are whole numbers, exactly in my ratio, and made of whole clusters.
3. I'm not asked to enroll more than I need: no smaller study of my design reaches the power and
   meets any minimum that I gave. There are two exceptions:
   - A score test that needs over 10,000 in all and wasn't raised. It's at most 2% larger than the
     smallest, the next smaller size falls short, and I'm told that a slightly smaller study may
     exist.
   - Clustered proportions and rates, whose formula can err large. With unequal groups they can be
     much larger than they need to be, and I'm always told so.
4. If a larger size was checked and falls short, I'm told.
5. If my target can't be reached, I'm told so, and I'm never handed a plan that misses it.
6. Each adjustment that was made to my study comes with a note.
7. An input that makes no sense is refused by name, and never turned into a number.
8. A correlation that matters to my study is never ignored.
9. If a plan's average over random dropouts is under my target, or wasn't worked out, I'm told.
10. I'm told that my study has too many events only when it has. The one exception is a treatment's
    rate that overflows in `smallest_effect`, as at a control's rate of 8e307.
11. I never get a plan with a margin when the difference that I expect is on or beyond a boundary.
12. No plan leaves fewer than my minimum to analyze in either group, after the expected dropouts.
13. Clustered proportions or rates with a margin always warn me that false passes can be several
    times as likely as the level, and that the power can be too high.

## Other rules
- A study has two independent groups, a control and a treatment, and aims to show a difference,
  non-inferiority or equivalence.
- A difference is planned for Student's t test on means, Fisher's exact test on proportions, or the
  exact conditional test on Poisson rates. Every clustered study is planned for a t test with a design
  effect.
- With a margin, each boundary has a one-sided test, and the power is the chance of rejecting them
  all. The t tests are shifted to the boundary, and unclustered proportions and rates get the score
  test, with its power from exact counts.
- A margin has to be positive and finite, and keep each boundary strictly inside the outcome's range.
  A study that aims to show a difference can't have one, since it would be ignored.
- `smallest_effect` is only for a difference, and `smallest_margin` is only for the other aims. It
  checks any margin that the study has, and then replaces it.
- A margin that doesn't clear the expected difference never counts as reaching the target, however
  likely a false pass is.
- A target is unreachable within `max_total` only if every size up to it falls short, even for a
  score test of over 10,000.
- The test on clusters weights uneven ones, and the plan names it as weighted.
- Observations drop out one by one, at random, and as often in both groups. No whole cluster is lost,
  except that a group never has more clusters than observations left.
- Clustered proportions err large. That keeps rule 1 at the cost of rule 3, since a very large
  difference gets some clusters more than it needs.
- Where power zigzags, the answer is the smallest size that reaches the target.
- Only `plan` takes a minimum. A plan that already meets it is unchanged, and a question that has no
  plan without it fails in the same way with it.
- A minimum that isn't from 1 to 10^12 is refused before any other input is.
- Groups that are raised to a minimum and land in a dip of the zigzag are raised on, to the first
  size that reaches the target. That's so for a score test of any size, so a raised plan never says
  that a smaller study may exist.
- A raised plan's note gives the minimum, and the groups that I'd have enrolled without it.
- If the raised groups don't fit `max_total`, the target is unreachable, and the reason gives the
  minimum and the limit. If groups that meet the minimum do fit, but the raised ones would have too
  many events to count, I'm told that instead.
- The sizes just past the answer are checked one by one, and the rest of the curve is sampled.
- An exact test stays exact up to the largest study, however long that takes.
- A ratio is reduced to its lowest terms, so 50:50 is planned as 1:1.
- A t test needs two observations, or two clusters, in each group. With fewer, its power is 0.
- A p-value of exactly alpha is significant.
- Clustered proportions and rates are planned with the true standard error, or with the one that
  both groups would have at their overall proportion or rate, if that's larger. Clustered
  proportions of 0 against 1 are always detected, if the test can be run. With a margin, each
  boundary's score standard error is used instead, if that's larger still.
- To detect a difference in clustered proportions or rates, the power is capped by a more cautious
  one if a group has few clusters: at most 6, or twice the natural log of 1 over the one-sided level.
  That one takes 0.4 of an event, times the design effect, off the smaller group's difference. It uses
  the pooled standard error that the test expects, or the true one if that's larger, and gives the
  test's estimate of it Satterthwaite's degrees of freedom. With more clusters, nothing is capped.
- Clustered rates are Poisson within a cluster, so an observation's variance is its mean divided by
  1 minus the correlation. The design effect in their note includes that.
- The average over random dropouts errs low, so one that only just reaches the target can be noted as
  under it.
- The curve may go past `max_total`. It stops early only at 10^12 observations or events, or in a
  score test's dip that's still going on 10,000 sizes past twice the answer.
- In text, a power is rounded down to a hundredth of a percent, a difference to the nearest six
  digits, and a margin up to six digits.
