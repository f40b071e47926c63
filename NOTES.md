# Notes

## Rules that must always hold
1. The sizes that I'm given reach the power that I asked for, after the expected dropouts and by the
   test that the plan names. If no size does, I'm told so, and I'm never handed a plan that misses.
   Clustered proportions and rates are the one exception:
   - Without a margin, they're held to within a point.
   - With a margin, their formula can overstate the power. I'm always warned of that, and that false
     passes can be several times as likely as the level.
2. My groups are whole numbers, exactly in my ratio, and made of whole clusters.
3. I'm not asked to enroll more than I need: even where power zigzags, no smaller study of my design
   reaches the power and meets any minimum that I gave. There are two exceptions:
   - A score test that needs over 10,000 in all and wasn't raised. It's at most 2% larger than the
     smallest, the next smaller size falls short, and I'm told that a slightly smaller study may
     exist.
   - Clustered proportions and rates, whose formula errs large to keep rule 1. A very large
     difference gets some clusters more than it needs. With unequal groups they can be much larger
     than they need to be, and I'm always told so.
4. If a larger size was checked and falls short, I'm told.
5. Each adjustment that was made to my study comes with a note.
6. An input that makes no sense is refused by name, and never turned into a number.
7. A correlation that matters to my study is never ignored.
8. If a plan's average over random dropouts is under my target, or wasn't worked out, I'm told.
9. I'm told that my study has too many events only when it has. The one exception is a treatment's
   rate that overflows in `smallest_effect`, as at a control's rate of 8e307.
10. I never get a plan with a margin when the difference that I expect is on or beyond a boundary,
    however likely a false pass is.
11. No plan leaves fewer than my minimum to analyze in either group, after the expected dropouts.

## Other rules
- A ratio is reduced to its lowest terms, so 50:50 is planned as 1:1.
- Observations drop out as often in one group as in the other. A group loses a whole cluster only if
  it would otherwise have more clusters than observations left.
- A t test needs two observations, or two clusters, in each group. With fewer, its power is 0.
- A p-value of exactly alpha is significant.
- An exact test stays exact up to the largest study, however long that takes.
- Clustered proportions and rates are planned with the true standard error, or with the one that
  both groups would have at their overall proportion or rate, if that's larger. Clustered
  proportions of 0 against 1 are always detected, if the test can be run. With a margin, each
  boundary's score standard error at the expected counts is used instead, if that's larger still.
- To detect a difference in clustered proportions or rates, the power is capped by a more cautious
  one if a group has few clusters: at most 6, or twice the natural log of 1 over the one-sided level.
  That one takes 0.4 of an event, times the design effect, off the smaller group's difference. It uses
  the pooled standard error that the test expects, or the true one if that's larger, and gives the
  test's estimate of it Satterthwaite's degrees of freedom.
- Clustered rates are Poisson within a cluster, so an observation's variance is its mean divided by
  1 minus the correlation. The design effect in their note includes that.
- The average over random dropouts errs low, so one that only just reaches the target can be noted as
  under it.
- The curve may go past `max_total`. It stops early only at 10^12 observations or events, or in a
  score test's dip that's still going on 10,000 sizes past twice the answer.
- In text, a power is rounded down to a hundredth of a percent, a difference to the nearest six
  digits, and a margin up to six digits.
