# Notes

## Open questions
SPEC.md is a brief, so these were decided without the owner.

- **What can be withdrawn?** One name, or a whole application, until it's decided. So an applicant "could still receive" every name of theirs that isn't refused, withdrawn or taken, however far down their list it is.
- **Can an award be given back?** No. Every decision is final, since later ones were built on it.
- **Can the rules change?** Not for a desk that has started, because two awarded names might clash under the new ones.
- **Is a review about a name, or about one applicant's use of it?** About one applicant's, since a family name or a brand may be allowed only to its owner. Two applicants who list the same name each get a review.
- **What if a review never gives a verdict?** It's tried again and never counts as a refusal, so those behind it keep waiting until the name is withdrawn.

## Rules that must always hold
1. No two awarded names ever clash, even across a crash or a restart.
2. Nobody is given a name that someone who applied earlier could still receive, however quick their review was.
3. I get my highest choice that was approved, unless I withdrew it or it clashes with the award of someone who applied before me. I go without only if that leaves nothing.
4. I'm never given a name that the reviewer hasn't approved.
5. A decision that I've been told is never changed or forgotten.
6. I wait only while something is really in my way, and I'm told what kind of thing it is.
