# Notes

## Open questions
- **Should "№" and "µ" count towards mixing alphabets?** They do, since they're read as the Latin "No" and the Greek "μ". So "Ромашка №1" and "µTech" are rejected. Treating them as symbols would need a new edition.
- **Should a reviewer be able to say that it ran out of room itself?** It can't. One that starts, and then can't start a program of its own, looks like any other that fails, and five such failures can end a run with 3. A lower `--reviews` avoids it.

## Rules that must always hold
1. No two awarded names ever clash, under the matching that their desk was started with, even across a crash or a restart. A desk whose files were cut short is beyond this rule, as README.md says.
2. Nobody is given a name that someone who applied earlier could still receive, however quick their review was.
3. I get my highest choice that was approved, unless I withdrew it or it clashes with the award of someone who applied before me. I go without only if that leaves nothing.
4. I'm never given a name that the reviewer hasn't approved.
5. A decision that I've been told is never changed or forgotten.
6. I wait only while something is really in my way, and I'm told what kind of thing it is.
7. Nobody is left undecided because the desk asked for too many reviews at once.
8. An update never locks a desk out or changes a decision. The desk goes on matching and accepting names, and its rules, as it did when it was started.

## Other rules
- One name, or a whole application, can be withdrawn until it's decided. So an applicant "could still receive" every name of theirs that isn't refused, withdrawn or taken, however far down their list it is.
- An award can't be given back. Every decision is final, since later ones were built on it.
- The rules can't change for a desk that has started, because two awarded names might clash under the new ones.
- A review is about one applicant's use of a name, since a family name or a brand may be allowed only to its owner. Two applicants who list the same name each get a review.
- A review that never gives a verdict is tried again and never counts as a refusal, so those behind it keep waiting until the name is withdrawn.
- A notice doesn't name the request that it answers, and withdrawing a fallback leaves a `waiting` notice just as it was. So a sender has to send such a withdrawal again after a crash.
- An application is rejected whole, and gets no place in line, if its id is blank or belongs to a different application, if it has no names or lists the very same name twice, or if a name has no words that count. So is one with a control character, or an override of text direction, in its id or a name. Failing those, so is one with a name that mixes alphabets, as README.md says.
- Alphabets are judged before the desk's rules apply, so "Ромашка LLC" mixes them even if "llc" is ignored.
- The Turkish "ı" matches "i", since both have the capital "I". A symbol such as "+", or an accent with no letter, separates words as punctuation does, so "C++ Lab" clashes with "C Lab".
- An applicant may list two names that clash with each other, since the reviewer may refuse just one.
- A name is withdrawn by its exact text. Withdrawing every name makes the application unsuccessful, and the id of a closed application can't be used again.
- A notice never reveals another applicant's id or names.
- Requests and verdicts that arrive together get one notice for each application, with its latest standing. A withdrawal wins over an approval that arrives with it.
- Blank lines are skipped, and rejected lines don't affect the exit code.
- A review is the more promising, the fewer things must fall through before it's needed: the applicant's own higher choices, and earlier applicants who could receive that name. Ties go by arrival. Spare slots go to long shots, and a running review is stopped only if it can no longer matter or takes too long.
- A review with no verdict is retried after 1 s, doubling up to 5 minutes. After five failures in one run it goes behind all the others. An answer of over 64 KB is no verdict.
- A refusal's reason is all that follows `refused:`, even on later lines.
- A reviewer that's missing or can't be run stops the worker when the first review is due.
- After a crash, a start needs room on the disk for a copy of the desk's history. Without it, the worker exits with 1 and sends no notices.
- A desk is started once its rules are saved. One that was saved without an edition has the first, and is refused if its decisions aren't just those that the first edition gives. A worker that doesn't know a desk's edition exits with 1.
- One worker at a time can open a desk. A new worker tells everyone who is waiting where they stand.
- Punctuation that's listed in a spelling is literal, so `["abdul", "abd-al"]` doesn't cover "Abd al".
- Groups of `same_words` may share their first word.
- Rules are refused if a word is in two groups of `same_words` that begin with different words, if an entry there isn't one word, or if an entry has nothing to match. These reasons come before README.md's check of spellings as whole names, which takes in all of the rules, `same_words` and `ignored_words` too.
