# Notes

## Rules that must always hold
1. An award that's still held never clashes with any other held name, under the matching that their desk was started with, even across a crash or a restart. A desk whose files were cut short is beyond this rule, as README.md says.
2. Nobody is awarded a name that someone who applied earlier could still receive, however quick their review was.
3. I get my highest choice that was approved, unless I withdrew it or it was taken. It's taken if it clashes with a registration, or with the award of someone who applied before me, that wasn't released before I applied. I go without only if that leaves nothing.
4. I'm never awarded a name that the reviewer hasn't approved.
5. A decision that I've been told is never changed or forgotten, and I never lose a name that I hold except by my own release.
6. I wait only while something is really in my way, and I'm told what kind of thing it is.
7. Nobody is left undecided because the desk asked for too many reviews at once.
8. An update never locks a desk out or changes a decision. The desk goes on matching and accepting names, and its rules, as it did when it was started.
9. A released name never goes to someone who applied before the release.
10. The list has exactly the held names.
11. Adding a name never costs me my place in line, or changes the order or the verdicts of my other names.
12. Once my request to add a name has been accepted and answered, the name stays on my list, even across a crash.
13. It's too late for me to add a name that a later applicant was awarded, even if they've released it. If rule 3 makes it taken for me anyway, it's added as taken.
14. Nobody is awarded a name, or found unsuccessful, until every request in a file has been acted on, in order.
15. On a new desk, a space in a spelling matches a gap even if another spelling has just ended on it, or it's typed with punctuation that only earlier groups list. A later group sees just what the earlier ones have left, so a gap that one has removed is gone.
16. A verdict that's printed within 2 seconds of the reviewer's exit, and within the time limit, is never lost.

## Other rules
- One name, or a whole application, can be withdrawn until it's decided. So an applicant "could still receive" every name of theirs that isn't refused, withdrawn or taken, however far down their list it is. A name that they haven't added yet holds nobody up.
- An added name counts from its application's arrival. So it stays `taken` if it was released after that, even if it was added after the release.
- A release reopens no decision. Someone who went without the name, or got a fallback, has to apply again under a new id.
- Only a repeat of the very same `register`, with the same text for its name, repeats its notice. Any other use of its id is a different application.
- A release that arrives with the approval that would award the name is rejected, since the id holds no name yet.
- A rejected request isn't remembered. So a `register`, a `release` or an `add_name` that's sent again later is judged afresh, and may then be accepted.
- A taken name that its applicant goes on to withdraw is shown as `withdrawn`.
- `withdraw_name` on a released award is answered as it was before the release, except that a repeat gets the `released` notice.
- The rules can't change for a desk that has started, because two awarded names might clash under the new ones.
- A review is about one applicant's use of a name, since a family name or a brand may be allowed only to its owner. Two applicants who list the same name each get a review.
- A review that never gives a verdict is tried again and never counts as a refusal, so those behind it keep waiting until the name is withdrawn.
- A notice doesn't name the request that it answers, and adding or withdrawing a fallback leaves a `waiting` notice just as it was. So a sender has to send such a request again after a crash.
- An application is rejected whole, and gets no place in line, if its id is blank or belongs to a different application, if it has no names or lists the very same name twice, or if a name has no words that count. So is one with a control character, or an override of text direction, in its id or a name. Failing those, so is one with a name that mixes alphabets, as README.md says.
- Alphabets are judged before the desk's rules apply, so "Ромашка LLC" mixes them even if "llc" is ignored.
- "№" and "µ" count towards mixing alphabets, as the Latin "No" and the Greek "μ". So an application for "Ромашка №1" or "µTech" is rejected.
- The Turkish "ı" matches "i", since both have the capital "I". A symbol such as "+", or an accent with no letter, separates words as punctuation does, so "C++ Lab" clashes with "C Lab".
- An applicant may list two names that clash with each other, since the reviewer may refuse just one.
- A name is withdrawn by its exact text. Withdrawing every name makes the application unsuccessful, and the id of a closed application can't be used again.
- A notice never reveals another applicant's id or names.
- Requests and verdicts that arrive together get one notice for each application, with its latest standing. A withdrawal wins over an approval that arrives with it. An added name holds up a later applicant whose approval arrives with it, and is in time if it arrives with the loss of my last other name.
- A file is saved as one round, so a crash keeps all of its requests or none. A terminal or a socket counts as a pipe.
- Blank lines are skipped, and rejected lines don't affect the exit code.
- A review is the more promising, the fewer things must fall through before it's needed: the applicant's own higher choices, and earlier applicants who could receive that name. Ties go by arrival. Spare slots go to long shots, and a running review is stopped only if it can no longer matter or takes too long.
- A review with no verdict is retried after 1 s, doubling up to 5 minutes. After five failures in one run it goes behind all the others. An answer of over 64 KB is no verdict.
- A review keeps its slot while what its reviewer started finishes, and its verdict counts only once that has ended. What's left after the 2 seconds, or at the time limit, is killed without warning. A process that the reviewer didn't start, but that holds its output open, is waited for 2 seconds more.
- A reviewer that starts and then runs out of room itself has simply failed. Five such failures can end a run with 3, and a lower `--reviews` avoids them.
- A refusal's reason is all that follows `refused:`, even on later lines.
- A reviewer that's missing or can't be run stops the worker when the first review is due.
- After a crash, a start needs room on the disk for a copy of the desk's history. Without it, the worker exits with 1 and sends no notices.
- A desk is started once its rules are saved. One that was saved without an edition has the first, and is refused if its decisions aren't just those that the first edition gives. A worker that doesn't know a desk's edition exits with 1.
- One worker or list at a time can open a desk. A new worker tells everyone who is waiting where they stand.
- A list opens the desk as a worker does, so it needs to be able to write there, and recovers from a crash in the same way. It exits with 2 on a desk that was never started, and with 1 on one that a worker couldn't open or that lacks its rules or one of its two files.
- Punctuation that's listed in a spelling is literal, so `["abdul", "abd-al"]` doesn't cover "Abd al".
- A spelling that's nothing but a gap doesn't match one that another of its group has just ended on.
- Groups of `same_words` may share their first word.
- Rules are refused if a word is in two groups of `same_words` that begin with different words, if an entry there isn't one word, or if an entry has nothing to match. These reasons come before README.md's check of spellings as whole names, which takes in all of the rules, `same_words` and `ignored_words` too.
