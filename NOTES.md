# Notes

## Rules that must always hold
1. An award that's still held never clashes with any other held name, under the matching that their desk was started with, even across a crash or a restart. A desk whose files were cut short is beyond this rule, as README.md says.
2. Nobody is awarded a name that someone who applied earlier could still receive, however quick their review was.
3. I get my highest choice that was approved, unless I withdrew it or it was taken, and never one that wasn't approved. I go without only if that leaves nothing. A name is taken if it clashes with a registration, or with the award of someone who applied before me, that wasn't released before I applied. A released name never goes to anyone who applied before the release.
4. A decision that I've been told is never changed or forgotten, and I never lose a name that I hold except by my own release.
5. I wait only while something is really in my way, and I'm told what kind of thing it is. I'm never left undecided because the desk asked for too many reviews at once.
6. An update never locks a desk out or changes a decision. The desk goes on matching and accepting names, and its rules, as it did when it was started.
7. `--list` gives exactly the held names.
8. Adding a name never costs me my place in line, or changes the order or the verdicts of my other names. Once the request has been accepted and answered, the name stays on my list, even across a crash.
9. It's too late for me to add a name that a later applicant was awarded, even if they've released it. If rule 3 makes it taken for me anyway, it's added as taken.
10. Nobody is awarded a name, or found unsuccessful, until every request in a file has been acted on, in order.
11. On a new desk, a space in a spelling matches any gap that the earlier groups have left, even if another spelling has just ended on it, or it's typed with punctuation that only earlier groups list.
12. A verdict that's printed within 2 seconds of the reviewer's exit, and within the time limit, is never lost.

## Other rules
These are the ones that neither SPEC.md nor README.md gives.

### Applying and withdrawing
- An application is rejected whole, and gets no place in line, if its id is blank or belongs to a different application, if it has no names or lists the very same name twice, or if a name has no words that count. So is one with a control character, or an override of text direction, in its id or a name. Mixed alphabets are the last reason to be checked.
- An applicant may list two names that clash with each other, since the reviewer may refuse just one.
- One name, or a whole application, can be withdrawn until it's decided. So an applicant "could still receive" every name of theirs that isn't refused, withdrawn or taken, however far down their list it is. A name that they haven't added yet holds nobody up.
- A name is withdrawn by its exact text, and is then shown as `withdrawn` even if it was taken. Withdrawing every name makes the application unsuccessful.
- Once an application is closed, its id can't be used again. Even after a release, `withdraw_name` repeats its notice if that name was already refused or withdrawn, and is otherwise rejected.

### Registering and releasing
- Only the very same `register`, with the same text for its name, is a repeat. Any other use of its id is a different application.
- A release reopens no decision. Someone who went without the name, or got a fallback, has to apply again under a new id.
- An added name counts from its application's arrival. So it stays taken if it was released after that, even if it was added after the release.

### Input
- Requests and verdicts that arrive together get one notice for each application, with its latest standing.
- A request goes ahead of the decision that it arrives with. So a withdrawal wins over an approval, and a release of the name that's being approved is rejected. An added name holds up a later applicant who is being approved for it, and is in time if the last other name is being lost.
- A file is saved as one round, so a crash keeps all of its requests or none. A terminal or a socket counts as a pipe.
- Blank lines are skipped, and rejected lines don't affect the exit code.

### Reviews
- A review is about one applicant's use of a name, since a family name or a brand may be allowed only to its owner. Two applicants who list the same name each get a review.
- A review is the more promising, the fewer things must fall through before it's needed: the applicant's own higher choices, and earlier applicants who could receive that name. Ties go by arrival. Spare slots go to long shots, and a running review is stopped only if it can no longer matter, takes too long or prints too much.
- A review with no verdict is retried after 1 s, doubling up to 5 minutes, and after five failures in one run it goes behind all the others. It never counts as a refusal, so those behind it keep waiting until the name is withdrawn.
- An answer of over 64 KB is no verdict. A refusal's reason is all that follows `refused:`, even on later lines.
- A review keeps its slot while what its reviewer started finishes, and its verdict counts only once that has ended. What's left after the 2 seconds, or at the time limit, is killed without warning. A process that the reviewer didn't start, but that holds its output open, is waited for 2 seconds more.
- A reviewer that's missing or can't be run stops the worker when the first review is due.

### Matching
- Alphabets are judged before the desk's rules apply, so "Ромашка LLC" mixes them even if "llc" is ignored. "№" and "µ" count as the Latin "No" and the Greek "μ", so "Ромашка №1" and "µTech" mix them too.
- The Turkish "ı" matches "i", since both have the capital "I". An accent with no letter separates words, as punctuation does.
- A spelling that's nothing but a gap doesn't match one that another of its group has just ended on.
- Rules are refused if a word is in two groups of `same_words` that don't begin with the same word, if an entry there isn't one word, or if an entry has nothing to match. These reasons come before README.md's check of spellings as whole names, which takes in all of the rules, `same_words` and `ignored_words` too.

### Opening a desk
- One worker or list at a time can open a desk. A new worker tells everyone who is waiting where they stand.
- A desk is started once its rules are saved, and until then a list finds no desk.
- A worker that doesn't know a desk's edition exits with 1. A list does too, on any desk that a worker couldn't open, or that lacks its rules or one of its two files.
- A list needs to be able to write in the desk's folder, as a worker does. After a crash, either needs room on the disk for a copy of the desk's history. Without it, it exits with 1 and prints nothing on standard output.
