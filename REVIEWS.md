# Reviews

## 2027-01-09, of c6a6567
One bug was found, in matching. Everything below was seen on the built program.

### Bug: a spelling with a space at both ends is missed straight after another of its group
So two names that clash under the desk's rules are both awarded, with no warning. A new desk accepts these rules:

    {"same_spellings": [[" mohammed ", " mohd "]]}

Send these, with a reviewer that approves both, such as example/review:

    {"type":"apply","id":"a","names":["Mohammed Mohammed Trading"]}
    {"type":"apply","id":"b","names":["Mohammed Mohd Trading"]}

- **The right answer:** a is awarded, and b is `unsuccessful`, with its name `taken`. README.md says that a group "replaces its spellings with its first", and that "a space matches any gap between words", and "Mohd" has a gap on each side. SPEC.md says that no two awarded names ever clash.
- **What it did:** it awarded both, and exited with 0. Yet "Mohd Mohammed Trading" is `taken` by a's name.
- **Another case:** under `[[" ", " co ", " ltd "]]`, an award of "Noor" takes "Noor Co" and "Noor Ltd", but "Noor Co. Ltd." is awarded beside it.

README.md advises `same_words` for whole words, but doesn't rule these out, and the tests use `[" al ", " el "]`. example/rules.json is safe, since its only such spelling, `" and "`, stands for itself.

### Named gaps that could hurt a user, for the owner to decide
1. **A journal that was cut short awards a name again.** With three awards saved and journal.0 cut in half, the worker gave the third name to a new applicant, and exited with 0. A cut between records gets no warning at all. `--list` on such a desk can exit with 0 and leave names out, and a move to a new desk would then lose them.
2. **Punctuation that one group lists stops being a gap for every group,** whichever comes first. Under `[[" al ", " el "]]`, "El Noor" and "El-Noor" clash. Put `["abdul", "abd-al"]` before that group, as README.md advises, and both are awarded.
3. **Look-alikes are awarded side by side.** Under example/rules.json, that's so for "COP" and the Cyrillic "СОР", and for "Noor", "N0or" and "Nօօr", whose Armenian "օ" doesn't count as mixing alphabets. It's also so for "Noor's Cafe", "Noor‘s Cafe" (U+2018) and "Noorʼs Cafe" (U+02BC). "₨" and "℡" count as letters, so "Noor₨" is awarded beside "Noor". A first-edition desk also awards "Noor™", and "Nооr" with Cyrillic "о"s, beside "Noor".
4. **A spelling can undo a clash under `letters`.** With `["m", "mm"]`, both "Dream Maker" and "Dreammaker" are awarded.
5. **Sending a file twice can give a name up for good.** A file with an `apply` and then its `release` has the release rejected, and the name awarded. Sent again, it releases the name. README.md calls any request safe to send again, though it does say that a rejected one is judged afresh.
6. **A name that nobody holds can't always be added.** If b applies after a, wins "Noor" and releases it, a's `add_name` of it is rejected with `"Noor" clashes with an award`. The ticket has no such check. This is the open question in NOTES.md.
7. **One review that never answers holds up everyone behind it** who wants that name, until it's withdrawn. Others are still decided, and the run ends with 3.
8. **Mixed alphabets reject some honest names,** such as "Ромашка LLC", "Ромашка №1" and "µTech".

### What else was tried, with nothing wrong
- 500 drawn sessions of 60 steps against a separate model, with applications, added names, withdrawals, registrations, releases, verdicts in a chosen order, kills and lists. Every standing, rejection and list agreed.
- An added name, a withdrawal or a registration that arrives with a verdict, while the worker is stopped or its output is blocked. A kill while notices go unread, a full or closed output, and a journal that runs out of room.
- A second worker through a link, a folder that's replaced while in use, a missing or empty journal file, a flipped bit all along the journal, the program piped into itself, and a desk made by a first-edition worker.
- Reviewers that hang, fail, leave children behind, print odd bytes or approve only after their time is up. TERM, INT, HUP and KILL during a review.
- A byte order mark, CR LF, repeated JSON keys, bad UTF-8, and about 150 odd names in several scripts.
- Size, with an instant reviewer: an 80 MB name (8 s), 5,000 rivals for one name (4 s), and 100,000 registrations under 22,000 rules (9 s). A rush's time grows about with its square: 10,000 applicants with three names each took 12 s, and 30,000 took 100 s. A slow reviewer would hide that.
