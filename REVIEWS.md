# Reviews
Each review describes the program as it was then. Since these two, their three bugs and gap 2 have been fixed, for matching only on new desks. Gap 9 is closed for a register that's given as a file, and gap 6 is now a rule in NOTES.md. The owner has kept the other gaps as limits.

## 2027-01-09, of c6a6567
One bug was found, in matching. Everything below was seen on the built program.

### Bug: a spelling with a space at both ends is missed straight after another of its group
So two names that clash under the desk's rules are both awarded, with no warning. A new desk accepts these rules:

    {"same_spellings": [[" mohammed ", " mohd "]]}

Send these, with a reviewer that approves both, such as example/review:

    {"type":"apply","id":"a","names":["Mohammed Mohammed Trading"]}
    {"type":"apply","id":"b","names":["Mohammed Mohd Trading"]}

- **The right answer:** a is awarded, and b is `unsuccessful`, with its name `taken`. README.md says that a group "replaces its spellings with its first", and that "a space matches any gap between words", and "Mohd" has a gap on each side. SPEC.md says that no two awarded names ever clash.
- **What it did:** it awarded both, and exited with 0. Yet "Mohd Mohammed Trading" is `taken` by a's name.
- **Another case:** under `[[" ", " co ", " ltd "]]`, an award of "Noor" takes "Noor Co" and "Noor Ltd", but "Noor Co. Ltd." is awarded beside it.

README.md advises `same_words` for whole words, but doesn't rule these out, and the tests use `[" al ", " el "]`. example/rules.json is safe, since its only such spelling, `" and "`, stands for itself.

### Named gaps that could hurt a user, for the owner to decide
1. **A journal that was cut short awards a name again.** With three awards saved and journal.0 cut in half, the worker gave the third name to a new applicant, and exited with 0. A cut between records gets no warning at all. `--list` on such a desk can exit with 0 and leave names out, and a move to a new desk would then lose them.
2. **Punctuation that one group lists stops being a gap for every group,** whichever comes first. Under `[[" al ", " el "]]`, "El Noor" and "El-Noor" clash. Put `["abdul", "abd-al"]` before that group, as README.md advises, and both are awarded.
3. **Look-alikes are awarded side by side.** Under example/rules.json, that's so for "COP" and the Cyrillic "СОР", and for "Noor", "N0or" and "Nօօr", whose Armenian "օ" doesn't count as mixing alphabets. It's also so for "Noor's Cafe", "Noor‘s Cafe" (U+2018) and "Noorʼs Cafe" (U+02BC). "₨" and "℡" count as letters, so "Noor₨" is awarded beside "Noor". A first-edition desk also awards "Noor™", and "Nооr" with Cyrillic "о"s, beside "Noor".
4. **A spelling can undo a clash under `letters`.** With `["m", "mm"]`, both "Dream Maker" and "Dreammaker" are awarded.
5. **Sending a file twice can give a name up for good.** A file with an `apply` and then its `release` has the release rejected, and the name awarded. Sent again, it releases the name. README.md calls any request safe to send again, though it does say that a rejected one is judged afresh.
6. **A name that nobody holds can't always be added.** If b applies after a, wins "Noor" and releases it, a's `add_name` of it is rejected with `"Noor" clashes with an award`. The ticket has no such check. This is the open question in NOTES.md.
7. **One review that never answers holds up everyone behind it** who wants that name, until it's withdrawn. Others are still decided, and the run ends with 3.
8. **Mixed alphabets reject some honest names,** such as "Ромашка LLC", "Ромашка №1" and "µTech".

### What else was tried, with nothing wrong
- 500 drawn sessions of 60 steps against a separate model, with applications, added names, withdrawals, registrations, releases, verdicts in a chosen order, kills and lists. Every standing, rejection and list agreed.
- An added name, a withdrawal or a registration that arrives with a verdict, while the worker is stopped or its output is blocked. A kill while notices go unread, a full or closed output, and a journal that runs out of room.
- A second worker through a link, a folder that's replaced while in use, a missing or empty journal file, a flipped bit all along the journal, the program piped into itself, and a desk made by a first-edition worker.
- Reviewers that hang, fail, leave children behind, print odd bytes or approve only after their time is up. TERM, INT, HUP and KILL during a review.
- A byte order mark, CR LF, repeated JSON keys, bad UTF-8, and about 150 odd names in several scripts.
- Size, with an instant reviewer: an 80 MB name (8 s), 5,000 rivals for one name (4 s), and 100,000 registrations under 22,000 rules (9 s). A rush's time grows about with its square: 10,000 applicants with three names each took 12 s, and 30,000 took 100 s. A slow reviewer would hide that.

## 2027-01-09, a second review, of 1121133
The code hasn't changed, so the bug and the gaps above still stand. This review looked at how input and the reviewer's output are gathered, and at starting up. It found two more bugs. Everything below was seen on the built program.

### Bug 1: requests in one file don't always count as arriving together, and an applicant loses their place for good
Put these in a file **with no line break after the last,** and give it as standard input to a new desk, with example/rules.json and example/review:

    {"type":"apply","id":"a","names":["Falcon"]}
    {"type":"withdraw_name","id":"a","name":"Falcon"}
    {"type":"add_name","id":"a","name":"Noor"}

- **The right answer:** a is awarded "Noor", as happens when the file ends with a line break. NOTES.md says that an added name "is in time if it arrives with the loss of my last other name". It doesn't define "with", but these are neighboring lines of a file that's complete before the worker starts.
- **What it did:** a was `unsuccessful`, line 3 was rejected with `the application is closed`, and the worker exited with 0.
- **A long file does it too, with every line break in place.** Take those three lines for each N from 1 to 5,000, with the id "aN" and the names "Old N" and "New N". With an instant reviewer for the new names, 4,997 were awarded. But a2116, a2531 and a4190 were closed in the same way, though they sent just what the others did.
- **It can also give away an existing company's name.** Let a wait for the review of "Noor", with b approved for it and waiting behind. Send a file with a's `withdraw`, and then a `register` of "Noor". With a last line break, the name is registered, and is `taken` for b. Without one, b is awarded it, and the registration is rejected.

### Bug 2: a reviewer that logs its output through `tee` has its verdicts lost
This reviewer logs in a usual way for a bash script:

    #!/bin/bash
    exec > >(tee -a review.log)
    read -r name
    read -r id
    echo approved

Send 100 applications, each for one name, from "Name 1" to "Name 100", under the rules `{}`.

- **The right answer:** all 100 are awarded, with exit 0. README.md says that the reviewer is "any program" that prints `approved` and exits with 0. This one did just that on all of 1,000 runs by another caller, four at a time.
- **What it did:** in five runs it awarded from 46 to 73 of them. Each run logged about 300 times that "the reviewer printed no verdict", and exited with 3, saying that "the reviewer keeps failing".
- **How often depends on timing.** With `sleep 2` before the `echo`, 6 verdicts were lost, and retries made up for them. With `>(sleep 0.1; tee -a review.log)`, or a Python filter in place of `tee`, every one was lost, and a single application shows it.

### More gaps that could hurt a user, for the owner to decide
9. **Reviews go on while a register is being loaded.** With someone waiting for "Company 100000", and an instant reviewer, a file of 100,000 registrations had that name on its last line. The applicant was awarded it, the existing company was rejected, and the worker exited with 0. README.md doesn't advise loading the register before anyone applies.
10. **After a move to a new desk, an old request isn't safe to send again.** Say a went without "Noor", which was then released. The old desk answers a repeat of a's `apply` with `unsuccessful`, but the new one awards the name. README.md does say that the new desk knows nothing of such ids.

### What else was tried, with nothing wrong
- Three workers and a list racing to start one new desk, 300 times. There was always just one award.
- 400 kills during a desk's first start, and 160 kills of a worker or a list that was reopening 100,000 names after a crash. Every desk reopened with nothing lost. After a crash, losing the journal file that's in use is reported as damage.
- One name awarded and released 20,000 times in one run. The pace and the open files stayed level, and memory reached 9 MB.
- A reviewer that always fails, with 4,000 applicants waiting, and then a run in which it works. All were awarded. A review that ends in time still counts if the worker's output is blocked past its time limit.
- A terminal, a non-blocking socket, closed standard input or error, and an ignored SIGCHLD. Extreme `--reviews` and `--timeout`, odd paths, and rules from a pipe.
- JSON nested a million deep, half a surrogate pair, and Unicode's line separators and direction controls.
