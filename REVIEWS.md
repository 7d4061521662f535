# Reviews

## 2027-01-08, at 453935b
One bug was found.

### Bug: a name that's listed twice is accepted if one of its roles isn't 1, 2 or 3
**Input.** This people file, in which a second ada's role is mistyped, and a former chair's has been set to 0:

    ada 1 aaaaaaaaaaaaaaaa
    ada 4 bbbbbbbbbbbbbbbb
    knuth 2 cccccccccccccccc
    chair 3 dddddddddddddddd
    chair 0 eeeeeeeeeeeeeeee

The first ada and knuth send `JOIN logic`, and the chair `START 1 10` and `END 1`. Ada sends `RANK knuth`, and knuth `RANK ada`. Then one client sends `LOGIN bbbbbbbbbbbbbbbb`, `RANK` and `UNRANK`, and another `LOGIN eeeeeeeeeeeeeeee` and `MATCH`.

**The right answer.** The relay exits with status 2, as it does if the second line begins `ada 1`, `ada 2` or `bob 4`. NOTES.md says that it doesn't start if two people have the same name, and SPEC.md that rankings stay private.

**What it did.** It started with no warning about the file. The second token got `OK ada student`, hung up on the first ada, was shown her list (`- knuth`) and emptied it. The token with role 0 got `OK chair chair`, and its `MATCH` was run, which left ada unmatched.

### For the owner to decide
These were all seen, but aren't counted as bugs.
- **One silent latecomer can block every DROPIN.** This is the open question in NOTES.md, and it costs more than the one adviser that it names. Ada had had one interview and was sitting out when cy, knuth and liskov joined. Her `DROPIN` got `ERR wait` with both advisers idle, though cy could use only one. It got `OK` once cy had dropped in.
- **A request can cost someone else an interview in a later round.** Ada, bob, hopper and knuth send `JOIN logic`, the chair `START 2 10`, and knuth `QUIT` in round 1. Bob gets two interviews and ada one. If she first sends `ASK knuth`, she gets two and he one. Rule 10 only covers the round that's being planned.
- **A restart can end a series.** If nobody has dialed back in when the interrupted round runs out, the other rounds are dropped. After `START 3 1`, it was time to rank with two of three students never interviewed. The chair can START again.
- **A late ranking loses its place for good.** Knuth sent `RANK ada bob`, and the chair `MATCH` before ada had ranked. Bob got the place, and her later `RANK knuth` couldn't win it. MATCH gives no warning that rankings are due.
- **Two limits in README.md give rankings away.** A four-digit token that was listed by its `sha256:` was guessed in 0.5 s. The lists can be read in data/state.1 with no special tool.
- **A token of over 506 bytes is accepted in the file, but can't log in.** It gets `* BYE that line is too long`, and no upper limit is given anywhere.
- **A few topics that differ only in case aren't shared:** `Maßtheorie` and `MASSTHEORIE`, or the Turkish `İktisat` and `iktisat`. ADVISERS doesn't find one by the other, either.

### What was tried
All of it was on the built relay, over TCP.
- 300 random years of 350 steps, with kills, and people who left the file and came back. The replies and notices all agreed with a separate model.
- Some 25 odd people files, strangers, second logins, control characters, Unicode, the longest lines, half-sent lines, and a partner who never reads.
- Logins, DROPINs and two chairs' END all at once, 25 stops and kills during writes by 40 clients, and rounds by the real clock.
- Data files cut short, damaged or removed, a data folder behind a link or replaced while in use, and two relays on one folder. Nothing was lost without a refusal or a line in the log. A journal that loses its last writes after a kill only gets that line, and the relay starts without them.
- The largest year, by slow/everyone_meets.sh. The slowest command was MATCH, at 1.0 s in a build that wasn't a release.

## 2027-01-08, a second review, at 67d2b51
One more bug was found, a small one. No code has changed since the review above, so its bug is still open.

### Bug: a line with its name and token swapped puts the token in the log
**Input.** This people file:

    9f86d081884c7d659a2feaa0c55ad015 1 ada

**The right answer.** The relay exits with status 2, and its error doesn't have the token. The ticket on short tokens (3a26a63) says that the error names the person, "but never the token". The other four wrong orders of the columns get just a line number, and src/main.tests has "a line whose columns are out of order stops the relay, and its token isn't logged", which doesn't try this order.

**What it did.** It exited with status 2, and logged `error: "9f86d081884c7d659a2feaa0c55ad015" needs a token of at least 16 bytes`. Once the columns were put right, that token logged in as ada and was shown her ranking.

A second error does the same if the name has 16 bytes or more. The line `Zm9vYmFyYmF6cXV4MTIzNA== 1 ada.lovelace-byron` logged `error: the name "Zm9vYmFyYmF6cXV4MTIzNA==" isn't 1 to 32 lower-case letters…`.

### For the owner to decide
These were all seen, but aren't counted as bugs.
- **A name that's given to someone new comes with its ranking and requests.** Ada sent RANK and ASK, and was taken out of the people file. An `ada` who was added later, with another token, was shown both lists. The relay can't tell that from replacing a lost token. So whoever can edit the people file can read anyone's lists, and README.md only warns of the data folder.
- **A wrong role can't be put right once that person has joined.** Knuth was listed as a student, and sent JOIN. With the file corrected, his login got `ERR changed_role: you joined in another role, so ask the chair`, though he'd had no interview. The chair has no command for it, so he needs another name.
- **A student whose interviewer leaves loses that round.** Hopper was taken out of the file during ada's interview. After the restart, ada got `* INTERVIEW 1 600s hopper: logic`, her SAY got `ERR away`, and her DROPIN got `ERR wait` while knuth was idle.
- **The later lines of a pasted message are run as commands.** Hopper pasted `SAY ada Good to meet you.` with a second line, `Join us on Friday, if you can`. That replaced her topics, and ADVISERS showed bob `us on friday, if you can`.
- **A burst in a huge final room cuts off people who are reading.** When 150 students each said 1,000 bytes at once, 22 people got `* BYE you fell too far behind`. Nobody did when 1,000 each said 100 bytes, or five each said 40,000.

### What was tried
All of it was on the built relay, over TCP, and chosen from what the first review doesn't list.
- Data folders written by the builds at 34d5af0, 89ebd5a and 7088c6f, after a kill and after a clean stop. Each opened with the same answers. Going back either worked, or was refused because it would drop the requests.
- Writes and syncs that failed with EIO or ENOSPC during RELEASE and RANK, and syncs that failed as the clock ended a round. Nothing unsaved was announced, and the relay went on once the disk did.
- Syncs of 2 s during a second login, an END and a shutdown, a relay frozen for the length of two rounds, and a new relay taking over by `STET_TAKE_OVER`.
- One token listed both plainly and by its hash, malformed hashes, logging in with a hash, each order of the columns, and the data's permissions under `umask 0`.
- Lines typed over 200 s, clients that close their sending side, commands after QUIT, odd numbers for PLACES, and invisible characters.
- Floods of blank, unknown and 32 KB lines, which held the chair up for 4 ms at most. 15,000 logins leaked no memory or files, and 2,500 strangers with half a line each didn't keep ada out.
- 1,000 students and 100 advisers through 1,996 rounds and a matching, and then a DROPIN from every student at once, before and after 100 more advisers joined. All were answered within 1.2 s, and a restart took 0.3 s.
- Final rooms of 5, 150 and 1,000 students, with up to 60 RELEASEs sent at once.
