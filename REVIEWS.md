# Reviews

## 2027-01-08, at 453935b
One bug was found.

### Bug: a name that's listed twice is accepted if one of its roles isn't 1, 2 or 3
**Input.** This people file, in which a second ada's role is mistyped, and a former chair's has been set to 0:

    ada 1 aaaaaaaaaaaaaaaa
    ada 4 bbbbbbbbbbbbbbbb
    knuth 2 cccccccccccccccc
    chair 3 dddddddddddddddd
    chair 0 eeeeeeeeeeeeeeee

The first ada and knuth send `JOIN logic`, and the chair `START 1 10` and `END 1`. Ada sends `RANK knuth`, and knuth `RANK ada`. Then one client sends `LOGIN bbbbbbbbbbbbbbbb`, `RANK` and `UNRANK`, and another `LOGIN eeeeeeeeeeeeeeee` and `MATCH`.

**The right answer.** The relay exits with status 2, as it does if the second line begins `ada 1`, `ada 2` or `bob 4`. NOTES.md says that it doesn't start if two people have the same name, and SPEC.md that rankings stay private.

**What it did.** It started with no warning about the file. The second token got `OK ada student`, hung up on the first ada, was shown her list (`- knuth`) and emptied it. The token with role 0 got `OK chair chair`, and its `MATCH` was run, which left ada unmatched.

### For the owner to decide
These were all seen, but aren't counted as bugs.
- **One silent latecomer can block every DROPIN.** This is the open question in NOTES.md, and it costs more than the one adviser that it names. Ada had had one interview and was sitting out when cy, knuth and liskov joined. Her `DROPIN` got `ERR wait` with both advisers idle, though cy could use only one. It got `OK` once cy had dropped in.
- **A request can cost someone else an interview in a later round.** Ada, bob, hopper and knuth send `JOIN logic`, the chair `START 2 10`, and knuth `QUIT` in round 1. Bob gets two interviews and ada one. If she first sends `ASK knuth`, she gets two and he one. Rule 10 only covers the round that's being planned.
- **A restart can end a series.** If nobody has dialed back in when the interrupted round runs out, the other rounds are dropped. After `START 3 1`, it was time to rank with two of three students never interviewed. The chair can START again.
- **A late ranking loses its place for good.** Knuth sent `RANK ada bob`, and the chair `MATCH` before ada had ranked. Bob got the place, and her later `RANK knuth` couldn't win it. MATCH gives no warning that rankings are due.
- **Two limits in README.md give rankings away.** A four-digit token that was listed by its `sha256:` was guessed in 0.5 s. The lists can be read in data/state.1 with no special tool.
- **A token of over 506 bytes is accepted in the file, but can't log in.** It gets `* BYE that line is too long`, and no upper limit is given anywhere.
- **A few topics that differ only in case aren't shared:** `Maßtheorie` and `MASSTHEORIE`, or the Turkish `İktisat` and `iktisat`. ADVISERS doesn't find one by the other, either.

### What was tried
All of it was on the built relay, over TCP.
- 300 random years of 350 steps, with kills, and people who left the file and came back. The replies and notices all agreed with a separate model.
- Some 25 odd people files, strangers, second logins, control characters, Unicode, the longest lines, half-sent lines, and a partner who never reads.
- Logins, DROPINs and two chairs' END all at once, 25 stops and kills during writes by 40 clients, and rounds by the real clock.
- Data files cut short, damaged or removed, a data folder behind a link or replaced while in use, and two relays on one folder. Nothing was lost without a refusal or a line in the log. A journal that loses its last writes after a kill only gets that line, and the relay starts without them.
- The largest year, by slow/everyone_meets.sh. The slowest command was MATCH, at 1.0 s in a build that wasn't a release.
