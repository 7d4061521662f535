# Finding a Thesis Adviser

This relay pairs a department's thesis students with advisers each fall. Everyone dials in with their research interests, and it runs rounds of short, private text interviews, in which the students who have had the fewest go first. Both sides then rank the people they met, in private, and the relay works out a stable match: no student and adviser who ranked each other would both rather have each other than what they got. Each adviser gets a final room in which to talk with their students, and anyone who's unmatched gets more interviews.

One person, the chair, runs the fall. Everyone else needs only a token and a line client, such as `nc`.

## Running a fall
### Set it up
Build the relay with `stet release`, which writes out/main. List the department in a file, with a name, a role and a secret token on each line. The role is 1 for a student, 2 for an adviser and 3 for the chair. Then start the relay, with a new data folder for this fall:

    for person in 'ada 1' 'knuth 2' 'chair 3'; do echo "$person $(openssl rand -hex 17)"; done > people
    out/main --listen 127.0.0.1:7000 --people people --data data

The first start says that it has created a journal, and prints two warnings. Neither means that anything is wrong.
- **The one about `DATA_THERE`** says that the folder has no data yet, so the relay is starting with none. Put `DATA_THERE=1` in front of the command for every later start this fall. If the folder is then mistyped or missing, the relay refuses to start, where it would otherwise begin an empty year.
- **The one about `BACKUP_SENT`** says that the relay knows of no backup on another machine, and it's repeated at each start. `stet deploy backup` writes out/backup, which can copy the data while the relay runs. Set `BACKUP_SENT` to the folder where `out/backup send` writes its receipt, or to `none` if you need no backup.

Give each person their own token. They connect with `nc 127.0.0.1 7000`, and log in with it. The relay doesn't encrypt, so have those on other machines come through SSH or a TLS tunnel.

### From the first login to the last match
1. **Everyone joins.** Students and advisers send `JOIN` with their topics, and an adviser who can take more than one student sends `PLACES`. Students can browse the `ADVISERS`, and `ASK` to meet some.
2. **The chair starts the interviews.** Once `WHO` shows that people are here, `START 4 10` runs up to four rounds of ten minutes. Each round pairs those who are online, and they talk with `SAY`. A student who's sitting out can `DROPIN` on an idle adviser. The series ends early if no pair is left who haven't met.
3. **Both sides rank.** `MET` lists whom you've met, and `RANK` takes their names, best first. You can't be matched with anyone you leave off, or at all if you send no ranking. You don't have to be online for the matching.
4. **The chair reads `WHO`, and then sends `MATCH`.** MATCH doesn't wait for a ranking that's due, and it can't be undone. Someone who hasn't ranked yet can lose a place for good, so wait until nobody shows `ranking=due`.
5. **The unmatched go around again.** After a matching, another series starts for the unmatched students and the advisers with free places, who may now meet again. If no such pair is online, the chair has to START it later. They rank again, and the chair sends another MATCH, which leaves the earlier matches as they are.

### An example
Open three terminals, and connect from each. Each line below begins with whose terminal it's in. A `>` marks what they type, and `TOKEN` stands for their token in the people file.

    ada   > LOGIN TOKEN
    ada     OK ada student
    ada     * WELCOME JOIN with your research interests, then see ADVISERS and ASK to meet some, or ask for HELP
    knuth > LOGIN TOKEN
    knuth   OK knuth adviser
    knuth   * WELCOME JOIN with your research interests, or ask for HELP
    chair > LOGIN TOKEN
    chair   OK chair chair
    chair   * WAITING the interviews haven't started

Knuth and ada join, and she finds him and asks to meet.

    knuth > JOIN algorithms, typesetting
    knuth   OK
    ada   > JOIN algorithms, type theory
    ada     OK
    ada   > ADVISERS type
    ada     - knuth here free=1: algorithms, typesetting
    ada     OK
    ada   > ASK knuth
    ada     OK

The chair starts one round of ten minutes, and ends it early once the two have talked.

    chair > START 1 10
    chair   OK
    chair   * ROUND 1 600s
    ada     * INTERVIEW 1 600s knuth: algorithms, typesetting
    knuth   * INTERVIEW 1 600s ada: algorithms, type theory
    ada   > SAY knuth I'd like to work on sorting networks.
    ada     OK knuth
    knuth   * FROM ada: I'd like to work on sorting networks.
    chair > END 1
    chair   OK
    chair   * RANKING WHO shows whose ranking is due, and MATCH runs the matching
    ada     * RANKING MET lists whom you've met, and RANK takes their names, best first
    knuth   * RANKING MET lists whom you've met, and RANK takes their names, best first

The chair waits for both rankings, and then runs the matching.

    ada   > RANK knuth
    ada     OK
    chair > WHO
    chair   - knuth adviser here interviews=1 ranking=due places=1 free=1
    chair   - ada student here interviews=1
    chair   OK
    knuth > RANK ada
    knuth   OK
    chair > MATCH
    chair   OK
    chair   * TOTALS matched=1 unmatched=0 free_places=0
    chair   * RANKING WHO shows whose ranking is due, and MATCH runs the matching
    ada     * MATCHED #knuth: ada
    knuth   * MATCHED #knuth: ada
    ada   > SAY #knuth When do we start?
    ada     OK knuth
    knuth   * ROOM #knuth ada: When do we start?

## Commands and notices
A command is one line of UTF-8. Its reply is any number of items, which begin with `- `, and then `OK …` or `ERR word: explanation`. A line that begins with `* ` is a notice, and can come at any time.

| Who | Command | What it does |
|-|-|-|
| Everyone | `LOGIN token` | Has to be the first line |
| | `STATUS`, `HELP`, `QUIT` | Repeats the notices that apply to you, lists your commands, hangs up |
| | `ADVISERS`, `ADVISERS text` | Lists the advisers, or those with a topic that contains the text, as `here` or `away`, with their free places and whether you've `met`. Those who share the most topics with you come first |
| Students and advisers | `JOIN topic, topic…` | Joins, or replaces your interests |
| | `SAY name text` | Talks to your interview partner. The reply names those it was sent to |
| | `SAY #adviser text` | Talks in your final room |
| | `MET` | Lists whom you've met |
| | `RANK name name…` | Replaces your ranking, best first. `RANK` alone shows it, and `UNRANK` empties it |
| Students | `ASK name name…` | Replaces your private requests to meet up to five advisers, most wanted first. `ASK` alone shows each as `done`, `left`, `full` or `waiting`, and `UNASK` empties the list |
| | `DROPIN` | Begins an interview with an idle adviser for the rest of this round, if you have none in it. It gets `ERR wait` if you can't be given one now |
| Advisers | `PLACES n` | Sets how many students you can take in all. It starts at 1 |
| The chair | `START rounds minutes` | Starts a series of rounds, which then run by the clock |
| | `END round` | Ends that round early |
| | `WHO` | Lists everyone as `here`, `away` or `left` (no longer in the people file), with their interviews, their match, and whether a ranking is due |
| | `MATCH` | Runs a matching, which can't be undone |
| | `RELEASE student` | Undoes that student's match, if `WHO` shows them or their adviser as `left` |

| Notice | Meaning |
|-|-|
| `WELCOME`, `WAITING`, `RANKING` | You haven't joined, the rounds haven't begun, or they're over |
| `INTERVIEW round time-left name: topics` | You're in an interview |
| `ROUND round time-left` | A round is on, and you have no interview in it |
| `FROM name: text`, `ROOM #adviser name: text` | Someone spoke in your interview, or in your final room |
| `MATCHED #adviser: students`, `UNMATCHED`, `TOTALS …` | How the matchings and releases have turned out. The totals go to the chair |
| `BYE reason` | The relay is hanging up |

### Talking
**Each line of a pasted message is a command.** A second line that begins with "Join" replaces your topics, for instance. So send a message as one line, or begin each of its lines with `SAY` and the room.

Talk is never saved, and isn't kept for someone who's away. A client that falls 128 KB behind is disconnected, so a burst of talk in a huge final room can cut off people who are reading, as when 150 students each say 1,000 bytes at once. They can log in again.

### Topics
Two topics are shared if they're the same apart from case and spacing, and a search ignores those too. Case is ignored only letter for letter, so `Économie` is `ÉCONOMIE`, but `Maßtheorie` isn't `MASSTHEORIE`.

### Who meets whom
Requests decide whom a student sees in a round, but never who gets an interview in it. Everyone's first requests are tried before anyone's second, in the order of their turns, and one waits if granting it would cost another student their interview. A request is done once an interview between the two begins after it was sent.

DROPIN chooses among the advisers who are online, have a free place and no interview in this round, and haven't met you since the last matching. It prefers one you've never met, then the most shared topics, then the fewest interviews given, and then goes by name. Requests play no part. To keep turns fair, it passes over an adviser whom a student with fewer interviews than you could drop in on now. The interview then counts like any other.

## Looking after the relay
### Restarts
Restart the relay after you edit the people file. Everything that it has confirmed is kept, even after a crash, apart from talk. Everyone has to log in again.

A round that a restart interrupts keeps its partners, and gets its full time again. If nobody has dialed back in when it runs out, the series ends there, and the chair has to START again.

### When someone leaves
Someone has left once they're taken out of the people file, or listed in another role than they joined in. They take no part in later rounds or matchings, but a match that they had stands until the chair sends `RELEASE` with the student's name.

If you can, make that change while no round is on. A student whose interviewer is taken out of the file loses that round, and can't DROPIN on anyone else during it.

### The people file
Only those in the file can dial in. Each line needs a name and a token that no other line has, and a role of 1, 2 or 3. A name is 1 to 32 lower-case letters, digits, dots, dashes or underscores, and a token needs 16 to 506 bytes. Blank lines, and those that begin with `#`, are skipped.

If a line is refused, the relay exits with status 2 and never listens. The error says what's wrong with the first such line, and gives it as `line N`, counting from 1 with the blank lines and comments. For a repeat, that's the later line. It quotes nothing from the file, since a token could be in any column.

The relay can't see these slips:
- **A hashed token that's too short or too long.** In place of a token, a line can have `sha256:` and the token's hash in hex. The relay can't measure such a token, so it's up to you to give it 16 to 506 bytes. A shorter one is accepted, and could be guessed. A longer one is accepted too, but can never log in.
- **A swapped line that's valid as it stands.** If the token could be a name, as 32 hex digits could, and the name has 16 bytes or more, the line is accepted. The name then works as the token, and the token is shown to others as that person's name. Give them a new token when you put the line right. The tokens from `openssl rand -hex 17` are too long to be names, so a swap of one is always caught.

**A name is one person for as long as the data folder lasts.** A new token keeps all that they had, including their ranking and their requests, so that's how to replace a lost one. Taking someone out of the file erases nothing, so always give a newcomer a name that hasn't been used with that folder.

**A name keeps the role that it joined in.** If it's then listed in another, its login gets `ERR changed_role`. There are two remedies, each followed by a restart:
- Restore the old role in the file, and they carry on with all that they had.
- List them under a new name, in place of the old line. They can keep their token. The new name starts afresh, with no interviews, lists or match, and has to JOIN. `WHO` shows the old one as `left`, and `RELEASE` can undo any match that it had.

### Size and speed
There's room for 1,000 students and 200 advisers. If all of them meet and rank each other, planning a round takes about 0.1 s, a matching 0.5 s, a DROPIN up to 0.04 s, and the relay 150 to 230 MB at its peak. To let them all in at once, allow it 2,048 open files and 1 GB, since it keeps room for each to fall behind.

## What's proved
A proof is checked by the compiler, and holds for every input, while a test only tries some. The rules in this section are proved. The proofs assume that the relay has read each line of the people file and each command correctly, and knows who is online. Those parts are [only tested](#whats-only-tested).

### Matches
- **Each matching is stable.** No student and adviser in it who ranked each other would both prefer each other to what they got in it. It takes in the unmatched students and the free places, of those who have joined and are still in the people file. Earlier matches aren't reopened.
- **Each student gets the best adviser** that any stable matching of those people would give them. The method is deferred acceptance, in which students apply in order and advisers keep their best applicants so far. It always finishes, MATCH saves all of its result, and no other command matches anyone.
- **Nobody is matched with someone who isn't in their saved ranking.** A ranking only changes when its owner sends one, and is then just what they sent. It's valid exactly when it names different people whom they've met.
- **No adviser exceeds their places,** over all matchings and releases since the data folder was new. Only an adviser changes their own places.
- **A match changes only by the chair's RELEASE of that student.** That's allowed exactly when the people file no longer has both of the two in their roles. It frees that one place, and leaves the other matches, the rankings, the requests and the rounds alone.

### Interviews
- **Turns are fair.** When a round is planned, an unmatched student who's online sits out only if every adviser whom they could see is busy with a student who has had fewer interviews, or as many and joined first. They could see one who is online, has a free place, and hasn't met them since the last matching. Joining again doesn't change a student's place in line.
- **Nobody is booked twice in a round,** and no command takes away or changes an interview that has begun. Ending a round begins the next, until the series has had its rounds or no pair is left. None is begun during a shutdown.
- **The unmatched get more interviews.** MATCH starts another series if any of them is online along with an adviser who has a free place. That it's as long as the last START asked for isn't proved.
- **Requests never change which students get an interview in the round that's being planned,** and its turns are still fair. They change who has met whom, so they can change who gets one in a later round. They have no part in the rankings or the matching itself. Which requests are granted, and whom the other students see, are only tested.
- **Requests only change when their owner sends new ones,** and are then just what was sent. ASK is allowed exactly when a student who has joined names up to five different advisers who have joined and haven't left, and it saves nothing else. A request is done exactly when the two have an interview that began after it was sent.
- **DROPIN adds one fair interview.** It's for students, and is refused during a shutdown. Otherwise it's allowed exactly when the student is sitting out a round, and could see an idle adviser whom no student sitting out with fewer interviews could see. It pairs them with such an adviser, and leaves the other interviews, the round and the series alone. Which of those advisers is chosen is only tested.

### Privacy
- **Rankings stay private.** As long as the same people are matched, no reply or notice that I get depends on what anyone else's ranking says. Whether they've sent one, and in which round, isn't hidden, since the chair sees whose is due.
- **Requests stay private.** As long as the same people interview each other, no reply or notice that I get depends on anyone else's requests, or on whether they have any.
- **Rooms are private.** I can speak in just the interview or the final room that I'm in, and my message is addressed to nobody but the members of the room that I named. Whoever I'm interviewing is interviewing me.

The first two also cover commands and notices that are added later. They leave out the checks on each save, which are given the lists but read none. They don't stop anyone from guessing by who is matched, who meets whom, or how long a reply takes. The time that an accepted MATCH takes depends on the rankings, and the chair can measure it, though a refused one never reads them. Whoever can read the data folder can read the rankings and the requests. Whoever can edit the people file, or read a token in it, can log in as that person and read both of their lists.

### Who may do what
- **Only the chair's START, END, MATCH and RELEASE are run.**
- **People act only as themselves.** A login gives the name that the token is listed under, and the role that was loaded for that name. Once I log in again, any line that's then read from my old connection isn't run.
- **Each line of the people file is a different person.** If the file loads, no two lines have the same name or the same token, and each name is loaded with the role on its own line. Splitting the file into lines and columns, and finding the line that a token is on, are only tested.
- **A change only succeeds once it's saved.** The save holds just what its command did, and the clock does nothing but end a round, as END would. That a failed save is answered with `ERR` is only tested.

## What's only tested
The proofs trust Stet's store to do what it says, and don't cover a call that panics. These are only tested:
- Which lines of the people file are valid, that a valid file loads, and that its errors give the right line and quote nothing.
- That a new token keeps what its name had, and that a name keeps its role.
- Parsing commands.
- Who counts as online: that everyone who's connected does, and that someone who has hung up doesn't.
- What replies and notices say, including WHO, TOTALS, ADVISERS and ASK's states, and who is sent each notice.
- That replies, notices and messages arrive, in order, on the right person's connection.
- The clock, the choice among equally fair rounds, and that a round has as many interviews as possible.
- That confirmed requests, drop-ins, rankings, matches and releases survive crashes and power failures.

## The code
- **matching** and **seating** are the two algorithms, with their claims, and **granting** is the part of seating that uses requests. Their lemmas are in src/proofs/.
- **roster**, **schedule**, **requests** and **rankings** are the saved data, which **state** puts together and **commands** changes. Most code only gets the state's `Public` part, which has no requests or rankings. **cutoffs** says whether one of those was sent before an interview.
- **schedule** runs a series of rounds. Its parts in src/schedule/ keep the history, put a student's advisers in order, plan a round, and add a drop-in.
- **talk** handles a connection, with **directory** for logins, **people_file** for that file's format, **protocol** for parsing, and **views** and **rooms** for what each person is shown.
- **hub** holds who is online and their outboxes, **news** works out who has to hear of a change, and **timekeeper** ends the rounds.
- **schedule/fair_turns** says what a fair round is, and **privacy** proves that the views and commands hide the rankings and the requests. Neither is run.
- The tests in src/scenes/ run the whole relay on a simulated network, disk and clock, and one of them plays the example above. test/full_department.py drives the built relay with 1,200 people, and slow/everyone_meets.sh does so for 1,000 rounds.

NOTES.md names the rules that must always hold. To find the main claims behind one that's proved, search src/ for its name.
