# Finding a Thesis Adviser

A relay that pairs a department's thesis students with advisers. Everyone dials in over TCP with their research interests, and the relay runs rounds of short private interviews, in which the students who have had the fewest go first. Students can browse the advisers, ask to meet some, and drop in on one who's idle. Both sides then rank the people they met. The relay runs deferred acceptance, opens a final room for each adviser and their students, and starts more interviews for anyone who's unmatched.

## Running it
Build it with `stet release`, which writes out/main. List the department in a file, with a name, a role (1 student, 2 adviser, 3 chair) and a token on each line, and give each person their token:

    for person in 'ada 1' 'bob 1' 'knuth 2' 'chair 3'; do echo "$person $(openssl rand -hex 16)"; done > people
    out/main --listen 127.0.0.1:7000 --people people --data data

People connect with any line client, such as `nc 127.0.0.1 7000`. The relay doesn't encrypt, so have those on other machines come through SSH or a TLS tunnel. Restart it after editing the people file, and use a new data folder each fall.

Here is ada's side, where `>` marks what she types. The chair sends `START 2 10` once all have joined, and `MATCH` once all have ranked.

    > LOGIN her-token
    OK ada student
    * WELCOME JOIN with your research interests, then see ADVISERS and ASK to meet some, or ask for HELP
    > JOIN algorithms, type theory
    OK
    > ADVISERS type
    - knuth here free=1: algorithms, typesetting
    OK
    > ASK knuth
    OK
    * INTERVIEW 1 600s knuth: algorithms, typesetting
    > SAY knuth I'd like to work on sorting networks.
    OK knuth
    * FROM knuth: Which ones have you tried?
    * ROUND 2 600s
    * RANKING MET lists whom you've met, and RANK takes their names, best first
    > RANK knuth
    OK
    * MATCHED #knuth: ada
    > SAY #knuth When do we start?
    OK knuth

### The people file
Each line needs a name and a token that no other line has, and a role of 1, 2 or 3. A token needs 16 to 506 bytes. Blank lines, and those that begin with `#`, are skipped.

If a line is refused, the relay exits with status 2 and never listens. The error says what's wrong with the first such line, and gives it as `line N`, counting from 1 with the blank lines and comments. For a repeat, that's the later line. It quotes nothing from the file, since a token could be in any column.

The relay can't see these slips:
- **A hashed token that's too short or too long.** In place of a token, a line can have `sha256:` and the token's hash in hex. The relay can't measure such a token, so it's up to you to give it 16 to 506 bytes. A shorter one is accepted, and could be guessed. A longer one is accepted too, but can never log in.
- **A swapped line that's valid as it stands.** If the token could be a name, as 32 hex digits could, and the name has 16 bytes or more, the line is accepted. The name then works as the token, and the token is shown to others as that person's name. Give them a new token when you put the line right.

**A name is one person for as long as the data folder lasts.** A new token keeps all that they had, including their ranking and their requests, so that's how to replace a lost one. Taking someone out of the file erases nothing, so always give a newcomer a name that hasn't been used with that folder.

**A name keeps the role that it joined in.** If it's then listed in another, its login gets `ERR changed_role`. There are two remedies, each followed by a restart:
- Restore the old role in the file, and they carry on with all that they had.
- List them under a new name, in place of the old line. They can keep their token. The new name starts afresh, with no interviews, lists or match, and has to JOIN. `WHO` shows the old one as `left`, and `RELEASE` can undo any match that it had.

## The protocol
A command is one line of UTF-8. Its reply is any number of items, which begin with `- `, and then `OK …` or `ERR word: explanation`. A line that begins with `* ` is a notice, and can come at any time.

| Who | Command | What it does |
|-|-|-|
| Everyone | `LOGIN token` | Has to be the first line |
| | `STATUS`, `HELP`, `QUIT` | Repeats the notices that apply to you, lists your commands, hangs up |
| | `ADVISERS`, `ADVISERS text` | Lists the advisers, or those with a topic that contains the text, as `here` or `away`, with their free places and whether you've `met`. Those who share the most topics with you come first |
| Students and advisers | `JOIN topic, topic…` | Joins, or replaces your interests |
| | `SAY name text` | Talks to your interview partner. The reply names those it was sent to |
| | `SAY #adviser text` | Talks in your final room |
| | `MET` | Lists whom you've met |
| | `RANK name name…` | Replaces your list, best first. `RANK` alone shows it, and `UNRANK` empties it |
| Students | `ASK name name…` | Replaces your private requests to meet up to five advisers, most wanted first. `ASK` alone shows each as `done`, `left`, `full` or `waiting`, and `UNASK` empties the list |
| | `DROPIN` | Begins an interview with an idle adviser for the rest of this round, if you have none in it. It gets `ERR wait` if you can't be given one now |
| Advisers | `PLACES n` | Sets how many students you can take in all. It starts at 1 |
| The chair | `START rounds minutes` | Starts a series of rounds, which then run by the clock |
| | `END round` | Ends that round early |
| | `WHO` | Lists everyone as `here`, `away` or `left` (no longer in the people file), with their interviews, their match, and whether a ranking is due |
| | `MATCH` | Runs a matching, which can't be undone |
| | `RELEASE student` | Undoes that student's match, if `WHO` shows them or their adviser as `left` |

| Notice | Meaning |
|-|-|
| `WELCOME`, `WAITING`, `RANKING` | You haven't joined, the rounds haven't begun, or they're over |
| `INTERVIEW round time-left name: topics` | You're in an interview |
| `ROUND round time-left` | A round is on, and you have no interview in it |
| `FROM name: text`, `ROOM #adviser name: text` | Someone spoke in your interview, or in your final room |
| `MATCHED #adviser: students`, `UNMATCHED`, `TOTALS …` | How the matchings and releases have turned out. The totals go to the chair |
| `BYE reason` | The relay is hanging up |

Requests decide whom a student sees in a round, but never who gets an interview in it. Everyone's first requests are tried before anyone's second, in the order of their turns, and one waits if granting it would cost another student their interview. A request is done once an interview between the two begins after it was sent.

DROPIN chooses among the advisers who are online, have a free place and no interview in this round, and haven't met you since the last matching. It prefers one you've never met, then the most shared topics, then the fewest interviews given, and then goes by name. Requests play no part. To keep turns fair, it passes over an adviser whom a student with fewer interviews than you could drop in on now. The interview then counts like any other.

There's room for 1,000 students and 200 advisers. If all of them meet and rank each other, planning a round takes about 0.1 s, a matching 0.5 s, a DROPIN up to 0.04 s, and the relay 150 to 230 MB at its peak. To let them all in at once, allow it 2,048 open files and 1 GB, since it keeps room for each to fall behind.

## What's proved
The proofs assume that the relay has read each line of the people file and each command correctly, and knows who is online. Those parts are [only tested](#whats-only-tested).

### Matches
- **Each matching is stable.** No student and adviser in it who listed each other would both prefer each other to what they got in it. It takes in the unmatched students and the free places, of those who have joined and are still in the people file. Earlier matches aren't reopened.
- **Each student gets the best adviser** that any stable matching of those people would give them. Deferred acceptance always finishes, MATCH saves all of its result, and no other command matches anyone.
- **Nobody is matched with someone who isn't on their saved list.** A list only changes when its owner sends one, and is then just what they sent. A list is valid exactly when it names different people whom they've met.
- **No adviser exceeds their places,** over all matchings and releases since the data folder was new. Only an adviser changes their own places.
- **A match changes only by the chair's RELEASE of that student.** That's allowed exactly when the people file no longer has both of the two in their roles. It frees that one place, and leaves the other matches, the lists and the rounds alone.

### Interviews
- **Turns are fair.** When a round is planned, an unmatched student who's online sits out only if every adviser whom they could see is busy with a student who has had fewer interviews, or as many and joined first. They could see one who is online, has a free place, and hasn't met them since the last matching. Joining again doesn't change a student's place in line.
- **Nobody is booked twice in a round,** and no command takes away or changes an interview that has begun. Ending a round begins the next, until the series has had its rounds or no pair is left. None is begun during a shutdown.
- **The unmatched get more interviews.** MATCH starts another series if any of them is online along with an adviser who has a free place. That it's as long as the last START asked for isn't proved.
- **Requests never change which students get an interview in the round that's being planned,** and its turns are still fair. They change who has met whom, so they can change who gets one in a later round. They have no part in the rankings or the matching itself. Which requests are granted, and whom the other students see, are only tested.
- **Requests only change when their owner sends new ones,** and are then just what was sent. ASK is allowed exactly when a student who has joined names up to five different advisers who have joined and haven't left, and it saves nothing else. A request is done exactly when the two have an interview that began after it was sent.
- **DROPIN adds one fair interview.** It's for students, and is refused during a shutdown. Otherwise it's allowed exactly when the student is sitting out a round, and could see an idle adviser whom no student sitting out with fewer interviews could see. It pairs them with such an adviser, and leaves the other interviews, the round and the series alone. Which of those advisers is chosen is only tested.

### Privacy
- **Rankings stay private.** As long as the same people are matched, no reply or notice that I get depends on what anyone else's list says. Whether they've sent one, and in which round, isn't hidden, since the chair sees whose is due.
- **Requests stay private.** As long as the same people interview each other, no reply or notice that I get depends on anyone else's requests, or on whether they have any.
- **Rooms are private.** I can speak in just the interview or the final room that I'm in, and my message is addressed to nobody but the members of the room that I named. Whoever I'm interviewing is interviewing me.

The first two also cover commands and notices that are added later. They leave out the checks on each save, which are given the lists but read none. They don't stop anyone from guessing by who is matched, who meets whom, or how long a reply takes. The time that an accepted MATCH takes depends on the rankings, and the chair can measure it, though a refused one never reads them. Whoever can read the data folder can read the rankings and the requests. Whoever can edit the people file, or read a token in it, can log in as that person and read both of their lists.

### Who may do what
- **Only the chair's START, END, MATCH and RELEASE are run.**
- **People act only as themselves.** A login gives the name that the token is listed under, and the role that was loaded for that name. Once I log in again, any line that's then read from my old connection isn't run.
- **Each line of the people file is a different person.** If the file loads, no two lines have the same name or the same token, and each name is loaded with the role on its own line. Splitting the file into lines and columns, and finding the line that a token is on, are only tested.
- **A change only succeeds once it's saved.** The save holds just what its command did, and the clock does nothing but end a round, as END would. That a failed save is answered with `ERR` is only tested.

### What's only tested
The proofs trust Stet's store to do what it says, and don't cover a call that panics. These are only tested:
- Which lines of the people file are valid, that a valid file loads, and that its errors give the right line and quote nothing.
- That a new token keeps what its name had, and that a name keeps its role.
- Parsing commands.
- Who counts as online: that everyone who's connected does, and that someone who has hung up doesn't.
- What replies and notices say, including WHO, TOTALS, ADVISERS and ASK's states, and who is sent each notice.
- That replies, notices and messages arrive, in order, on the right person's connection.
- The clock, the choice among equally fair rounds, and that a round has as many interviews as possible.
- That confirmed requests, drop-ins, rankings, matches and releases survive crashes and power failures.

## The code
- **matching** and **seating** are the two algorithms, with their claims, and **granting** is the part of seating that uses requests. Their lemmas are in src/proofs/.
- **roster**, **schedule**, **requests** and **rankings** are the saved data, which **state** puts together and **commands** changes. Most code only gets its `Public` part, which has no requests or rankings. **cutoffs** says whether either of those was sent before an interview.
- **talk** handles a connection, with **directory** for logins, **people_file** for that file's format, **protocol** for parsing, and **views** and **rooms** for who is told what.
- **schedule** has its parts in src/schedule/. Of those, **fair_turns** says what a fair round is, and **privacy** proves that the views and commands hide the lists and the requests. Neither is run.
- **hub** holds who is online and their outboxes, **news** works out who has to hear of a change, and **timekeeper** ends the rounds.
- test/full_department.py drives the built relay with 1,200 people, and slow/everyone_meets.sh does so for 1,000 rounds.
