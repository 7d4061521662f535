# Notes

## Rules that must always hold
1. **Stable.** In each matching, no student and adviser who ranked each other would both rather have each other than what they got. A later matching is among the unmatched students and the places that are left, including any that were released, and doesn't reopen an earlier one.
2. **Places.** No adviser ever has more students than the places that they offered, over all matchings and releases together.
3. **Consent.** Nobody is matched with someone they left off their ranking.
4. **Private rankings.** Nobody else, not even the chair, is shown my ranking, by any command. Two rankings that give the same matches look the same to everyone else. The chair does see whether mine is due.
5. **Private rooms.** What I say reaches only the people in the room that I said it to.
6. **Fair turns.** I never sit out a round while an adviser I could have seen interviews a student who has had more interviews than I have. That goes for a DROPIN too, by who could see whom when it's sent.
7. **Nothing confirmed is lost.** A ranking, a list of requests, a match, a release or a DROPIN that was confirmed survives a crash.
8. **Students apply.** In each matching, a student gets the best adviser that any stable matching would give them.
9. **Matches stand.** A match changes only by the chair's RELEASE of that student, and only while one of the two has left.
10. **Requests cost nobody a turn.** Requests never change which students get an interview in the round that's being planned, and turns stay fair.
11. **Private requests.** Nobody else, not even the chair, is shown my requests, or whether I have any. Two lists of requests that give the same interviews look the same to everyone else.
12. **Requests stand.** My requests change only when I send new ones, or an interview makes one done.
13. **One interview a round.** Nobody has two interviews in one round, and DROPIN never changes an interview that has begun.
14. **One name, one line.** If the relay starts, each person's line has a name of its own, and its token logs in with just that line's name and role. Its login is still refused if that name joined in another role, or if it's a hashed token that's too long to send.
15. **No token in an error.** No error about the people file shows any part of a token, whichever column it's in.

## Other rules
- An interview is only given to people who are online when it begins. It counts from then, even if one side drops, and they can log in again and go on. Two people meet at most once between matchings.
- A round grants a request that isn't done if the two may meet, neither has a grant in this round, and every student who gets an interview can still have one with every grant kept. A student with no grant gets one of the remaining advisers: one they've never met if one is free, then one with the most shared topics, and then the one who has given the fewest interviews. They may be moved to another so that one more student gets an interview.
- A student can ASK at any time, for anyone whom ADVISERS lists, and nobody is sent a notice. A request that's done keeps its position and has no more effect, even after a matching or a release, and a new ASK makes all of its requests afresh. ASK is refused with `ERR role`, `not_joined`, `too_many`, `not_adviser` or `repeated`, in that order, and the first two also apply to UNASK and to ASK alone. A word that isn't a name counts toward the five, and isn't an adviser. `ASK ,` gets `ERR not_adviser`, so that only UNASK empties the list.
- DROPIN keeps turns fair even when that leaves several advisers idle, and between students with equally few interviews, whoever sends it first goes first. Just those two are sent INTERVIEW, unless the round is over by then. The interview makes a request done and both rankings due, even if they were sent earlier in that round. DROPIN is refused with `ERR arguments`, `role`, `stopping`, `not_joined` or `wait`, in that order, and any other command's `ERR arguments` comes first too.
- A released student is unmatched and out of the final room, and putting someone back in the people file doesn't restore the match. That student, the others in that room and each chair are sent what STATUS would say, if they're online, and nobody else is told. RELEASE is refused with `ERR role` or `stopping`, and then with `not_matched` for anything but one matched student's name, or `final` if neither of the two has left.
- ADVISERS lists each adviser who has joined and hasn't left, and breaks ties by name. Its text is looked for within one topic, commas and all, and is never refused.
- The series that follows a matching has the rounds and minutes of the last START. If no pair is online right then, it waits for the chair's START, even once a pair dials in.
- START, END, MATCH, RELEASE and DROPIN are refused while the relay is stopping.
- People can rank at any time, including someone they're meeting now. A ranking stands for later matchings until it's replaced.
- WHO shows no ranking due for someone who has left, and TOTALS doesn't count them as unmatched or their places as free.
- A line of the people file is also refused if it isn't UTF-8, even as a comment, if its token begins with `#` or has an ASCII control character, or if it begins a token with `sha256:`, in any case, and isn't a hash. A token is repeated even if one line gives it by its hash. A file of no bytes is refused.
- Until a name joins, its role can be changed freely.
- An adviser can't set fewer places than they've filled, and gets no interviews while they have none free.
- A second login ends the first.
- Students and advisers may send 50 commands at once, and then 5 a second.
- A message may have 1,000 bytes, and a person 10 topics of 60 bytes, with no control characters.
