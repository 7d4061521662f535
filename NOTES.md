# Notes

## Open questions
- **Is a match final?** SPEC.md says "final rooms", and asks for stability "in each matching". So a match is never undone, and a later matching is among the unmatched students and the places that are left. An adviser who meets a better student afterward can't swap out an earlier one.
- **Who says when?** SPEC.md doesn't say. Rounds run by the clock, but a person, the chair, starts the first ones and calls each matching, because a matching can't be undone and people may need days to rank.
- **Who is who?** SPEC.md doesn't say. The department lists its people in a file and gives each a token, so that nobody can pose as an adviser or read another's ranking.

## Rules that must always hold
1. **Stable.** In each matching, no student and adviser who ranked each other would both rather have each other than what they got.
2. **Places.** No adviser ever has more students than the places that they offered, over all matchings together.
3. **Consent.** Nobody is matched with someone they left off their list.
4. **Private rankings.** Nobody else, not even the chair, is shown my ranking.
5. **Private rooms.** What I say reaches only the people in the room that I said it to.
6. **Fair turns.** I never sit out a round while an adviser I could have seen interviews a student who has had more interviews than I have.
7. **Nothing confirmed is lost.** A ranking that was confirmed survives a crash, and a match never changes.
