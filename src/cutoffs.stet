// Says which came first, a saved list or one of its owner's interviews. That decides whether a
// ranking is due, and whether a request is done.

// The owner's interviews up to this round began before the list was sent, and any in a later round
// began after. A new list's cutoff is the latest round, but a DROPIN can lower it.
pub type Cutoff = Size

pub fn was_sent_before(cutoff: Cutoff, interview_round: Int) -> Bool { cutoff < interview_round }

// The owner has begun an interview partway through `round`, which is after any list that they sent
// earlier in that round.
pub fn after_drop_in(cutoff: Cutoff, round: Size) -> Cutoff { min(cutoff, round - 1) }
