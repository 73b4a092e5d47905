# Reviews

## 2027-01-09, at a6a03ca
I found two bugs, both on the page. I saw no rule about trades, Undo or privacy broken. Bo (1303), Ann (1203), Gus (1403), their plan and the small trade are those of the ticket "Undo a slip of the thumb".

### Bugs
1. **"Next" on the first screen skips the next promise, while one of the same kind is running.**
   - Input: Bo and Ann agree their plan, in which he keeps quiet on Saturday and Sunday 08:00–11:00. He opens his first screen on Saturday at 09:00 in Seoul.
   - Right answer: "Next, tomorrow at 08:00. You keep quiet for 1203", since those are his next agreed hours. The screen says just that if he opens it at 12:00.
   - What it did: under "Right now, until today at 11:00", it said "Next, Monday at 15:00. You can make noise, and 1203 won't mind". So he's told that nothing is agreed until Monday, though he has promised Ann her Sunday morning. With quiet every day 22:00–23:00 for practice on Friday 12:00–19:00, Monday at 22:30 says "Next, Friday at 12:00", skipping three nights.
2. **A note isn't sent with a proposal to end an agreement, and the sender isn't told.**
   - Input: Bo and Ann agree their plan. On "Revise your agreement with 1203", he types "Sorry, we sold the piano" in "A note, if you like". He presses "Propose ending it", and then "Propose it".
   - Right answer: Ann gets the note with the proposal, or Bo is told that it won't go. It's the screen's only note field, and the only place to say why.
   - What it did: it said "Sent to 1203." Ann's first screen and the history have no note. The text stays on Bo's device, and is back in the field when he next opens that screen.

### For the owner to decide
Each of these is as NOTES.md or README.md says, or isn't ruled out there. I tried each, and each could hurt someone.
- **A slip onto Accept is final if the neighbor has already accepted.** One press makes the agreement, with no question and no Undo, though the ticket offers Undo after any acceptance. This is the open question in NOTES.md.
- **A household can't leave an agreement whose other side never answers.** With Bo's account disabled, Ann's proposal to end it still hadn't ended it 10 days later. Only the office can, by moving someone out.
- **An undone slip uses up the day's mail.** Bo accepts and undoes, so Ann is mailed about nothing. Six hours later he really proposes, and three days on she still has no mail about it.
- **Undoing a decline can bind the neighbor, who can't prevent it by withdrawing.** Ann declines Bo's small trade, so it's gone and he has nothing to withdraw. Five minutes later she undoes that and accepts, and it's their agreement.
- **"Fill in our practice plan" passes on some of the other neighbor's hours.** Ann knows that Bo wishes Mon–Fri 15:00–20:00. When he sends what the button drew, Mon–Thu 16:00–18:00, she can infer that Gus marks those hours "noise is fine", which may mean that he's out. The screen doesn't warn Bo.
- **A neighbor can empty the shared history.** After 25 rounds of proposing and undoing, the steps that made the agreement were gone. The agreement stood.
- **When two housemates edit their hours, the choice is blind, and "Use theirs" may do nothing.** If both change "We need quiet", the screen doesn't show the housemate's hours, and "Keep mine" erases all that they added. If Ann draws "need quiet" on Sunday 07:00 and her housemate saves "noise is fine" there, "Use theirs" keeps Ann's mark, and her next save replaces theirs.
- **A manager can read hours and erase agreements.** One who assigned herself the empty 1103 read when Ann doesn't mind noise. Moving Ann out and back in erased Ann's hours, and her history with Bo.

### What I tried
- **In scenes:** Undo while offline, in a hidden tab and after a restart; a lost reply and then a reload; proposals to end that cross; two housemates editing their hours; a draft that outlives the neighbor; a withdrawn invitation with someone waiting; the calendar file; and random steps from the first screen, Our hours and the screen for proposing.
- **On the built server:** repeated, uneven, unoffered and out-of-range hours; notes at and over the limit, with Korean, emoji and markup; calls from a visitor, a manager and the other neighbor; 100 races of two undos with an acceptance; and an undo after `kill -9`.
- **In Chromium:** double taps on Accept, Decline and Undo at phone width, which count once up to 0.3 s apart; the longest hello and note; and 1,188 units with 3,000 accounts, where the office opened in 0.3 s and showed a change in 1.8 s.
