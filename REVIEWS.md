# Reviews

## 2027-01-09, at a6a03ca
I found two bugs, both on the page. I saw no rule about trades, Undo or privacy broken. Bo (1303), Ann (1203), Gus (1403), their plan and the small trade are those of the ticket "Undo a slip of the thumb".

### Bugs
1. **"Next" on the first screen skips the next promise, while one of the same kind is running.**
   - Input: Bo and Ann agree their plan, in which he keeps quiet on Saturday and Sunday 08:00–11:00. He opens his first screen on Saturday at 09:00 in Seoul.
   - Right answer: "Next, tomorrow at 08:00. You keep quiet for 1203", since those are his next agreed hours. The screen says just that if he opens it at 12:00.
   - What it did: under "Right now, until today at 11:00", it said "Next, Monday at 15:00. You can make noise, and 1203 won't mind". So he's told that nothing is agreed until Monday, though he has promised Ann her Sunday morning. With quiet every day 22:00–23:00 for practice on Friday 12:00–19:00, Monday at 22:30 says "Next, Friday at 12:00", skipping three nights.
2. **A note isn't sent with a proposal to end an agreement, and the sender isn't told.**
   - Input: Bo and Ann agree their plan. On "Revise your agreement with 1203", he types "Sorry, we sold the piano" in "A note, if you like". He presses "Propose ending it", and then "Propose it".
   - Right answer: Ann gets the note with the proposal, or Bo is told that it won't go. It's the screen's only note field, and the only place to say why.
   - What it did: it said "Sent to 1203." Ann's first screen and the history have no note. The text stays on Bo's device, and is back in the field when he next opens that screen.

### For the owner to decide
Each of these is as NOTES.md or README.md says, or isn't ruled out there. I tried each, and each could hurt someone.
- **A slip onto Accept is final if the neighbor has already accepted.** One press makes the agreement, with no question and no Undo, though the ticket offers Undo after any acceptance. This is the open question in NOTES.md.
- **A household can't leave an agreement whose other side never answers.** With Bo's account disabled, Ann's proposal to end it still hadn't ended it 10 days later. Only the office can, by moving someone out.
- **An undone slip uses up the day's mail.** Bo accepts and undoes, so Ann is mailed about nothing. Six hours later he really proposes, and three days on she still has no mail about it.
- **Undoing a decline can bind the neighbor, who can't prevent it by withdrawing.** Ann declines Bo's small trade, so it's gone and he has nothing to withdraw. Five minutes later she undoes that and accepts, and it's their agreement.
- **"Fill in our practice plan" passes on some of the other neighbor's hours.** Ann knows that Bo wishes Mon–Fri 15:00–20:00. When he sends what the button drew, Mon–Thu 16:00–18:00, she can infer that Gus marks those hours "noise is fine", which may mean that he's out. The screen doesn't warn Bo.
- **A neighbor can empty the shared history.** After 25 rounds of proposing and undoing, the steps that made the agreement were gone. The agreement stood.
- **When two housemates edit their hours, the choice is blind, and "Use theirs" may do nothing.** If both change "We need quiet", the screen doesn't show the housemate's hours, and "Keep mine" erases all that they added. If Ann draws "need quiet" on Sunday 07:00 and her housemate saves "noise is fine" there, "Use theirs" keeps Ann's mark, and her next save replaces theirs.
- **A manager can read hours and erase agreements.** One who assigned herself the empty 1103 read when Ann doesn't mind noise. Moving Ann out and back in erased Ann's hours, and her history with Bo.

### What I tried
- **In scenes:** Undo while offline, in a hidden tab and after a restart; a lost reply and then a reload; proposals to end that cross; two housemates editing their hours; a draft that outlives the neighbor; a withdrawn invitation with someone waiting; the calendar file; and random steps from the first screen, Our hours and the screen for proposing.
- **On the built server:** repeated, uneven, unoffered and out-of-range hours; notes at and over the limit, with Korean, emoji and markup; calls from a visitor, a manager and the other neighbor; 100 races of two undos with an acceptance; and an undo after `kill -9`.
- **In Chromium:** double taps on Accept, Decline and Undo at phone width, which count once up to 0.3 s apart; the longest hello and note; and 1,188 units with 3,000 accounts, where the office opened in 0.3 s and showed a change in 1.8 s.

## 2027-01-09, again, at ded9abb
I looked where the review above didn't: the office, joining, accounts, mail and saved data. I found two more bugs, both in assigning units. The people and trades are those above.

### Bugs
1. **On a laptop or a tablet, the manager can't read the unit that she's assigning.**
   - Input: Bo, Ann and kim.minsu join, and tell the office 1303, 1203 and 1103. A manager opens the Office in Chromium, 1280 pixels wide.
   - Right answer: each row of "Waiting for a unit" shows the whole number. Confirming it is her job, it's shown nowhere else, and whoever gets an empty unit can read the hours of those above and below.
   - What it did: all three rows read "1..", and the field is no wider at 1440 or 1920. Clicking in it shows under three digits. At 1024 it looks empty, and it's as narrow at 768. "Assign" still settles the person in the hidden unit with one press, and says only "kim.minsu has moved in." The address beside it is cut too, to "kim.minsu@exa…". At 390 the number is whole.
2. **Someone who says no to the wrong household is then shown as having asked for its unit.**
   - Input: Cy tells the office 1202. The manager types 1203 by mistake, and assigns him. Ann lets him in, and he answers "No, I don't".
   - Right answer: he's back in the queue, as NOTES.md says, and nothing says that he asked for 1203. He gave 1202, and has just denied living with the people in 1203.
   - What it did: his screen says "You've told the office that you live in 1203. You'll meet your neighbors here once a manager confirms it." His 1202 is gone. The manager's queue has 1203 filled in, like any other request, so pressing "Assign" would repeat the mistake. Someone who never named a unit reads the same sentence, after a no or when the household moves out.

### For the owner to decide
- **An applicant can change the unit just before the manager's press.** Zed asked for 101, and changed that to 1103 while the Office was open. Her next "Assign" wasn't stopped, as "Move out" is after a change, and he could read Ann's hours. If she had typed a unit, his replaced it, with a notice that quoted hers.
- **Nobody is told that a newcomer was turned away.** After Ann turns Cy away, he isn't in the office's queue. He gets no mail, and his screen asks for his unit as if he had never given it.
- **A counter-proposal can replace one that its sender never saw.** Bo has typed a note on the screen for proposing when Ann proposes the small trade. His "Send" is stopped with "Please check it and try again", but that screen shows neither her hours nor her note. His second press replaces them.
- **Saving one hour can lapse the neighbor's proposal, with no warning and no Undo.** With Bo's small trade open, Ann marks Monday 15:00 "We need quiet" and saves. Putting the hour back doesn't reopen it. Bo gets no mail, and only History says why it went.
- **A note can miss its reader.** Bo re-sent the small trade with "Drums too" in place of "Just scales", and Ann's acceptance from before that still made the agreement. A note that's typed with "Accept" isn't on the other's first screen.
- **The calendar file never takes hours back.** After the plan is revised to the small trade, the new file has the two new events, and cancels none of the old ones, which repeat forever.
- **A tower that skips floor 4, as some in Seoul do, can't be described.** 303 and 503 would share a ceiling, but 303 is told "Nobody in 403 has joined yet".

### What I tried
- **In scenes:** drafts that meet a neighbor's proposal, a housemate's save, a move or a sign-out in another tab; drawing during a slow or offline save; a session that ends with History open; a move that crosses "Move out"; joining with a taken address or an expired invitation; oddly typed units; searching Korean names; and random steps on Office, People, Account and a newcomer's screen.
- **On the built server:** upgrading the data of three earlier releases, and going back, which is refused; two servers on one folder; a linked folder, a missing one and files cut short; a relay that defers one address and refuses another, with a `kill -9` meanwhile; Korean and mixed-case addresses; a manager re-inviting or withdrawing members and an admin; and a reset link for a disabled account. Nothing was lost or given away.
- **In pictures:** the Office from 320 to 1920 pixels wide, and the first screen, Our hours, proposing and People at phone or tablet width.
- **Not tried:** `stet deploy docker` and out/backup, since this copy of Stet lacks the tool that writes them.
