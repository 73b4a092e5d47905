# Notes

## Open questions
None.

## Rules that always hold
Who may do what:
- A visitor can only join and sign in. Someone who isn't a member yet can only tell the office where they live, and answer a household that has let them in.
- Only a manager assigns a resident to a unit, moves them out, or changes the tower. Managers are trusted to say who lives where. Nobody lives in two units, or in one that the tower doesn't have.
- The first person whom a manager assigns to a unit starts its household. Nobody else joins it unless a manager has assigned them while it was there, one of its members has let them in, and they themselves have then said yes to its present members. So a manager can't get into a household that's already there, or put anyone in one.
- Nobody is assigned a unit that the manager didn't get to see or type.
- Nobody is shown as having asked for a unit that they didn't name, apart from those who were in the queue before requests were kept.
- Only a household's own members change its hours or its introduction, and any of them can answer for it.

Trades:
- A proposal joins only two units that are directly above and below each other.
- A proposal gives each household the same number of hours.
- A proposal uses only hours that the giving household has offered.
- No trade has a household both keep quiet and practice in the same hour.
- Two households with no proposal or agreement are shown their plan, if they have one that they haven't passed over.
- Two households that have no agreement, and have passed over no suggestion, get one if their hours allow it. They do if one can have an hour of quiet that it needs, and the other an hour of quiet or of practice. Practice is suggested only from 09:00 to 21:00, in an hour when its receiver neither needs quiet nor offers it, and that it wishes if it has any wishes.
- A household with wishes is never suggested practice outside them, or more in a day than its daily number.
- Nobody accepts or declines for another household. An undo can only bring back an acceptance that the neighbor gave, and that the undone step had set aside.
- Each step in two households' talks is added to their history, under the household that took it. No step is ever rewritten, and only the last 50 are kept.
- An agreement begins, changes or ends only when both households have accepted the same terms. The one exception is that it ends when either moves out.
- The second acceptance makes the terms the agreement, and closes the proposal. One that's declined or withdrawn is gone, unless that step is undone.
- Only the household that took a step can undo it, only once, and only while it's the newest and less than 10 minutes old.
- An undo puts the proposal, and what's been passed over, back as they were just before that step. It never changes an agreement.
- No agreed stretch starts between now and the time that "Next" gives.

Who sees what:
- An agreement, its proposals and its history are visible only to its two households. That leaves out managers who aren't members of either, the neighbor on the other side, and whoever moves in next.
- Only the household that stays learns that a move ended an agreement. The office and the next household see the same whether or not there was one.
- A household's hours, names and introduction are visible only to itself and the households directly above and below. Its wishes and daily number are part of its hours. Managers also see who lives where.
- Nothing that one neighbor is shown depends on the household on our other side, except a proposal that we send ourselves.
- An undo makes no difference to what our other neighbor or the office is shown.
- A newcomer is shown each member's name and email address only while the household has let them in and awaits their answer. They see nothing else of it, and don't count as a member.
- Apart from that, an email address is visible only to managers, and to a household that its owner is waiting to join.

## Other rules
- The tower has at most 99 floors, of 12 units each. It skips no floor number, so 403 is directly above 303.
- Each row of the office's queue shows the whole unit, name and address, at any width from 320 to 1920 pixels. The message after an assignment names the unit.
- If someone's request changes while their row is on a manager's screen, her next press of their "Assign" assigns nothing, and tells her which unit they now ask for. The press after that goes through. That holds however long ago the change was, and even if it's been changed back. A unit that she has typed stays in the field, and other rows aren't held up.
- Hours repeat every week, start on the hour, and are in Seoul's time on any device.
- An hour can be both "could keep quiet" and either "need quiet" or "noise is fine". It can't be both of those two.
- A wish is an hour marked "We'd like to practice", between 09:00 and 21:00. It can share its hour only with "noise is fine". A new mark replaces any that it can't share with.
- The daily number is from 1 to 4, and starts at 1. It has no effect without wishes, and doesn't count as having marked something.
- If a housemate's save contradicts hours that are drawn but not saved, "need quiet" wins over "noise is fine", and either quiet mark wins over a wish.
- Each neighbor's first screen gives a household's wishes and daily number in words. The screen for proposing stars the wished hours that are on offer. Wishes don't limit what anyone proposes, and removing one lapses nothing.
- Hours and trades that are drawn but not sent stay on the device, until they're sent, discarded or signed out of.
- Changing your hours never changes an agreement. If you stop offering an hour that's in an open proposal, the proposal lapses.
- Two households have one open proposal at a time. Making one counts as accepting it, and replaces the one before. Proposing what the neighbor has accepted makes it the agreement, so the page calls that accepting.
- The note on the screen for proposing goes with a proposal to end an agreement, as with any other, and has the same limit of 300 characters. One that's typed before "Accept ending it" goes into the history. Once sent, it's gone from the field, though any hours that were drawn stay.
- After a household accepts, declines, withdraws or proposes, its first screen says so under that neighbor, with an "Undo" button for any member. The 10 minutes are by the server's clock. A later step between the two, a lapse or a move takes the button away. A screen that still shows it is refused, with the reason.
- These have no Undo: a second acceptance, an undo, the step before an undo, and a step from before there was Undo. Nor has a step whose undoing would reopen a proposal with an hour that isn't offered now.
- An undo leaves both households' hours alone. If they've changed since the step, the suggestion that comes back is the one for the new hours.
- The history keeps an undone step, and adds "You undid that" or "1203 undid that", with the same terms.
- The app suggests a trade only while there's no agreement, and doesn't repeat any of the last 54 that were declined, withdrawn, revised or ended.
- The first suggestion is the two households' plan. Each has a list of hours that it could get:
  1. Practice. Each day, it's the longest unbroken stretch, up to its daily number, of wished hours when the other says noise is fine. The earliest wins a tie. Each stretch's first hour is listed, Monday to Sunday, then each second hour, and so on.
  2. Quiet that it needs and the other could keep: Saturday and Sunday 08:00–12:00, then other hours between 07:00 and 23:00, then the rest. Within each group the earliest comes first, from Monday 00:00.
- The plan's size is the larger of their two counts of practice hours, cut to the length of the shorter list. Each gets that many from the top of its list. Size zero means no plan. A plan may swap only practice.
- If there's no plan, or it's been passed over, a suggestion swaps one stretch of up to 3 hours for another. For a household without wishes, the app picks the practice hours. Either household can propose others.
- For a household with wishes, the screen for proposing has "Fill in our practice plan", also during an agreement. It replaces what's drawn with the plan, passed over or not, from only the wishes that our other neighbor also marks "noise is fine". All count if there's no such neighbor, or it has marked nothing. If that gives us no practice, the screen says so and keeps the drawing. It sends nothing.
- A household with wishes and a neighbor reads "4 of your 10 practice hours a week are untroubled" on its first screen, and nobody else does. The second figure counts wished hours, at most the daily number each day. The first counts likewise those that are agreed as its practice with every household directly above and below. Under that line are all such hours in words, if there are any, even those beyond the daily number.
- "Next" on the first screen is the soonest stretch of agreed hours that hasn't begun, of any kind and with either neighbor, even a kind that's running now. Stretches that start together are all shown. One that runs past midnight is one stretch.
- Agreements with the two neighbors are independent. If they conflict, only the household in the middle is warned, and it isn't stopped. It's warned from when it has accepted either one, for as long as they conflict.
- A household is mailed when its neighbor accepts or proposes, but not again within a day unless it has answered. A change of hours isn't an answer. If none of the last 50 steps is one, the day counts from the last proposal. The mail names no unit and no hours.
- An undo sends no mail and recalls none. A step that's been undone still counts as having been mailed, or as an answer.
- A newcomer's yes is refused if the members have changed since they were shown. Their no always counts: it sends them back to the office's queue, and uses up the household's yes. So does telling the office a unit, but being assigned the same unit twice doesn't.
- A household sees whom it has let in, and can turn them away until they say yes.
- When a household goes, everyone who was waiting on it, let in or not, is back in the office's queue. They stay there until a manager assigns them again. Those who were already waiting in data from before newcomers were asked go on waiting.
- Someone who goes back to the queue, by their no or because the household has gone, does so with the unit that they themselves last asked for. If they named none, their field is empty, and their screen says that they're waiting for the office, and names no unit. Being turned away or moved out erases their request.
- In data from before requests were kept, those who were in the queue keep the unit that was shown, which counts as their request from then on. Those who were waiting on a household count as having named none.
- When the last member of a household moves out, its hours, agreements and notices are erased. The members of each neighbor that had an agreement with it get the usual mail, even if they've had one that day.
- That neighbor's first screen has a notice with the unit and the date in Seoul, and no person or hours. It stays until any member dismisses it for them all, even once a new household is there. There's one for each unit, the latest.
- Withdrawing someone's invitation moves them out. Disabling their account doesn't, so it ends no agreement.
