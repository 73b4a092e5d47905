# Notes

## Rules that always hold
Who lives where:
- A visitor can only join and sign in. Someone who isn't a member yet can only tell the office where they live, and answer a household that has let them in.
- Only a manager assigns a unit, moves someone out or changes the tower. Nobody lives in two units, or in one that the tower doesn't have.
- The first person who is assigned to a unit starts its household. Anyone else joins it only once a manager has assigned them while it was there, a member has let them in, and they've then said yes to its present members.
- Nobody is assigned a unit that the manager didn't get to see or type.
- Nobody is shown as asking for a unit that they didn't name. The one exception is someone who was in the queue before requests were kept, whose request is the unit that was shown then.
- Only a household's members change its hours or its introduction, and any of them can answer for it.

Trades:
- A proposal joins only two units that are directly above and below each other, gives each the same number of hours, and uses only hours that the giver offers. It never has a household both keep quiet and practice in one hour.
- Nobody accepts or declines for another household.
- An agreement begins, changes or ends only when both households have accepted the same terms, or ends when either moves out. The second acceptance closes the proposal, and so does a decline or a withdrawal.
- Each step in two households' talks is added to their history, under the household that took it. The last 50 are kept, and none is rewritten.
- Only the household that took a step can undo it, only once, and only while it's the newest and less than 10 minutes old by the server's clock. An undo puts back the proposal as it was, with any acceptance that the neighbor had given, and what had been passed over. It never changes an agreement or anyone's hours.
- Two households with no proposal or agreement are shown their plan, unless they've passed it over. If they've passed over nothing, they get a suggestion whenever one can have an hour of quiet that it needs, and the other an hour of quiet or of practice.
- Practice is suggested only from 09:00 to 21:00, in hours when its receiver neither needs quiet nor offers it. A household with wishes is suggested only those, and no more in a day than its daily number.
- "Next" on the first screen skips nothing. It's the soonest stretch of agreed hours that hasn't begun, of any kind and with either neighbor, and all that start together are shown. Midnight doesn't break a stretch.

Who sees what:
- An agreement, its proposals and its history are visible only to its two households. That leaves out managers who live in neither, the neighbor on the other side, and whoever moves in next.
- Only the household that stays learns that a move ended an agreement.
- A household's hours, wishes, daily number, names and introduction are visible only to itself and the households directly above and below. Managers also see who lives where.
- Nothing that one neighbor is shown depends on the household on our other side, or on any step that we take with it, except a proposal that we send ourselves.
- A newcomer is shown a household's names and email addresses only while it has let them in and awaits their answer, and sees nothing else of it. Otherwise an address is visible only to managers, and to a household that its owner is waiting to join.

## Other rules
The office's queue:
- The tower has at most 99 floors, of 12 units each.
- Each row shows the whole unit, name and address, at any width from 320 to 1920 pixels. The message after an assignment names the unit.
- If a request changes while its row is on a manager's screen, her next press of that row's "Assign" assigns nothing, and says what the request is now. That holds however long ago it changed, and even if it's been changed back. A unit that she has typed stays, and the next press goes through.
- A newcomer is back in the queue if they say no, tell the office a unit, or were waiting on a household that goes. They stay there until they're assigned again, and then need a new yes from the household.
- They go back with the unit that they last asked for. If they named none, or began waiting before requests were kept, their field is empty and their screen names no unit. Being turned away or moved out erases a request.

Moving in and out:
- A household sees whom it has let in, and can turn them away until they say yes. Being assigned the same unit twice doesn't use up its yes.
- A newcomer's yes is refused if the members have changed since they were shown. Their no always counts.
- When its last member moves out, a household's hours, agreements and notices are erased. Withdrawing an invitation moves someone out, and disabling an account doesn't.
- Each neighbor that had an agreement with it gets a notice, with the unit and the date in Seoul, and no person or hours. The latest for each unit stays until any member dismisses it for them all.

Hours:
- Hours repeat every week, start on the hour, and are in Seoul's time on any device.
- "Could keep quiet" can share an hour with "need quiet" or with "noise is fine". A wish ("We'd like to practice") is between 09:00 and 21:00, and can share one only with "noise is fine". No other marks can share, and a new one replaces any that it can't share with.
- If a housemate's save contradicts hours that are drawn but not saved, "need quiet" wins over "noise is fine", and either quiet mark wins over a wish.
- The daily number is from 1 to 4, and starts at 1. It has no effect without wishes, and doesn't count as having marked something.
- Each neighbor reads a household's wishes and daily number in words, and the screen for proposing stars the wished hours that are on offer. Wishes don't limit what anyone proposes.
- Changing your hours never changes an agreement. An open proposal lapses just when one of its hours is no longer offered.
- Hours and trades that are drawn but not sent stay on the device, until they're sent, discarded or signed out of.

Suggestions:
- The app suggests a trade only while there's no agreement. It doesn't repeat any of the last 54 that were *passed over*, which means declined, withdrawn, revised or ended.
- The first suggestion is the two households' *plan*. Each has a list of hours that it could get:
  1. Practice. Each day, it's the longest unbroken stretch, up to its daily number, of wished hours when the other says noise is fine. The earliest wins a tie. Each stretch's first hour is listed, Monday to Sunday, then each second hour, and so on.
  2. Quiet that it needs and the other could keep: Saturday and Sunday 08:00–12:00, then other hours between 07:00 and 23:00, then the rest. Within each group the earliest comes first, from Monday 00:00.
- The plan's size is the larger of their two counts of practice hours, cut to the length of the shorter list. Each gets that many from the top of its list. Size zero means no plan. A plan may swap only practice.
- Any other suggestion swaps one stretch of up to 3 hours for another. For a household without wishes, the app picks the practice hours.

Proposing:
- Two households have one open proposal at a time. Making one counts as accepting it, and replaces the one before. Proposing what the neighbor has accepted makes it the agreement, so the page calls that accepting.
- Every button that sends takes the note, of up to 300 characters, into the history and out of the field. Proposing or accepting an end leaves any hours that are drawn.
- A household with wishes has "Fill in our practice plan", also during an agreement. It draws the plan, passed over or not, from only the wishes that our other neighbor also marks "noise is fine". All count if there's no such neighbor, or it has marked nothing. If that gives us no practice, the screen says so and keeps the drawing. It sends nothing.
- Agreements with the two neighbors are independent. If they conflict, only the household in the middle is warned, and it isn't stopped. It's warned from when it has accepted either one, for as long as they conflict.

The first screen:
- After a household accepts, declines, withdraws or proposes, any member sees that under the neighbor, with "Undo". There's none for a second acceptance, an undo or the step before one, or a step from before there was Undo. Nor is there after a lapse or a move, or while it would reopen an hour that isn't offered. A screen that still shows the button is refused, with the reason.
- An undone step stays in the history, followed by "You undid that" or "1203 undid that" with the same terms. A suggestion that comes back is the one for the households' present hours.
- Only a household with wishes and a neighbor reads "4 of your 10 practice hours a week are untroubled". The second figure counts wished hours, at most the daily number each day. The first counts likewise those that are agreed as its practice with every household directly above and below. All such hours follow in words, even those beyond the daily number.

Mail:
- A household is mailed when its neighbor accepts or proposes, but not again within a day unless it has answered. The mail names no unit and no hours.
- A change of hours isn't an answer. If none of the last 50 steps is one, the day counts from the last proposal. An undo sends no mail, and the undone step still counts as mailed, or as an answer.
- A household whose agreement a move ends gets the same mail, even if it's had one that day.
