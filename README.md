# Upstairs, Downstairs

A web app for a Seoul apartment tower. Each household marks the hours when it needs quiet, could keep quiet, wouldn't mind noise, or would like to practice. The app then suggests a trade to the households directly above and below each other, such as a quiet Sunday morning for an afternoon of piano practice. For a household that wishes to practice, the first suggestion is a plan for the whole week. They accept it, decline it or propose their own, and have 10 minutes to undo a slip, unless it was the acceptance that settled an agreement. [NOTES.md](NOTES.md) has the rules.

    ADMIN_EMAIL=you@example.com ADMIN_PASSWORD=a-long-password stet run --watch

Open http://127.0.0.1:8081, sign in as that admin, and describe the tower in the Office. Residents join with a code that's mailed to them, which `stet run` prints, and say where they live. A manager then assigns them. If a household already lives there, it and the newcomer both have to say yes. Admins appoint managers, and can demote or disable each other. It needs Node 22.15 or later, and starts with no settings too, though nobody can then assign a unit.

## What's proved
These are proofs about the server, apart from the one about "Next". The rest of what the page shows and sends is only tested.

A *step* is an acceptance, a proposal, a decline, a withdrawal, a lapse or an undo. A *second acceptance* takes up terms that the neighbor has already accepted. Terms are *passed over* once they've been declined, withdrawn, revised or ended.

**No change breaks these rules.** `stet prove` shows them for every change to the saved data, and they're checked again at each save:
- A proposal or an agreement joins only two households that are directly above and below each other. Both are erased when either household leaves.
- A proposal uses only hours that the giving household offers, even after either changes its hours.
- Nobody accepts or declines for another household, though an undo brings back an acceptance that the undone step had set aside. An agreement begins, changes or ends only when one household takes up the terms that the other has accepted, or when one leaves.
- Each step is added to the two households' history, with its time and the household that took it. The last 50 are kept, and none is rewritten.
- The history says what really happened. A second acceptance saves the terms and closes the proposal. A proposal that's declined, withdrawn or has lapsed is gone, and the step names its terms. One lapses only if an hour of it is no longer offered.
- Only the household that took a step undoes it, only once, and only while it's the newest and less than 10 minutes old. A second acceptance or a lapse is never undone.
- An undo puts the proposal, its note and what's passed over back as they were just before that step, and is recorded with that step's terms. It changes no agreement.
- Only a household's members change its hours or introduction. A unit has a household just when it has a member.
- Someone joins an existing household only after a manager has assigned them, then one of its members has let them in, and then they've said yes themselves. A household starts with nobody waiting to join it.
- Nobody else changes which unit someone has asked for, though it's erased once they're settled, turned away or moved out.
- A household gets a notice, with the time, when its neighbor's move ends their agreement, and never otherwise. Only its members can dismiss that, and it's erased with the household.
- Only a manager assigns a unit, moves someone out, changes the tower or sets another person's name. Every household is in the tower.

**Trades are fair, and go through** (share/terms.stet, share/plan.stet, src/matching.stet and src/progress.stet):
- Any trade gives each household the same number of hours, and has nobody both keep quiet and practice in one hour. Terms that break this can't be built, or read from a request.
- A suggestion gives a household only quiet that it asked for. It puts practice only between 09:00 and 21:00, and never in an hour when either of the two needs quiet. None is shown while they have an agreement, or if it's on their list of terms passed over.
- A household with wishes is never suggested practice outside them, or more in a day than its daily number.
- Two households have a practice plan exactly when one could have a wished hour, and the other a wished hour or quiet that it needs. It gives at least one of them practice, and has only hours that were asked for and offered. Which hours it picks, and how many, is only tested.
- Two households with no proposal or agreement are shown their plan, unless it's on their list of terms passed over. Either can accept it.
- Two households with no proposal or agreement, who have passed over nothing, are shown a suggestion whenever their hours allow one, as NOTES.md defines that. Either can accept it.
- A member whose screen is up to date can accept the neighbor's proposal, which becomes the agreement. They can also decline or withdraw a proposal, or propose any offered terms other than those already agreed. That they can decline the app's own suggestion is only tested.
- For 10 minutes after a household declines, withdraws, accepts or proposes, any member can undo that, and is then shown the neighbor just as before. There's no Undo for a second acceptance, after a later step or a move, or if it would reopen an hour that's no longer offered. This is proved only while no hours, agreements or residents change anywhere in the tower, and is otherwise only tested.
- The server gives the first screen and the screen for proposing the same view of each neighbor.

**"Next" skips nothing** (site/src/schedule.stet). No agreed stretch starts before the hour that it picks, and it lists just those that start then. Gathering the agreed hours, reading the clock and wording the time are only tested.

**Moves are agreed to, and told of** (src/residents.stet, src/office.stet and src/progress.stet):
- Someone who says no is back in the queue with their own request, or with none if they had none. Wherever they or the office are sent a unit that they've asked for, it's that request.
- "Assign" in the queue changes nothing if the request that it sends is out of date, and any change that it reports is the present request. If that's up to date, it assigns the unit that was sent, so long as the tower has it, and the person still has an account and no home. Asking for another unit puts the request out of date, and asking for the same one doesn't. That the page sends the request which the manager has seen, and the unit in her field, is only tested.
- A newcomer can see a list of a household's members only while it has let them in and awaits their answer. The list has every member and nobody else, though the names and addresses on it are only tested.
- A newcomer's yes makes them a member if their list is up to date, and is refused if it isn't.
- When a household goes, the people picked to be mailed are exactly the members of the neighbors that had an agreement with it. Sending the mail is only tested.

**Secrets are kept** (src/secrecy.stet). Each of these makes no difference to any reply or refusal that the server gives anyone else:

| The secret | Who may know it |
|-|-|
| Two households' agreement, proposal and history, or that they have any | Their members |
| A household's hours, wishes, daily number and introduction | Its members, and those directly above and below |
| A household's notices, or that it has any | Its members |
| A person's name | Themselves, managers, their household and its vertical neighbors, a newcomer whom it has let in, and a household that they're waiting to join |

- The server never copies a secret to where an outsider could find it.
- The office's screens are sent no agreements, hours or notices, even for a manager who lives there.
- Once one of two households has gone, all that's left of their trade is the other's notice. So the next household learns nothing of it.
- A household's list of newcomers has only the people who are waiting to join it. The mail about a step goes only to the other household.
- The hours, suggestion, proposal and agreement that a household is shown of a neighbor depend on no third household.
- An undo makes no difference to what the other neighbor or the office is shown.

**Where the proofs stop:**
- They trust Stet's store and sign-in. Who can make someone a manager is only tested.
- They're about calls that return, and say nothing of timing or panics, except that the search for a suggestion never panics.
- The rules are proved of changes, and not of rows that an earlier release saved. A new release tests those only for being in the tower and having members.
- The proofs don't cover what a household passes on itself. A proposal drawn by "Fill in our practice plan" can show one neighbor some hours when the other wouldn't mind noise.
- The proofs of secrecy leave out nine calls about accounts, which test/secrecy.sh lists. That script fails if any other has no proof.
- Four queries also read the accounts, and accepting and proposing also queue mail. For those, the proofs of secrecy call the function that does the rest, and the line or two around it are only tested.
- Which units are lived in isn't treated as a secret. Moving someone out may depend on their name, since a manager who saw another is asked to look again.

## What's only tested
`stet test` covers the rest, with scenes in which several people use the real page and server:
- The plan's hours and size, which share/plan.tests compares with a plain model. Which other suggestion comes first, what follows one that's been passed over, and that the trades which were lately declined or ended are recorded as passed over.
- How the history and who has yet to answer are shown to each side, when Undo stops being offered, and when mail is sent. src/progress.tests compares those with a plain model of three households, on generated steps.
- What each side is shown while a newcomer waits, who is in the office's queue, and what's kept of requests in earlier data. src/moves.tests compares who lives where, who asks for what, and who is shown whom, with a plain model.
- That a change of request stops one press of "Assign", and leaves what the manager typed. src/queue.tests compares that with a plain model, and checks in Chromium that no row is cut off from 320 to 1920 pixels wide.
- That the other valid requests are accepted, such as saving hours, assigning a unit or dismissing a notice.
- That email addresses stay private, that joining, signing in, resetting a password and managing accounts give nothing away, that a visitor can do nothing else, and that someone who has moved out loses their household's data. src/access.tests tries every route for these.
- Screens that are out of date, answers that cross, lost replies, crashes and restarts.
- The mail's text, and everything else on the page. That includes the count of untroubled hours and their times, what Undo says that it would take back or why it's refused, what "Fill in our practice plan" draws, the warning of a conflict between two trades, which buttons say that they accept, that a note goes with each kind of proposal, a notice's words and date, and that a drawn week outlasts a reload.

Withdrawing an invitation can end an agreement only in data from before newcomers were asked, since someone who hasn't signed in can't say yes. No test covers that mail, which was tried by hand.

## What a manager is trusted with
Managers say who lives where, and nothing protects residents from one who lies about that. Such a manager can:
- **Read a household's hours,** by moving into an empty unit above or below it, or emptying one. They can trade with it from there too.
- **End any agreement,** and erase its history, by moving one of its households out. They can end their own alone, by moving out and back in. The neighbor is told that the household moved out.
- **Read a resident's agreements, if the resident says yes to living with them,** by moving into the unit first. They can do it from a second account with any name, so the resident is shown its address too. Anyone who was a member before newcomers were asked still is.

Whoever runs the server can read its data folder, which isn't encrypted.

## Finding your way
- share/ has the week, the marks, the terms of a trade and the practice plan, which the page and the server both use.
- src/ is the server. state.stet has what's saved and names the rules, rules.stet tests them, access.stet says who may see what, matching.stet finds a trade, and undo.stet says when a step can be taken back. progress.stet and secrecy.stet hold only proofs.
- site/src/ is the page, which starts in app.stet. Its tests are the scenes in src/.

The page uses Stet's look, dialogs, toasts, menus, combobox and data table. The week's grid and the tower are drawn by hand, since extra/data_table and its grid are for records in rows, and these are pictures to paint on or point at. The choice of mark is a row of toggles and not widgets/tabs, since every mark stays in view on the one grid. Undo is on the first screen and not in a toast, since it has to outlast a reload and show on a housemate's device. extra/undo is for a document that's held in the page.

## Putting it online
Stet's pages are experimental, and `stet doc KNOWN.pages` lists their known bugs.

For a hosting service, run `stet release --verify --target x86_64-linux-gnu` and then `stet deploy docker`, which adds a Dockerfile and out/backup. Ship everything in out/, and give it these settings. `stet doc DEPLOY BACKUPS` has the rest.
- HOST=0.0.0.0 serves other machines, and PORT is 8080 by default. HOSTS lists the names that people call it by, separated by commas, such as notes.example.com or a router's nas.lan or nas.fritz.box. The server refuses any other, apart from an address or a local name such as localhost.
- STET_BEHIND_PROXY=https says that a proxy in front of it handles TLS. With no proxy, as on a local network, set it to `none`. Passwords and cookies then travel unencrypted.
- DATA is the folder that it saves in, which has to be on a disk that lasts. After the first start, set DATA_THERE=1, so that it won't start empty if that disk is missing. Back it up with `out/backup --from FOLDER --to NEW_FOLDER`, and never with cp. Do that before an upgrade, since an earlier release may refuse what a later one has saved.
- ADMIN_EMAIL and ADMIN_PASSWORD add an admin. Use an address that's yours, since its mail can reset the password. If no admin can sign in, a new address adds another.
- SMTP is the mail relay's HOST:PORT, and SMTP_LOGIN is user:password@HOST if it needs a login. MAIL_FROM is the sender's address, and SITE_URL is where a mail's links lead.
