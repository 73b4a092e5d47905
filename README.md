# Upstairs, Downstairs

In an apartment tower in Seoul, footsteps and piano practice carry between floors. In this web app, each household marks the hours when it needs quiet, could keep quiet, wouldn't mind noise, or would like to practice. The app then suggests an even trade to the households directly above and below each other. They accept it, decline it or propose their own. [NOTES.md](NOTES.md) has the rules, and [AGENTS.md](AGENTS.md) says how to work on the code.

## Running it
You need Stet, and Node 22.15 or later. Start the server, and open http://127.0.0.1:8081.

    ADMIN_EMAIL=admin@example.com ADMIN_PASSWORD=a-long-password stet run --watch

The tower starts empty, with 15 floors of 4 units. These steps take it to an agreement. Press "Sign out" after each one.
1. Press "Create an account", and join as Bo, with bo@example.com and the password a-long-password. The terminal prints the mail that has his code. Enter 1303 as his unit, and press "Tell the office".
2. Do the same for Ann, with ann@example.com and unit 1203.
3. Sign in as admin@example.com, open "Office", and press "Assign" beside each of them.
4. Sign in as Bo, and open "Our hours". Press "We could keep quiet", "Weekend mornings" and "Save our hours".
5. Sign in as Ann, and open "Our hours". Press "We need quiet", "Weekend mornings", "Noise is fine", "Office hours" and "Save our hours". "Home" now suggests quiet for her on Saturday 08:00–11:00, and practice for him on Monday 15:00–18:00. Press "Accept".
6. Sign in as Bo, and press "Accept". Both now see the trade under "Your agreement, every week".

Anyone can create an account, but it shows them no household until they're assigned to one. Admins appoint more managers under "People".

## What's proved
`stet prove` shows these of the server, for every input:
- **Trades are fair.** A proposal joins two vertical neighbors, gives each as many hours, and uses only hours that were offered.
- **Both have to agree.** An agreement begins, changes or ends only when both households accept, or ends when one moves out. Nobody answers for another household, and the history records each step truly.
- **Undo only takes back a household's own newest step,** within 10 minutes, and never changes an agreement.
- **Trades go through.** Neighbors who have no trade yet, and have never dropped one, get a suggestion if their hours allow one, as NOTES.md defines that. It keeps to their wishes, and has no practice at night. A member whose screen is up to date can accept, decline or make a valid proposal.
- **Nobody is slipped into a household.** Joining one that's already there takes a manager, one of its members, and the newcomer's own yes. Only its members change its hours.
- **Secrets are kept.** No reply tells an outsider anything about two households' trades. None tells anyone but a household and its vertical neighbors about its hours.

On the page, it's proved that "Next" skips none of the agreed stretches that it's given.

The proofs trust Stet's store and sign-in, and the rows that an earlier release saved. They don't cover timing, or a call that panics. The proofs of secrecy leave out the nine calls about accounts that test/secrecy.sh lists, and the line or two with which some other calls read accounts or queue mail.

## What's only tested
`stet test` covers the rest, mostly in scenes where several people use the real page and server:
- It checks what the page shows and sends, and follows the example above.
- It checks which hours are suggested, who is in the office's queue, when Undo is offered and when mail is sent, partly by comparing them with plain models.
- It tries accounts and roles, and tries every route for a leak of an email address.
- It tries screens that are out of date, answers that cross, lost replies and crashes.

In data from early releases, withdrawing an invitation can end an agreement. No test covers the mail about that.

## Limits
- A second acceptance is final, with no question and no Undo. If the neighbor then never answers, only a move ends the agreement.
- A household can undo its decline and accept, which binds a neighbor who thought that the proposal was gone.
- A step that's undone still uses up the day's mail, and enough steps push the older ones out of the history.
- Saving hours can lapse a proposal, with no warning, mail or Undo.
- A counter-proposal can replace one that its sender never saw. A note can be changed just before it's accepted, and one that's sent with an acceptance is only in the history.
- A proposal from "Fill in our practice plan" can show one neighbor when the other wouldn't mind noise.
- Two housemates who edit their hours at once have to choose without seeing each other's, and "Use theirs" may do nothing.
- A newcomer who is turned away isn't told, and nor is the office.
- A new calendar file doesn't cancel the events of an old one.
- A tower can't skip a floor's number, such as 4.

## What a manager is trusted with
Managers say who lives where, and nothing protects residents from one who lies about that. Such a manager can:
- **Read a household's hours,** by moving into an empty unit above or below it, or emptying one. They can trade with it from there too.
- **End any agreement,** and erase its history, by moving one of its households out. They can end their own alone, by moving out and back in. The neighbor is told that the household moved out.
- **Read a resident's agreements, if the resident says yes to living with them,** by moving into the unit first. They can do it from a second account with any name, so the resident is shown its address too. Anyone who was a member before newcomers were asked still is.

Whoever runs the server can read its data folder, which isn't encrypted.

## Putting it online
Stet's pages are experimental, and `stet doc KNOWN.pages` lists their known bugs.

For a hosting service, run `stet release --verify --target x86_64-linux-gnu` and then `stet deploy docker`, which adds a Dockerfile and out/backup. Ship everything in out/, and give it these settings. `stet doc DEPLOY BACKUPS` has the rest.
- HOST=0.0.0.0 serves other machines, and PORT is 8080 by default. HOSTS lists the names that people call it by, separated by commas, such as notes.example.com or a router's nas.lan or nas.fritz.box. The server refuses any other, apart from an address or a local name such as localhost.
- STET_BEHIND_PROXY=https says that a proxy in front of it handles TLS. With no proxy, as on a local network, set it to `none`. Passwords and cookies then travel unencrypted.
- DATA is the folder that it saves in, which has to be on a disk that lasts. After the first start, set DATA_THERE=1, so that it won't start empty if that disk is missing. Back it up with `out/backup --from FOLDER --to NEW_FOLDER`, and never with cp. Do that before an upgrade, since an earlier release may refuse what a later one has saved.
- ADMIN_EMAIL and ADMIN_PASSWORD add an admin. Use an address that's yours, since its mail can reset the password. If no admin can sign in, a new address adds another.
- SMTP is the mail relay's HOST:PORT, and SMTP_LOGIN is user:password@HOST if it needs a login. MAIL_FROM is the sender's address, and SITE_URL is where a mail's links lead.

## The page's parts
The page uses Stet's look, dialogs, toasts, menus, combobox and data table. The week and the tower are drawn by hand, since they're pictures to paint on or point at, and extra/data_table is for records. The marks are toggles and not tabs, since all of them stay in view. Undo isn't a toast or extra/undo, since it has to outlast a reload and show on a housemate's device.
