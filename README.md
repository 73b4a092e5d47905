# Upstairs, Downstairs

A web app for a Seoul apartment tower. Each household marks the hours when it needs quiet, could keep quiet, or wouldn't mind noise. The app then suggests a trade to the households directly above and below each other, such as a quiet Sunday morning for an afternoon of piano practice. They accept it, decline it or propose their own. [NOTES.md](NOTES.md) has the rules, and the open questions.

    ADMIN_EMAIL=you@example.com ADMIN_PASSWORD=a-long-password stet run --watch

Open http://127.0.0.1:8081, sign in as that admin, and describe the tower in the Office. Residents join with a code that's mailed to them, which `stet run` prints, and say where they live. A manager then assigns them. Admins appoint managers, and can demote or disable each other. It needs Node 22.15 or later, and starts with no settings too, though nobody can then assign a unit.

## What's proved
`stet prove` shows these for every mutation, and they're checked again at each save:
- A proposal or an agreement joins only two households that are directly above and below each other. Both are erased when either household leaves.
- A proposal uses only hours that the giving household offers, even after either changes its hours.
- Nobody accepts for another household. An agreement begins, changes or ends only when one household takes up the terms that the other has accepted, or when one leaves.
- Only a household's members change its hours, or let someone join it.
- Only a manager assigns a unit, moves someone out or changes the tower, and every household is in the tower.

It also shows that:
- Any trade gives each household the same number of hours, and has nobody both keep quiet and practice in one hour. Terms that break this can't be built, or read from a request.
- A suggestion gives a household only quiet that it asked for. It puts practice only between 09:00 and 21:00, and never in an hour when either of the two needs quiet.
- The three queries in src/neighbors.stet give the same reply, or refusal, whatever another pair of households has proposed or agreed.

These proofs trust Stet's store and sign-in, and an app that refused everything would pass them.

## What's only tested
`stet test` covers the rest, with scenes in which several people use the real page and server:
- That a suggestion is found when one exists, which one comes first, and that accepting it really saves the agreement.
- That the other routes give away no agreement, and that only vertical neighbors see a household's hours.
- Which units a tower of a given size has, and that a withdrawn proposal is gone.
- That a unit has a household just when it has a member, which is also checked at each save.
- Screens that are out of date, answers that cross, lost replies, crashes and restarts.
- The mail, and everything on the page.

Whoever runs the server can read its data folder, which isn't encrypted. A manager can move a whole household out, which erases its agreements without showing them.

## Finding your way
- share/ has the week, the marks and the terms of a trade, which the page and the server both use.
- src/ is the server. state.stet has what's saved and names the rules, rules.stet tests them, access.stet says who may see what, and matching.stet finds a trade.
- site/src/ is the page, which starts in app.stet. Its tests are the scenes in src/.

The page uses Stet's look, dialogs, toasts, menus, combobox and data table. The week's grid and the tower are drawn by hand, since extra/data_table and its grid are for records in rows, and these are pictures to paint on or point at. The choice of mark is a row of toggles and not widgets/tabs, since every mark stays in view on the one grid.

## Putting it online
Stet's pages are experimental, and `stet doc KNOWN.pages` lists their known bugs.

For a hosting service, run `stet release --verify --target x86_64-linux-gnu` and then `stet deploy docker`, which adds a Dockerfile and out/backup. Ship everything in out/, and give it these settings. `stet doc DEPLOY BACKUPS` has the rest.
- HOST=0.0.0.0 serves other machines, and PORT is 8080 by default. HOSTS lists the names that people call it by, separated by commas, such as notes.example.com or a router's nas.lan or nas.fritz.box. The server refuses any other, apart from an address or a local name such as localhost.
- STET_BEHIND_PROXY=https says that a proxy in front of it handles TLS. With no proxy, as on a local network, set it to `none`. Passwords and cookies then travel unencrypted.
- DATA is the folder that it saves in, which has to be on a disk that lasts. After the first start, set DATA_THERE=1, so that it won't start empty if that disk is missing. Back it up with `out/backup --from FOLDER --to NEW_FOLDER`, and never with cp.
- ADMIN_EMAIL and ADMIN_PASSWORD add an admin. Use an address that's yours, since its mail can reset the password. If no admin can sign in, a new address adds another.
- SMTP is the mail relay's HOST:PORT, and SMTP_LOGIN is user:password@HOST if it needs a login. MAIL_FROM is the sender's address, and SITE_URL is where a mail's links lead.
