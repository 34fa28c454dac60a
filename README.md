# Who Saw It Firsthand

A flood relief board that traces relayed reports back to their witnesses, so that repetition never passes for confirmation.

Field workers post whether a place is passable, as something they saw or something they were told. The board counts independent witnesses, marks each place as confirmed, single-source, disputed or stale, and shows who told whom. Coordinators keep the list of places, chase rumors, and link reports that share a source. When a witness retracts, everyone who passed their report on is asked to correct it. NOTES.md has the rules.

## Starting it

    ADMIN_NAME=Cora ADMIN_EMAIL=cora@example.com ADMIN_PASSWORD=… stet run --watch

That needs Node 22.15 or later. Sign in at http://127.0.0.1:8081, list some places, and invite your team from People. Nobody can join uninvited. `stet run` prints each invitation's link instead of mailing it. Admins give out roles, and can demote or disable each other.

To check a change, run `stet prove --thorough` and then `stet test --thorough --scripts`.

## What's proved

Of every change that the server can make:
- Only a report's author can retract it, and a retraction is never undone.
- A report is posted in its author's own name, about a listed place, and isn't seen in the future. What was posted is never edited or removed.
- A report only comes to rest on one that's about the same place and says the same.
- Only coordinators and admins change places and links. Each link and unlink is recorded under their name, and no line of that record is changed or removed.

Of the functions that read a place's reports and judge them:
- Each witness counts once, by their latest sighting that's neither retracted nor linked, and with the time that they saw it. No retelling or rumor adds a witness or makes one newer.
- Given the time before which sightings are stale, a place is disputed exactly when current witnesses disagree, confirmed when two or more all agree, single-source when there's one, and stale when it has only older ones.
- A report is marked exactly when it's retracted or its source is marked, in whatever order they were posted.

Only one function can read a private lead, and it gives it only to its writer, coordinators and admins.

That no link makes a report rest on itself is checked on every change, but isn't proved.

## What's only tested

Everything else. That includes working out when a place goes stale, getting the results above onto the screens, the board's counts, the tree and the timeline, refusing a link to a later sighting, who is asked to pass on a correction, and that visitors see nothing. The tests cover people acting at once, screens that are out of date, lost replies, crashes and restarts. test/large_flood.py runs the built server with 7,000 reports.

## Reading the code

Start with src/rows.stet, which is what's saved. src/verdict.stet counts witnesses, and src/tracing.stet follows who told whom. src/state.stet and src/report_rules.stet hold the rules, and src/access.stet says who may do what. The page is in site/, and share/ has the terms that both sides use.

The page uses Stet's look, data tables, dialogs, menus, toasts and icons. It leaves two parts that might have fit:
- extra/tree_view folds branches, and shows a row's buttons only under the pointer or the keys. Who told whom has to show every mark and button at once on a phone, so it's a plain list.
- widgets/combobox is for long lists. A place usually has few tellers, so they're in a plain select.

## Putting it online
Stet's pages are experimental, and `stet doc KNOWN.pages` lists their known bugs.

For a hosting service, run `stet release --verify --target x86_64-linux-gnu` and then `stet deploy docker`, which adds a Dockerfile and out/backup. Ship everything in out/, and give it these settings. `stet doc DEPLOY BACKUPS` has the rest.
- HOST=0.0.0.0 serves other machines, and PORT is 8080 by default. HOSTS lists the names that people call it by, separated by commas, such as notes.example.com or a router's nas.lan or nas.fritz.box. The server refuses any other, apart from an address or a local name such as localhost.
- STET_BEHIND_PROXY=https says that a proxy in front of it handles TLS. With no proxy, as on a local network, set it to `none`. Passwords and cookies then travel unencrypted.
- DATA is the folder that it saves in, which has to be on a disk that lasts. After the first start, set DATA_THERE=1, so that it won't start empty if that disk is missing. Back it up with `out/backup --from FOLDER --to NEW_FOLDER`, and never with cp.
- ADMIN_EMAIL and ADMIN_PASSWORD add an admin, whose reports go under ADMIN_NAME. Use an address that's yours, since its mail can reset the password. If no admin can sign in, a new address adds another.
- SMTP is the mail relay's HOST:PORT, and SMTP_LOGIN is user:password@HOST if it needs a login. MAIL_FROM is the sender's address, and SITE_URL is where a mail's links lead.
