# Who Saw It Firsthand

A flood relief board that traces relayed reports back to their witnesses, so that repetition never passes for confirmation.

Field workers post whether a place is passable, as something they saw or something they were told. The board counts independent witnesses, marks each place as confirmed, single-source, disputed or stale, and shows who told whom. Coordinators keep the list of places, chase rumors, and link reports that share a source. When a witness retracts, everyone who passed their report on is asked to correct it, and a witness whose sighting is linked is told who did that. When the water changes, two people's later sightings overtake an earlier one, and whoever reported what it was before is asked to pass on the news. The board's box finds any report by the words that were typed with it. A screen that loses its signal says so, and grays what it last knew. NOTES.md has the rules.

Each person can post at most 1,000 reports in any 24 hours, over all kinds and places, retracted ones included. Nothing but posting is limited. A place's total of reports has no bound, and its screen has all of them, so tens of thousands at one place can make that screen too slow to use. A search reads every report, and is run again every 2 seconds while it's on a screen.

## Starting it

    ADMIN_NAME=Cora ADMIN_EMAIL=cora@example.com ADMIN_PASSWORD=… stet run --watch

That needs Node 22.15 or later. Sign in at http://127.0.0.1:8081, list some places, and invite your team from People. Nobody can join uninvited. `stet run` prints each invitation's link instead of mailing it. Admins give out roles, and can demote or disable each other.

To check a change, run `stet prove --thorough` and then `stet test --thorough --scripts`.

## What's proved

The proofs are about calls that don't panic, and take Stet's store at its word.

**Of every change that the server can make.** Each of these is also checked as a change is saved.
- Only a report's author can retract it, and a retraction is never undone.
- A report is posted in its author's own name, about a listed place, and isn't seen in the future. What was posted is never edited or removed.
- No report is saved that would give its author more than 1,000 in the last 24 hours.
- A report only comes to rest on one that's about the same place and says the same. A retelling is of someone else's report, and is never linked.
- No report rests on itself. Starting from an empty board, every report always leads back to the one that began its story.
- A link never puts a report, or any that rests on it, under a sighting that was made after it was posted.
- Only coordinators and admins change places, links and other people's names.
- Each link and unlink is recorded under its maker's name, with its time. The record gains no other lines, and none is changed or removed.
- A lead is saved under its writer and never changes, and nobody answers or dismisses a notice for someone else.

These don't say that a fair request is accepted, and rows that another build saved aren't checked again.

**Of what a request saves,** if it's accepted:
- A sighting, a retelling or hearsay adds one report of that kind at its place, and changes no other there. A retelling has the source that was named, and the others say what was sent.
- A sighting is never saved as newer than the time that was sent.
- A retraction, a link or an unlink takes effect. An author's first retraction of their report is never refused.
- A link never raises a place's sum of current and overtaken witnesses, and never makes its "Last seen" newer.
- A coordinator's link is never refused if the report has no source yet, the two say the same, and it breaks neither rule above about circles and times.
- "Got it" never changes which retractions anyone is recorded as having passed on. Dismissing a link's notice dismisses no other, and answers no correction.
- Answering the notice of a change covers just the reports that were sent, answers no correction, and dismisses no link's notice.

**Of what the server replies** for the board and for a place's screen, whatever reports are saved:
- The board has every place that isn't archived, and any place's screen is given to anyone who's signed in.
- Each witness counts once, by their latest sighting that's neither retracted nor linked, and only if they saw it within that place's hours. No retelling or rumor adds a witness or makes one newer.
- Such a witness is counted as overtaken, and not as current, exactly when two different people saw the opposite after her, or at least an hour after a "Not passable". Only sightings that are neither retracted nor linked do that, so one person's word never does, however often it's posted or repeated.
- A place is disputed exactly when current witnesses disagree, confirmed when two or more all agree, single-source when there's one, and stale when it has only older ones.
- "Last seen" is the latest witness's sighting, and in a tie the warning. If there's any current witness, one of them saw that condition.
- A Confirmed or Single-source place has the latest time that the opposite was seen, within its hours and before "Last seen", if there is one. No other place has such a time.
- The counts of reports, of rumors and of the rumors that say "Not passable" are right, and so is each story's standing.
- Each report that rests on no other begins a story, which has just the reports that rest on it. Each has the kind, times, condition and note that were saved.
- A report on a place's screen is marked exactly when it, or one that it rests on, is retracted, in whatever order they were posted. The mark names such a report.

These stop at the reply. Sending it and drawing it are only tested.

**Of notices about something that was taken back.** A notice that the server sends names a witness exactly when its story begins with a sighting that isn't retracted, and then has that sighting's author and time. Which notices it sends is only tested, including that the witness's retraction is still asked about after "Got it".

**Of notices of a change.** A notice that the server sends has its place's true status, counts and "Last seen". It tells of a closing only if the place was last seen not passable, and of a reopening only if it's Confirmed passable, by two witnesses who aren't overtaken. Who gets one, for which reports and for how long, and whom it names, are only tested.

**Of a search's reply.** Each result is a saved report, with its own kind, times and condition. It's marked exactly when it, or one that it rests on, is retracted, and the mark names such a report. No report is listed twice, and there are as many results as the total says, up to 20. Which reports match, that the totals count each once, which 20 are listed and in what order, and the names and texts in them are only tested. A search is a query, so it can't change a report or answer a notice.

**Of tracing.** Every walk ends, even on rows that have a circle, where it may fail that request. The marks that it works out name the nearest retraction.

**Of leads.** Only one function can read a private lead, and it gives it only to its writer, coordinators and admins. For any other worker, the replies and refusals for the board, a place's screen, any search, their own reports, their corrections, their notices of links and of changes, and the list of rumors are the same with a lead as without it. That says nothing of timing, and the other calls are only tested.

## What's only tested

Everything else. That includes which other requests are accepted, who is asked to pass on a correction or is told of a link or a change, when someone over the limit can post again, what "My reports" and the list of rumors hold, the order of stories, that no place, story or report is listed twice outside a search, the names and indents on a place's screen, including who overtook a story, that places' and people's names differ, accounts and roles, that visitors see nothing, and all of the page, including its warning that it's out of touch, what it says of a search with no answer, and that opening the folded notices answers none.

src/histories.tests draws histories in which four people post, link, unlink, retract and answer their notices, while hours pass, places change and the server restarts. After each step, it compares what each of them is sent, a search included, with a plain version of the app, in src/model.tests. Other tests cover people acting at once, screens that are out of date or have no signal, lost replies and crashes. test/large_flood.py runs the built server with 8,000 reports, has people race for the last ones that the limit allows, answers a notice that covers 1,000, and searches them all.

## Reading the code

Start with src/rows.stet, which is what's saved. src/verdict.stet counts witnesses, src/overtaking.stet says who's overtaken, src/tracing.stet follows who told whom, and src/search.stet finds reports by their words. src/state.stet and src/report_rules.stet hold the rules, and src/access.stet says who may do what. The page is in site/, where last_known.stet watches for a lost signal, and share/ has the terms that both sides use.

The claims are written in the terms of src/evidence.stet and src/descent.stet, and their lemmas are in src/proofs/. src/privacy.stet has the proofs about leads. None of those runs.

The page uses Stet's look, data tables, dialogs, menus, toasts and icons. It leaves four parts that might have fit:
- extra/data_table draws the board, but not a search's results. They're 20 quotations at most, in one fixed order, so they're a list as the rumors are.
- extra/tree_view folds branches, and shows a row's buttons only under the pointer or the keys. Who told whom has to show every mark and button at once on a phone, so it's a plain list.
- widgets/combobox is for long lists. A place usually has few tellers, so they're in a plain select.
- icons.bridge looks like a fence at the board's size, so that one icon is drawn by hand.

## Putting it online
Stet's pages are experimental, and `stet doc KNOWN.pages` lists their known bugs.

For a hosting service, run `stet release --verify --target x86_64-linux-gnu` and then `stet deploy docker`, which adds a Dockerfile and out/backup. Ship everything in out/, and give it these settings. `stet doc DEPLOY BACKUPS` has the rest.
- HOST=0.0.0.0 serves other machines, and PORT is 8080 by default. HOSTS lists the names that people call it by, separated by commas, such as notes.example.com or a router's nas.lan or nas.fritz.box. The server refuses any other, apart from an address or a local name such as localhost.
- STET_BEHIND_PROXY=https says that a proxy in front of it handles TLS. With no proxy, as on a local network, set it to `none`. Passwords and cookies then travel unencrypted.
- DATA is the folder that it saves in, which has to be on a disk that lasts. After the first start, set DATA_THERE=1, so that it won't start empty if that disk is missing. Back it up with `out/backup --from FOLDER --to NEW_FOLDER`, and never with cp. Do that before upgrading from the first release, which can't read corrections as they're saved now. It didn't save which retraction a worker had passed on, so they're asked once more. Once anyone has pressed "Got it" or dismissed a link's notice, a release from before those won't start on the data either. The same goes for answering the notice of a change.
- ADMIN_EMAIL and ADMIN_PASSWORD add an admin, whose reports go under ADMIN_NAME. Use an address that's yours, since its mail can reset the password. If no admin can sign in, a new address adds another.
- SMTP is the mail relay's HOST:PORT, and SMTP_LOGIN is user:password@HOST if it needs a login. MAIL_FROM is the sender's address, and SITE_URL is where a mail's links lead.
