# Who Saw It Firsthand

A flood relief board that traces relayed reports back to their witnesses, so that repetition never passes for confirmation.

Field workers post whether a place is passable, as something they saw or something they were told. The board counts independent witnesses, marks each place as confirmed, single-source, disputed or stale, and shows who told whom. Coordinators keep the list of places, chase rumors, and link reports that share a source. When a witness retracts, everyone who passed their report on is asked to correct it, and a witness whose sighting is linked is told who did that. When the water changes, two people's later sightings overtake an earlier one, and whoever reported what it was before is asked to pass on the news. If a reopening that they passed on then fails within a day, they're told that too. The board's box finds any report by the words that were typed with it. A screen that loses its signal says so, and grays what it last knew. NOTES.md has the rules.

Each person can post at most 1,000 reports in any 24 hours, over all kinds and places, retracted ones included. Nothing but posting is limited. A place's total of reports has no bound, and its screen has all of them, so tens of thousands at one place can make that screen too slow to use. A search reads every report, and is run again every 2 seconds while it's on a screen.

Times and ages go by the server's clock, so keep that right. While a device's own clock is over 5 minutes wrong, its form says so and refuses a time that's typed by hand. The time buttons still work.

## Starting it

    ADMIN_NAME=Cora ADMIN_EMAIL=cora@example.com ADMIN_PASSWORD=… stet run --watch

That needs Node 22.15 or later. Sign in at http://127.0.0.1:8081, list some places, and invite your team from People. Nobody can join uninvited. `stet run` prints each invitation's link instead of mailing it. Admins give out roles, and can demote or disable each other.

To check a change, run `stet prove --thorough` and then `stet test --thorough --scripts`.

## What's proved

The proofs are about the server, and stop at its reply. Sending that, and all of the page, are only tested. They cover calls that don't panic, and take Stet's store at its word.

A report *rests on* the one that it retells or is linked to, and on all that that one rests on. A *story* is a report that rests on no other, with those that rest on it. A *lead* is how to reach a teller outside the team.

**Of every change that the server can make.** Each of these is also checked as a change is saved.
- Only a report's author can retract it, and a retraction is never undone.
- A report is posted in its author's own name, about a listed place, and isn't seen in the future. What was posted is never edited or removed.
- No report is saved that would give its author more than 1,000 in the last 24 hours.
- A report only comes to rest on one that's about the same place and gives the same condition. A retelling is of someone else's report, and is never linked.
- No report rests on itself. Starting from an empty board, every report always leads back to the one that began its story.
- A link never puts a report, or any that rests on it, under something that was seen after that report was posted.
- Only coordinators and admins change places, links and other people's names.
- Each link and unlink is recorded under its maker's name, with its time. The record gains no other lines, and none is changed or removed.
- A lead is saved under its writer and never changes, and nobody answers or dismisses a notice for someone else.

These don't say that a fair request is accepted, and rows that another build saved aren't checked again.

**Of what a request saves,** if it's accepted. That details, reasons and leads are saved as they were typed is only tested.
- A sighting, a retelling or hearsay adds one report of that kind at its place, and changes no other there. A retelling has the source that was named, and the others have the condition that was sent.
- A sighting is never saved as newer than the time that was sent.
- A retraction, a link or an unlink takes effect.
- A link never adds to a place's witnesses, counting both current and overtaken ones, and never makes its "Last seen" newer.
- "Got it" is never recorded as having told anyone.
- Answering one kind of notice never answers another kind. The kinds are corrections, links, changes and reopenings that no longer hold.
- Answering a correction covers no other report's, and dismissing a link's notice dismisses no other link's. Answering either of the other two covers just the reports that were sent. That the page sends those that it showed is only tested.

**Of what's never refused:**
- An author's first retraction of their report.
- A coordinator's link, if the report has no source yet, the two give the same condition, and it breaks neither rule above about resting on itself or on something seen later. That the server takes each coordinator for one is only tested.

**Of the board and a place's screen,** whatever reports are saved. Here a sighting is one that's neither retracted nor linked.
- The board has every place that isn't archived, and any place's screen is given to anyone who's signed in.
- Each witness counts once, by their latest sighting, and only if they saw it within that place's hours. No retelling or rumor adds a witness or makes one newer.
- A witness is overtaken, and so not current, exactly when two different people saw the opposite later. To overtake a "Not passable", each has to have seen it at least an hour later. One person's word never overtakes, however often it's posted or repeated.
- A place is disputed exactly when current witnesses disagree, confirmed when two or more all agree, single-source when there's one, and stale when it has only older ones.
- "Last seen" is the latest witness's sighting, and in a tie "Not passable". If there's any current witness, one of them saw that condition.
- Only a Confirmed or Single-source place says when it was the opposite. It gives the latest such sighting that's within its hours and before "Last seen", if there is one.
- The counts of reports, of rumors and of the rumors that say "Not passable" are right. So is each story's label, such as "Overtaken" or "Too old to count".
- Every story is there, with just its own reports. Each has the kind, times, condition and details that were saved.
- A report is marked exactly when it, or one that it rests on, is retracted, in whatever order they were posted. The mark has the number of such a report.

**Of notices.** Apart from the last line here, who gets a notice, for which reports and for how long, is only tested. That includes that a witness's retraction is still asked about after "Got it".
- A notice that something was taken back says that a witness stands by it exactly when the story begins with a sighting that isn't retracted. It then has that witness's name, and when they saw it. Which retraction it tells of is only tested.
- A notice of a change has its place's true status, counts and "Last seen". It tells of a closing only if the place was last seen not passable, and of a reopening only if it's Confirmed passable, by two witnesses who aren't overtaken.
- A notice that a reopening no longer holds has its place's true status, counts and "Last seen", and that place is Disputed, has no witness or was last seen not passable.
- Anyone who answered the notice of a reopening in the last 24 hours, and hasn't answered this one for it, is sent this one unless the place was last seen passable and isn't Disputed. That nobody else is, and which reopenings it's shown for, are only tested.

**Of a search.** Which reports match, that the totals count each once, which 20 are listed and in what order, and the texts in them are only tested.
- Each result is a saved report, with its own kind, times and condition.
- It's marked exactly when it, or one that it rests on, is retracted. The mark has the number of such a report.
- No report is listed twice, and there are as many results as the total says, up to 20.
- Searching can't change a report or answer a notice, since a query can't save anything.

**Of tracing.** Following who told whom always ends. If damaged data had a report resting on itself, the request might fail, but it wouldn't hang.

**Of leads.** A saved lead can be read only for its writer, coordinators and admins. It makes no difference to what any other worker is sent for the board, a place's screen, a search, "My reports", their notices or the list of rumors. That posting keeps the lead out of the report itself, which everyone sees, is only tested, and so are the other calls. Nothing is proved about how long a reply takes.

## What's only tested

Everything else. That includes:
- The names in who told whom, in marks, in results and in notices, apart from the witness above. So who's named as a report's author or teller, or as having overtaken a story, is only tested.
- That a mark that's sent is of the nearest retraction, when there are several.
- Which other requests are accepted, and when someone over the limit can post again.
- What "My reports" and the list of rumors hold, the order and indents of stories, and that no place, story or report is listed twice outside a search.
- That places' and people's names differ, accounts and roles, and that visitors see nothing.
- All of the page, including how it keeps the server's time, what its messages cover, its warning that it's out of touch, what it says of a search with no answer, and that opening the folded notices answers none. REVIEWS.md lists the bugs that are known in it. The compiler does check that only site/src/server_clock.stet reads the device's date and time.

src/histories.tests draws histories in which four people post, link, unlink, retract and answer their notices, while hours pass, places change and the server restarts. After each step, it compares what each of them is sent, a search included, with a plain version of the app, in src/model.tests. Other tests cover people acting at once, screens that are out of date or have no signal, lost replies and crashes. src/clocks.tests draws devices whose clocks are wrong, or are set while they sleep and lose their signal, and src/messages.tests checks in Chromium what the page's messages cover. test/large_flood.py runs the built server with 8,000 reports, has people race for the last ones that the limit allows, answers notices that cover 1,000, and searches them all.

## Reading the code

Start with src/rows.stet, which is what's saved. src/verdict.stet counts witnesses, src/overtaking.stet says who's overtaken, src/tracing.stet follows who told whom, and src/search.stet finds reports by their words. src/state.stet and src/report_rules.stet hold the rules, and src/access.stet says who may do what. The page is in site/, where server_clock.stet keeps the server's time and last_known.stet watches for a lost signal. share/ has the terms that both sides use.

The claims are written in the terms of src/evidence.stet and src/descent.stet, and their lemmas are in src/proofs/. src/privacy.stet has the proofs about leads. None of those runs.

The page uses Stet's look, data tables, dialogs, menus, toasts and icons. It leaves five parts that might have fit:
- widgets/relative_time goes by the device's clock, so site/src/server_clock.stet draws ages itself.
- extra/data_table draws the board, but not a search's results. They're 20 quotations at most, in one fixed order, so they're a list as the rumors are.
- extra/tree_view folds branches, and shows a row's buttons only under the pointer or the keys. Who told whom has to show every mark and button at once on a phone, so it's a plain list.
- widgets/combobox is for long lists. A place usually has few tellers, so they're in a plain select.
- icons.bridge looks like a fence at the board's size, so that one icon is drawn by hand.

## Putting it online
Stet's pages are experimental, and `stet doc KNOWN.pages` lists their known bugs.

For a hosting service, run `stet release --verify --target x86_64-linux-gnu` and then `stet deploy docker`, which adds a Dockerfile and out/backup. Ship everything in out/, and give it these settings. `stet doc DEPLOY BACKUPS` has the rest.
- HOST=0.0.0.0 serves other machines, and PORT is 8080 by default. HOSTS lists the names that people call it by, separated by commas, such as notes.example.com or a router's nas.lan or nas.fritz.box. The server refuses any other, apart from an address or a local name such as localhost.
- STET_BEHIND_PROXY=https says that a proxy in front of it handles TLS. With no proxy, as on a local network, set it to `none`. Passwords and cookies then travel unencrypted.
- DATA is the folder that it saves in, which has to be on a disk that lasts. After the first start, set DATA_THERE=1, so that it won't start empty if that disk is missing. Back it up with `out/backup --from FOLDER --to NEW_FOLDER`, and never with cp. Do that before upgrading from the first release, which can't read corrections as they're saved now. It didn't save which retraction a worker had passed on, so they're asked once more. Once anyone has pressed "Got it" or dismissed a link's notice, a release from before those won't start on the data either. The same goes for answering the notice of a change, or of a reopening that no longer holds.
- ADMIN_EMAIL and ADMIN_PASSWORD add an admin, whose reports go under ADMIN_NAME. Use an address that's yours, since its mail can reset the password. If no admin can sign in, a new address adds another.
- SMTP is the mail relay's HOST:PORT, and SMTP_LOGIN is user:password@HOST if it needs a login. MAIL_FROM is the sender's address, and SITE_URL is where a mail's links lead.
