# Who Saw It Firsthand

This is a board for a flood relief team, which says whether each bridge or road is passable and how sure that is.

During a flood, one remark about a washed-out bridge can come back as five separate reports. So field workers post either what they saw themselves or who told them, and the board counts only the witnesses. It marks each place as confirmed, single-source, disputed or stale, and shows who told whom. Coordinators keep the list of places, and link reports that turn out to share a source. When news is taken back or the water changes, the people who passed it on are asked to tell those they told.

SPEC.md is the owner's brief, and NOTES.md has the rules.

## Trying it

You need Stet, and Node 22.15 or later. This starts the server with one admin, and saves its data in data/.

    ADMIN_NAME=Cora ADMIN_EMAIL=cora@example.com ADMIN_PASSWORD=high-water-at-the-mill stet run

Open http://127.0.0.1:8080, and sign in with that address and password. Under Places, add Mill Bridge. Nobody can join uninvited, so under People, invite Ann at ann@example.com and Bo at bo@example.com. The server prints each invitation's link instead of mailing it. Open each link in a separate browser or profile, choose a password, and sign in.

The board now says "Unknown" and "No witness" for Mill Bridge. Have each person open that place, and take these steps.

| Step | What the board then says |
|-|-|
| Ann presses "I saw it", chooses "Not passable" and posts. | Not passable, **Single-source**, 1 current witness, 1 report |
| Bo presses "They told me" on Ann's report, and posts. A retelling adds no witness. | Not passable, **Single-source**, 1 current witness, 2 reports |
| Cora presses "I saw it", and posts "Not passable" too. | Not passable, **Confirmed**, 2 current witnesses, 3 reports |
| Ann presses "Retract" on her report, and then "Retract it". | Not passable, **Single-source**, 1 current witness, 3 reports |

Bo's report now says "Rests on #1, which Ann took back", and a notice asks him to tell anyone who heard it from him.

## What's proved, and what's only tested

To check a change, run `stet prove --thorough` and then `stet test --thorough --scripts`.

The proofs are about the server, and stop at its reply. They cover calls that don't panic, and take Stet's store at its word. **Anything that isn't listed as proved is only tested.** That includes the whole page, sending the replies, accounts and roles, that visitors see nothing, and that names differ.

A report *rests on* the one that it retells or is linked to, and on all that that one rests on. A *story* is a report that rests on no other, with those that rest on it. A *lead* is how to reach a teller outside the team.

### What can be saved
These are proved of every change that the server can make, and are checked again as each is saved. Rows that another build saved aren't checked.
- A report is posted in its author's own name, about a listed place, and isn't seen in the future. It's never edited or removed.
- No report is saved that would give its author more than 1,000 in the last 24 hours.
- Only a report's author can retract it, and that's never undone.
- A report only comes to rest on one with the same place and condition. A retelling is of someone else's report, and is never linked.
- No report rests on itself. Starting from an empty board, each always leads back to the one that began its story.
- A link never puts a report, or any that rests on it, under something that was seen after that report was posted.
- Only coordinators and admins change places, links and other people's names.
- Each link and unlink is recorded with its maker and time. The record gains no other lines, and none is changed or removed.
- A lead is saved under its writer and never changes, and nobody answers a notice for someone else.

### Posting, retracting and linking
It's proved that:
- An accepted post adds one report of its kind, with the source or condition that was sent, and changes no other at its place. A sighting is never saved as newer than the time that was sent.
- An accepted retraction, link or unlink takes effect.
- A link never adds to a place's current and overtaken witnesses taken together, and never makes its "Last seen" newer.
- An author's first retraction of their report is never refused. Nor is a coordinator's link, if the report has no source yet and the link breaks no rule above.

It's only tested which other requests are accepted, that the server takes each coordinator for one, and that details, reasons and leads are saved as they were typed.

### The board and a place's screen
Here a sighting is one that's neither retracted nor linked. Whatever reports are saved, it's proved that:
- The board has every place that isn't archived, and anyone who's signed in is given any place's screen.
- Each witness counts once, by their latest sighting, and only if that's within the place's hours. No retelling or rumor adds a witness or makes one newer.
- A witness is overtaken, and so not current, exactly when two different people saw the opposite later. For a "Not passable", each has to be at least an hour later.
- A place is disputed exactly when current witnesses disagree, confirmed when two or more all agree, single-source when there's one, and stale when it has only older ones.
- "Last seen" is the latest witness's sighting, and in a tie "Not passable". If there are current witnesses, one of them saw that condition.
- Only a Confirmed or Single-source place says when it was the opposite. It gives the latest such sighting within its hours and before "Last seen".
- The counts of reports and rumors are right, and so is each story's label, such as "Overtaken".
- Every story is there, with just its own reports. Each has the kind, times, condition and details that were saved.
- A report is marked exactly when it, or one that it rests on, is retracted, and the mark has the number of such a report.
- Following who told whom always ends, even in damaged data.

It's only tested that the names are right, that a mark is of the nearest retraction, that stories are in order and nothing is listed twice, and what "My reports" and the list of rumors hold.

### Notices
There are four kinds, which tell of a correction, a link, a change and an undone reopening. It's proved that:
- Answering one kind never answers another, and "Got it" is never recorded as having told anyone.
- Answering a correction or a link's notice covers no other report or link. Answering either of the other two covers just the reports that were sent.
- A correction says that a witness stands by the story exactly when it begins with a sighting that isn't retracted. It then has that witness's name and time.
- The last two kinds have their place's true status, counts and "Last seen".
- A change tells of a closing only if the place was last seen not passable, and of a reopening only if it's Confirmed passable.
- A reopening is called undone only if the place is Disputed, has no witness or was last seen not passable. Everyone who answered the notice of that reopening in the last 24 hours is then sent this one, until they answer it too.

Otherwise it's only tested who gets a notice, for which reports or retraction, and for how long. That includes that a witness's retraction is still asked about after "Got it".

### Searches and leads
It's proved that:
- Each result is a saved report, with its own kind, times and condition, and is marked exactly when it, or one that it rests on, is retracted.
- No report is listed twice, and there are as many results as the total says, up to 20. A search saves nothing.
- A saved lead can be read only for its writer, coordinators and admins. It makes no difference to what another worker is sent for the board, a place's screen, a search, "My reports", their notices or the list of rumors.

It's only tested which reports match, what the totals are, which 20 are listed, and the texts in them. So is that posting keeps a lead out of the report itself, and that no other call gives it away. Nothing is proved about how long a reply takes.

### How it's tested
Most tests are scenes, which run the real page against the real server. They cover people acting at once, lost signals, wrong clocks and crashes. src/histories.tests draws whole histories, and after each step compares what four people are sent with a plain version of the app, in src/model.tests. src/messages.tests checks in Chromium what the page's messages cover, and test/large_flood.py runs the built server with 9,000 reports.

## Putting it online

Run `stet release --verify --target x86_64-linux-gnu` and then `stet deploy docker`, which adds a Dockerfile and out/backup. Ship everything in out/, and give it these settings. `stet doc DEPLOY BACKUPS` has the rest.
- HOST=0.0.0.0 serves other machines, and PORT is 8080 by default.
- HOSTS lists the names that people call it by, separated by commas, such as flood.example.com. The server refuses any other, apart from an address or a local name such as localhost.
- STET_BEHIND_PROXY=https says that a proxy in front of it handles TLS. With no proxy, as on a local network, set it to `none`. Passwords and cookies then travel unencrypted.
- DATA is the folder that it saves in, which has to be on a disk that lasts. After the first start, set DATA_THERE=1, so that it won't start empty if that disk is missing.
- ADMIN_EMAIL and ADMIN_PASSWORD add an admin, whose reports go under ADMIN_NAME. Use an address that's yours, since its mail can reset the password. Admins can demote or disable each other. If none can sign in, a new address adds another. Give that one a new ADMIN_NAME too, since it isn't checked for namesakes.
- SMTP is the mail relay's HOST:PORT, and SMTP_LOGIN is user:password@HOST if it needs a login. MAIL_FROM is the sender's address, and SITE_URL is where a mail's links lead.

Keep the server's clock right, since every time and age goes by it.

### Backing up and upgrading
Back up with `out/backup --from FOLDER --to NEW_FOLDER`, and never with cp. Do that before each upgrade, since going back may need it. Once anyone has answered a kind of notice that an older release doesn't have, that release won't start on the data.

The first release can't read corrections as they're saved now. It didn't save which retraction a worker had passed on, so after an upgrade from it they're asked once more.

## Known limits

### Size
Each person can post 1,000 reports in any 24 hours. Nothing else is limited, and a place's screen has all of its reports. **With many sightings, that screen freezes about every 15 seconds,** even if nobody posts. These times are from Chromium on an 8-core machine in January 2027, and a phone will be slower.

| Sightings at one place | Each freeze |
|-|-|
| 100 | 0.06 seconds |
| 300 | 0.1 seconds |
| 1,000 | 0.6 to 1.1 seconds |
| 3,000 | 6 to 10 seconds |

A search reads every report, and is run again every 2 seconds while it's on a screen.

### Other bugs
- If Back brings up the board with no signal or a slow one, a search that's typed there is emptied when the board's answer arrives.
- If a post's reply is long delayed, and its form is closed and another opened, the reply closes the new form unsent.
- A link that's made on another screen can close the question "Unlink report?". It can also make "Link to source" say that there's no possible source, when the report has really just been linked.
- Case isn't ignored in Turkish. "Işık Köprüsü" and "IŞIK KÖPRÜSÜ" can both be listed, and a search for "ışık" misses "Işık".
- The board's box matches places by text that isn't shown, such as "027" from a date, and misses "no witness", which is.

Stet's pages are experimental, and `stet doc KNOWN.pages` lists their own bugs.

### What could mislead someone in the field
With a poor signal or a wrong clock:
- A report that's posted with no signal isn't sent by itself once the page has given up. Someone has to press "Post" again.
- "Cancel" doesn't stop a retraction that's already waiting to be sent.
- With no signal, tapping a place gives only an error, and Back may not bring back the last known board.
- A time button that's pressed between two sleeps with no signal is accepted. If the clock was really set forward before the press, and back by as much during the sleep, the sighting is saved as newer than it was.
- In the hour that repeats when the clocks go back, a typed time is taken as the earlier one, which can put a warning behind an older "Passable".

On the board and in notices:
- Linking someone's warning brings back their earlier sighting, which can turn a place to "Confirmed" and "Passable".
- Someone whose sighting was linked is told to post it again, but the form suggests now, and not when they saw it.
- If a rumor is linked to another that's then withdrawn, the place's flag goes, though its own author never withdrew it.
- Whoever passed on a "Passable" that's only a rumor isn't told when the place closes.
- A mark gives only the nearest retraction. Behind a withdrawn retelling, a search's result doesn't show whether the witness has retracted too.
- A place can be renamed to any free name. Its witnesses go with it, and the change isn't recorded.

In names and searches:
- Punctuation counts. "St Mary's Bridge" and "St Marys Bridge" can both be listed, which splits their witnesses, and "07700-900" doesn't find "07700 900123".
- A field worker gets a plain "No reports match" for a lead that someone else wrote down.
- A phone number after an Arabic name is drawn with its groups in reverse order.
- One person with two accounts is two witnesses, and the app can't tell if a coordinator invites someone twice.
- An invitation that couldn't be delivered looks like any other. Inviting an address again before it's accepted replaces that person's name and role, with no warning.

## Reading the code

The server is in src/, the page is in site/, and share/ has the terms that both use.
- Start with src/rows.stet, which is what's saved. src/state.stet and src/report_rules.stet have the rules for changing it, and src/access.stet says who may do what.
- src/dossier.stet reads one place with its reports. src/verdict.stet counts its witnesses, src/overtaking.stet says who's overtaken, and src/tracing.stet follows who told whom.
- The four kinds of notice come from correction_notices.stet, link_notices.stet, change_notices.stet and reopenings.stet in src/, and are drawn in site/src/notices/.
- On the page, server_clock.stet keeps the server's time, and the compiler checks that no other file reads the device's. last_known.stet watches for a lost signal.
- The claims are written in the terms of src/evidence.stet and src/descent.stet, and their lemmas are in src/proofs/. src/privacy.stet has the proofs about leads. None of those runs.
- The scenes share src/helpers.tests, and src/devices.tests gives them a wrong clock.

The page uses Stet's look, data tables, dialogs, menus, toasts and icons. It leaves five parts that might have fit:
- widgets/relative_time goes by the device's clock, so site/src/server_clock.stet draws ages itself.
- extra/data_table draws the board, but not a search's results. They're 20 quotations at most, in one fixed order, so they're a list as the rumors are.
- extra/tree_view folds branches, and shows a row's buttons only under the pointer or the keys. Who told whom has to show every mark and button at once on a phone, so it's a plain list.
- widgets/combobox is for long lists. A place usually has few tellers, so they're in a plain select.
- icons.bridge looks like a fence at the board's size, so that one icon is drawn by hand.
