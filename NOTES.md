# Notes

## Open question
- With no signal, a clock that's set forward before a time button is pressed, and set back by just as much while the device then sleeps, looks to a page exactly like two sleeps. That sighting is saved as newer by the clock's error. The only way to stop it is to refuse every press that falls between two sleeps with no signal, which would often hold up warnings from phones whose clocks are right. So those are accepted. Should they be refused instead?

## Rules that always hold
Who may see and do what:
- A visitor sees nothing but the forms for signing in.
- A field worker sees every place and report, posts reports, and takes back their own.
- A coordinator also keeps the list of places, links and unlinks reports, and invites and disables field workers.
- An admin also gives out roles.
- How to reach an outside teller is seen only by coordinators and by the worker who wrote it down. It makes no difference to anyone else's search, not even to the total.

Counting:
- A witness counts once, however many people relay their report and however often they post.
- Only a sighting makes a witness, and only while it's neither retracted nor linked to another report.
- A place is confirmed only if two different people who aren't overtaken have recently seen the same thing there, and no current witness disagrees.
- No sighting is overtaken on one person's word, however often they post or are repeated.
- Relaying a sighting never makes it newer. Its age goes by when it was seen.
- Linking a report never raises the sum of current and overtaken witnesses, and never makes a place's "Last seen" newer.

Reports:
- Nobody posts in someone else's name, and nobody reports seeing something in the future.
- No wrong clock or slow line makes a sighting seem over two minutes newer than the button that was pressed says.
- Nobody posts more than 1,000 reports in any 24 hours, over all kinds and places, retracted ones included, even by posting many at once or across a restart.
- What was posted is never edited or removed, and nor is a place ever removed.
- A report rests only on another about the same place that says the same thing, and never on itself, however indirectly.
- Only the witness can retract a sighting. Not even an admin can, and it can't be undone.
- A retraction marks every report that rests on the sighting, including one that's posted or linked at the same moment or later.
- No notice says that a witness stands by a sighting that they've retracted, and "Got it" never dismisses their retraction.
- A status whose answer is over two minutes old is always "Last known", however its screen was reached.
- Nobody is told that a place has reopened unless it's Confirmed passable.
- Answering one notice never answers another.
- Every link and unlink is recorded under its coordinator's name, and that record never changes. It has no other lines.

Searching:
- A result that is retracted, or rests on a report that is, always says so.
- No report is listed or counted twice.
- Searching, or opening the folded notices, changes no report and answers no notice.

## Other rules
- Only people who are invited may join, since one person with two accounts would be two witnesses. The app can't tell if a coordinator invites the same person twice.
- An invitation is refused if someone else has its name, compared as places' names are, even if they're disabled or have only been invited. Namesakes that an earlier release let in stay, and can be sent their invitation again. ADMIN_NAME isn't checked.
- A place that has reports can be renamed to any name that's free. Its reports follow it, and the change isn't recorded.
- No two places have the same name, whatever its case, spacing and invisible marks, even if one is archived. The apostrophes ' ‘ ’ are one mark, and the quotes " “ ” are another. A pair that an earlier release let in stays until one is renamed.
- An archived place leaves the board and takes no new reports. Its reports can still be read, retracted and linked.
- The form's suggested time, its four time buttons and every age on a screen go by the server's clock, to within two minutes.
- While the device's clock is over 5 minutes wrong, the form says so and refuses a time that's typed by hand, keeping what was typed. The buttons still work. Sleeping doesn't make a clock wrong.
- Until the server answers, a clock that's set forward is taken for a sleep. So if the clock was set while there was no signal, and the device slept or its clock was set both before and after a button was pressed, the form may ask for the time to be chosen again.
- A sighting that's dated up to 5 minutes ahead, as by a fast clock, is saved as seen now. One that's further ahead, or over 30 days old, is refused.
- When the clocks go back, a time that's typed by hand and that they showed twice is taken as the earlier.
- A screen that has had no answer from the server for two minutes, time asleep included, says so, with the date and time of the last one. That can't be dismissed. On the board and a place's screen, every status and condition is then grayed and labeled "Last known". So are the lines about what was seen last or before and who's overtaken, the results of a search, and on any screen the notices of a change, folded or not, and of a reopening that no longer holds. It all clears when fresh answers arrive, and what's being typed is kept.
- An open screen hears from the server every 15 seconds, or 30 if it's hidden, even if nobody posts. The two minutes count from the time in that answer, which is the server's, and is the time that's shown. So a screen that Back or Forward brings up with an older answer has the warning at once, until its fresh one comes.
- A dialog closes only by its own buttons or Escape, and not by a tap beside it.
- A report that's over the limit is refused, and what was typed stays. The refusal says when there will be room, in the device's time zone and rounded up to the minute. Reports from before there was a limit count too. Nothing but posting is limited.
- Nobody retells their own report.
- If the teller isn't on the board, a worker posts hearsay with no source. It has no witness, and a coordinator can link it to one later.
- A place that nobody has seen is marked "No witness".
- Coordinators choose how long a sighting counts at each place, from 1 to 48 hours. It starts at 6.
- A place is disputed for as long as current witnesses disagree, whichever side has more. The board and its screen say what was last seen.
- "Seen", here and below, means in a sighting that's neither retracted nor linked, by its own time, whenever it was posted.
- A "Passable" is overtaken once two different people have seen the place not passable after it. A "Not passable" is overtaken once two have each seen it passable at least an hour after it. Their sightings go on overtaking it after they look again.
- A witness whose word is overtaken isn't current, so she neither confirms nor disputes, and her earlier sightings don't come back. She's counted apart until she goes stale, and a link or a retraction may make her current again.
- Her story is labeled "Overtaken", comes after those that count, and is dimmed in the chart. It names the last two people to have seen the opposite. It isn't marked as retracted, and can be retold.
- A Confirmed or Single-source place says when the opposite was last seen, if that's within its hours and before "Last seen". The time has its date unless that's today.
- A witness's word is the sighting that they saw last, or in a tie posted last. If that's retracted or linked, their one before counts again, even if it said the opposite. So a link can turn "Disputed" into "Confirmed".
- A stale sighting neither confirms nor disputes a current one.
- If two witnesses saw different things at the same time, "Not passable" is shown as the latest.
- Untraced hearsay is called a rumor, and is flagged for as long as a sighting at its place would count. The flag says how many claim each condition, the warning first.
- Someone who posted a retelling or hearsay can withdraw it. That marks the reports that rest on it, and never changes the count of witnesses.
- A sighting or hearsay can be linked to one source, and takes its retellings with it. A retelling keeps the source that its author named.
- On grounds of time, a link is refused only if its source, or a report that the source rests on, was seen after the linked report, or one resting on it, was posted. The time that the linked report gives doesn't matter.
- A coordinator can link a sighting to hearsay, even their own, and even if it's been withdrawn.
- When someone else links a sighting that isn't retracted, its author gets a notice on every screen, even for a link that an earlier release made. It names the place, the coordinator, their reason and the source's author, and says that the sighting no longer counts and to post it again if they did see it.
- That notice stays until it's dismissed or the link is undone, even if the sighting is then retracted. Dismissing it covers only the link that was shown, and no correction.
- A linked sighting's author can still retract it. That doesn't affect its source.
- When a report is taken back, everyone whose report rests on it is asked, on every screen, to tell the people they told. That stays until they say that they have, even if they withdraw their own report.
- But while the story begins with a sighting that isn't retracted, they're asked for no correction. The notice says whose report was withdrawn, names the witness and when they saw it, says that they haven't taken it back, and has the button "Got it". A screen that's out of touch says only that they hadn't.
- "Got it" doesn't count as having told anyone. If a link or an unlink leaves the story beginning with hearsay, or with the report that was taken back, the worker is asked to correct it.
- A worker is shown a report's retractions one at a time, nearest first, and either button covers only the one that's shown. They're asked again after another in the same chain, even if they've withdrawn their own report.
- A report is out of date if its story begins with a sighting that isn't retracted, and either it says "Passable" and the place was last seen not passable, or it says "Not passable" and the place is Confirmed passable.
- Its author then gets a notice of the change on every screen, even if they're the witness or the place is stale or archived. That's while they posted it less than 24 hours ago, haven't taken it back, and haven't seen the opposite at or after that sighting's time.
- A person has one such notice for each place. It gives what they reported, who last saw what and when, and the status now. Of several who saw it then, it names the one who posted last. It asks them to tell the people they told, and never suggests that anyone was wrong.
- Its "I've told them" covers just the reports that it was shown for, and no other kind of notice. That's for good, even if the notice has gone by the time that the press arrives, or the water changes again.
- For 24 hours after someone answers the notice of a reopening, they have a notice on every screen whenever that place is Disputed, has no witness, or was last seen not passable. That's for any reason, even their own sighting, and even if the place is archived or they answered under an earlier release. Going stale alone brings none.
- A person has one such notice for each place. It says that the reopening that they passed on no longer holds, gives who last saw what and when, and the status now, and asks them to tell the people they told. It goes while the place is last seen passable and isn't Disputed.
- Its "I've told them" ends it for good, for just the reopenings that it was shown for, even if it has gone by the time that the press arrives.
- Three or more notices of a change are folded into one, which names each place and what was last seen there. It opens in place, and stays open from screen to screen until it's folded again or fewer than three are left. Other notices never fold.
- The board's "Find a place or report" box filters its rows. From three characters on, not counting spaces or invisible marks, it also lists reports below them. If no row is left, it then says just "No places match". The box is there even if no place is on the board, and empties when the board is left.
- A search looks within a report's details, how to reach its teller, and its own reason for being taken back, each by itself. It compares them as places' names are, so the curl of an apostrophe or a quote doesn't count, accents and other punctuation do, and nothing is a wildcard. It covers reports of any age at every place, retracted or archived or not, whichever tile is pressed.
- It gives the total of reports and places, and lists the 20 that were posted last, newest first. A result has its place, number, author, condition, how they know, any mark of a retraction, and each text that matched, whole and as typed. Its condition is labeled "Reported", and is neither green nor red. It opens its place's screen at that report.
- Results follow other people's changes. Those for earlier words are never shown for new ones. A search that gets no answer says that it can't search now, never "No reports match", and tries again by itself.
- The page's own messages, such as that a report is posted or that the page couldn't be brought up to date, never cover the bottom bar, a dialog or each other. If there are too many for their room, they scroll. A dialog's buttons stay in sight while the rest of its form scrolls.
- Changing a place's hours applies at once to the sightings that it already has.
- A disabled person's reports stay, and count until they go stale.
