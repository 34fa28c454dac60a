# Notes

## Rules that always hold

### Who may see and do what
- A visitor sees nothing but the forms for signing in.
- A field worker sees every place and report, posts reports, and takes back their own.
- A coordinator also keeps the list of places, links and unlinks reports, and invites and disables field workers. An admin also gives out roles.
- How to reach an outside teller is seen only by coordinators and by the worker who wrote it down. It makes no difference to anyone else's search, not even to the total.

### Counting
- A witness counts once, however many people relay their report and however often they post.
- Only a sighting makes a witness, and only while it's neither retracted nor linked to another report.
- A place is confirmed only if two different people who aren't overtaken have recently seen the same thing there, and no current witness disagrees.
- No sighting is overtaken on one person's word, however often they post or are repeated.
- Relaying a sighting never makes it newer. Its age goes by when it was seen.
- Linking a report never raises the sum of current and overtaken witnesses, and never makes a place's "Last seen" newer.

### Reports
- Nobody posts in someone else's name, and nobody reports seeing something in the future.
- Nobody posts more than 1,000 reports in any 24 hours, over all kinds and places, retracted ones included, even by posting many at once or across a restart.
- What was posted is never edited or removed, and nor is a place ever removed.
- A report rests only on another about the same place that says the same thing, and never on itself, however indirectly.
- Only the witness can retract a sighting. Not even an admin can, and it can't be undone.
- A retraction marks every report that rests on the sighting, including one that's posted or linked at the same moment or later.
- Every link and unlink is recorded under its coordinator's name, and that record never changes. It has no other lines.

### Time
- No wrong clock or slow line makes a sighting seem over two minutes newer than the button that was pressed says. The one exception is a press that falls between what look like two sleeps with no signal, which is accepted. A clock that's set forward before the press, and set back by just as much while the device then sleeps, looks the same, and makes the sighting newer by its error.
- A status whose answer is over two minutes old is always "Last known", however its screen was reached.

### Notices
- No notice says that a witness stands by a sighting that they've retracted, and "Got it" never dismisses their retraction.
- Nobody is told that a place has reopened unless it's Confirmed passable.
- Answering one notice never answers another, and opening the folded notices answers none.

### Searching
- A result that is retracted, or rests on a report that is, always says so.
- No report is listed or counted twice.
- Searching changes no report and answers no notice.

## Other rules

### People and places
- Names are compared without regard to case, spacing or invisible marks. The apostrophes ' ‘ ’ are one mark, and the quotes " “ ” are another. Accents and other punctuation count.
- No two places have the same name, even if one is archived. An invitation is refused if someone else has its name, even if they're disabled or have only been invited. Namesakes that are already saved stay, and such a person can be sent their invitation again.
- A disabled person's reports stay, and count until they go stale.
- Coordinators choose how long a sighting counts at each place, from 1 to 48 hours. It starts at 6, and a change applies at once to the sightings that are already there.
- An archived place leaves the board and takes no new reports. Its reports can still be read, retracted and linked.

### Posting and taking back
- A sighting that's dated up to 5 minutes ahead is saved as seen now. One that's further ahead, or over 30 days old, is refused.
- Nobody retells their own report.
- If the teller isn't on the board, a worker posts hearsay with no source. It has no witness, and a coordinator can link it to one later. Until then it's a rumor, and is flagged for as long as a sighting at its place would count. The flag says how many claim each condition, the warning first.
- A report that's over the limit is refused, and what was typed stays. The refusal says when there will be room, in the device's time zone and rounded up to the minute.
- Someone who posted a retelling or hearsay can withdraw it. That marks the reports that rest on it, and never changes the count of witnesses.

### A place's status
"Seen", here and below, means in a sighting that's neither retracted nor linked, by its own time, whenever it was posted.
- A witness's word is the sighting that they saw last, or in a tie posted last. If that's retracted or linked, their one before counts again, even if it said the opposite.
- A place is disputed for as long as current witnesses disagree, whichever side has more, and the board and its screen then say what was last seen. If two saw different things at the same time, "Not passable" is shown as the latest.
- A stale sighting neither confirms nor disputes a current one. A place that nobody has seen is marked "No witness".
- A "Passable" is overtaken once two different people have seen the place not passable after it. A "Not passable" is overtaken once two have each seen it passable at least an hour after it. Their sightings go on overtaking it after they look again.
- A witness whose word is overtaken isn't current, so she neither confirms nor disputes, and her earlier sightings don't come back. She's counted apart until she goes stale, and a link or a retraction may make her current again.
- Her story is labeled "Overtaken", comes after those that count, and is dimmed in the chart. It names the last two people to have seen the opposite. It isn't marked as retracted, and can be retold.
- A Confirmed or Single-source place says when the opposite was last seen, if that's within its hours and before "Last seen". The time has its date unless that's today.

### Links
- A sighting or hearsay can be linked to one source, and takes its retellings with it. That source may be hearsay, even the coordinator's own, and even if it's been withdrawn. A retelling keeps the source that its author named.
- On grounds of time, a link is refused only if its source, or a report that the source rests on, was seen after the linked report, or one resting on it, was posted. The time that the linked report gives doesn't matter.
- A linked sighting's author can still retract it. That doesn't affect its source.

### Notices
A notice is on every screen, even if its place is archived. Its button covers just the retraction, link, reports or reopenings that it was shown for. For the last two that's for good, even if the notice has gone by the time that the press arrives, or the water changes again.

**A correction.**
- When a report is taken back, everyone whose report rests on it is asked to tell the people they told. They're shown a report's retractions one at a time, nearest first, and each stays until it's answered, even if they withdraw their own report.
- But while the story begins with a sighting that isn't retracted, they're asked for no correction. The notice says whose report was withdrawn, names the witness and when they saw it, says that they haven't taken it back, and has the button "Got it".
- "Got it" doesn't count as having told anyone. If a link or an unlink leaves the story beginning with hearsay, or with the report that was taken back, the worker is asked to correct it.

**A link.**
- When someone else links a sighting that isn't retracted, its author is told the place, the coordinator, their reason and the source's author. The notice says that the sighting no longer counts, and to post it again if they did see it.
- It stays until it's dismissed or the link is undone, even if the sighting is then retracted.

**A change.**
- A report is out of date if its story begins with a sighting that isn't retracted, and either it says "Passable" and the place was last seen not passable, or it says "Not passable" and the place is Confirmed passable.
- Its author is then told what they reported, even if they're the witness or the place is stale, in words that never suggest that anyone was wrong. That's while they posted it less than 24 hours ago, haven't taken it back, and haven't seen the opposite at or after that sighting's time.
- Three or more of these are folded into one, which names each place and what was last seen there. It opens in place, and stays open from screen to screen until it's folded again or fewer than three are left. Only this kind folds.

**An undone reopening.**
- For 24 hours after someone answers the notice that a place has reopened, they're told that this no longer holds whenever the place is Disputed, has no witness, or was last seen not passable. That's for any reason, even their own sighting. Going stale alone brings no notice.

Of each of those last two kinds, a person has one notice for each place. It gives who last saw what and when, and the status now, and asks them to tell the people they told. Of several who saw it then, it names the one who posted last.

### Searching
- The board's "Find a place or report" box filters its rows. From three characters on, not counting spaces or invisible marks, it also lists reports below them. If no row is left, it then says just "No places match". The box is there even if no place is on the board, and empties when the board is left.
- A search looks within a report's details, how to reach its teller, and its own reason for being taken back, each by itself. It compares them as names are compared, and nothing is a wildcard. It covers reports of any age at every place, retracted or archived or not, whichever tile is pressed.
- It gives the total of reports and places, and lists the 20 that were posted last, newest first. A result has its place, number, author, condition, how they know, any mark of a retraction, and each text that matched, whole and as typed. Its condition is labeled "Reported", and is neither green nor red. It opens its place's screen at that report.
- Results follow other people's changes. Those for earlier words are never shown for new ones. A search that gets no answer says that it can't search now, never "No reports match", and tries again by itself.

### Clocks
- The form's suggested time, its four time buttons and every age on a screen go by the server's clock, to within two minutes. If the device's clock was set while there was no signal, and it slept or was set both before and after a button was pressed, the form may ask for the time to be chosen again.
- A time that's typed by hand is refused while the device's clock is over 5 minutes wrong. The form says so, and keeps what was typed. Sleeping doesn't make a clock wrong. When the clocks go back, a typed time that they showed twice is taken as the earlier.

### A screen that's out of touch
- An open screen hears from the server every 15 seconds, or 30 if it's hidden, even if nobody posts. It's out of touch once the server's time in the answer that it shows is two minutes old, time asleep included, so an old screen that Back or Forward brings up is out of touch at once. It then says so, with that date and time, and the warning can't be dismissed.
- Meanwhile, these are grayed and labeled "Last known": every status and condition on the board and a place's screen, the lines about what was seen last or before and who's overtaken, a search's results, and the notices of a change, folded or not, and of an undone reopening. A "Got it" notice says only that its witness hadn't taken the sighting back. It all clears when fresh answers arrive, and what's being typed is kept.

### Dialogs and messages
- A dialog closes only by its own buttons or Escape, and not by a tap beside it. Its buttons stay in sight while the rest of its form scrolls.
- The page's own messages, such as that a report is posted or that the page couldn't be brought up to date, never cover the bottom bar, a dialog or each other. If there are too many for their room, they scroll.
