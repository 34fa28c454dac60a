# Reviews

These have been fixed since. The rest are still open.
- From the first review: bugs 1 and 5, and the gap about the curly apostrophe. Other punctuation still counts. The owner has also decided that other workers' leads stay out of a search.
- From the second: bugs 1 and 2, and the gap about news that's never corrected.

## 2027-01-08, at 14cbb45

I ran the built server, and its page in Chromium at 390 × 800, through a proxy that cut or held the line. I tried Back, dialogs and searches in an outage, odd and long text, 6,000 reports at one place, and 60 places. I also tried a visitor and a worker on calls that aren't theirs, a disabled account, a call repeated across a restart, 59 retellings racing a retraction, and a data file cut short. The server's counts, marks and refusals followed NOTES.md, apart from bug 6. The other bugs are in the page.

### Bugs, worst first

**1. With no signal, Back shows "Passable, Confirmed" for a bridge that this phone knew was closed.**
- Input: Ann and Bo post "Passable" at Mill Bridge. At 9:00 Cy opens the board and taps Mill Bridge. At 9:01 both post "Not passable", and his screen shows that. At 9:04 he loses his signal, and presses the browser's Back.
- Right: that board was last answered at 9:00, over two minutes ago. By NOTES.md it's grayed and labeled "Last known" at once, with the time of that answer.
- Seen: a green "Passable" and "Confirmed", with no label, for two more minutes. The only hint is the dismissible "This page couldn't be brought up to date". Then it says "Out of touch with the server since 9:04 AM" and "Passable, Last known", though at 9:04 the server and this phone both had "Not passable". A scene shows it too.

**2. The screen of a place with many sightings freezes again and again, with nobody posting.**
- Input: three workers each post 1,000 sightings at one place, which the limit allows. Cy opens it, and does nothing.
- Right: it stays usable. It takes only about 3 seconds to open, and README.md warns only of tens of thousands.
- Seen: the tab freezes for 24 to 31 seconds at a time, on an 8-core machine. One person's 1,000 sightings freeze it for 3 to 4 seconds in every 15. Retellings cost less: 600 sightings with 2,400 retellings freeze it for about a second in every 15.

**3. After Back, a search is thrown away when the signal returns.**
- Input: Cy searches for "rail", opens a result, reads for 20 seconds, loses his signal and presses Back. He types "gone", and is told "Can't search reports now. It will try again by itself." The signal returns.
- Right: Ann's "Rail gone" appears by itself, as in the ticket's case 6. NOTES.md also says that what's being typed is kept.
- Seen: the box empties and the search goes, with no message. It also happened with no outage, on a line whose replies took 3 seconds.

**4. A late reply to one report closes the form for the next.**
- Input: Cy posts a sighting. The server gets it, but its replies are held up. After 40 seconds he presses Escape, opens "I heard about it", and types the details and a phone number. The replies then get through.
- Right: his form stays. NOTES.md says that a dialog closes only by its own buttons or Escape, and that what's being typed is kept.
- Seen: it closes unsent, and is empty when he opens it again. A notice quotes his text, so he can type it again.

**5. The message after each post covers a phone's bottom bar.**
- Input: post anything, at a width of 390. Or retell a report that's retracted while the form is open.
- Right: NOTES.md says that the page's own messages stay clear of the bar.
- Seen: "Your sighting is posted as #2" covers "Board" and "My reports" for about 5 seconds, and takes the taps that are meant for them. "What you were told has been taken back. Don't pass it on" covers them until it's dismissed. With no signal, "This page couldn't be brought up to date" then hides part of that warning.

**6. Case isn't ignored in Turkish, so one bridge can be listed twice.**
- Input: list "Işık Köprüsü", and then "IŞIK KÖPRÜSÜ". Post the details "Işık köprüsü kapalı. İzmir yolu", and search for "ışık", "KAPALI" and "izmir".
- Right: NOTES.md says that no two places have the same name, whatever its case, and that a search compares in the same way.
- Seen: both places are listed, and none of the three searches finds the report.

**7. The box matches places by text that isn't on the screen.**
- Input: Mill Bridge has a sighting from just now, in January 2027, and Ash Ford has none. Type "027", as from half a phone number. Then try "Jan", "unw" and "no witness".
- Right: the first three leave no row, since no row shows that text.
- Seen: "027" and "Jan" list Mill Bridge. "unw" lists Ash Ford, while "no witness", which its row does show, gives "No places match".

### For the owner to decide

I tried each of these. They follow today's rules, or no rule covers them, but each could hurt someone.
- **One tap with no signal loses the last known board.** Tapping a place gives "The server can't be reached", and so does Back, until the signal returns.
- **A withdrawal hides the witness's retraction.** Ann tells Bo, who tells Cy, and Bo withdraws. Cy's result is marked only with Bo's withdrawal, and doesn't change when Ann retracts. A searcher can't tell a warning that stands from one that was taken back.
- **Whoever passed on a "Passable" rumor isn't told of a closing,** even once two people have seen it closed.
- **A link can turn a warning into "Confirmed, Passable".** Ann and Bo see it passable, and Bo later posts "Not passable". Linking that to hearsay brings back his earlier word.
- **Renaming a place takes its witnesses along, with no record.** Rename Mill Bridge to "Ash Ford", and the board says that Ash Ford is Confirmed passable.
- **Punctuation counts, even the curly apostrophe that phones type.** "baker's" doesn't find "Baker’s shop", and "07700-900" doesn't find "07700 900123". "St Mary's Bridge" and "St Mary’s Bridge" can both be listed, which would split their witnesses.
- **A field worker gets a plain "No reports match" for a phone number that someone else wrote down.** Nothing says that those weren't searched. This is NOTES.md's open question.
- **A coordinator can confirm their own story** by inviting a second address of theirs. Disabling that account leaves the place Confirmed.
- **When the clocks go back, a typed time can bury a warning.** Ann sees it passable at the first 2:50. At the second 2:10 she posts "Not passable", and types 2:05. The place stays "Passable".

## 2027-01-08, again, at 4f70dc4

The code is the same, so the seven bugs above are still open. I looked where that review didn't, with the built server and Chromium at phone, tablet and desktop sizes. I set a phone's clock wrong by shifting the page's `Date`.

These held:
- **Accounts:** invitations through a mail relay that refused, hung or was down across a restart, a demotion or a disabling with a screen open, signing out with no signal, and changing user with nine tabs open.
- **The page:** a double tap on "I've told them", two coordinators editing one place, forms whose lists changed while they were open, six time zones and locales, odd searches, a line of 4 KB a second, and plain HTTP under a local name.
- **The data:** an upgrade from the first release with a tab open, a second server on the same folder, and that folder replaced while in use or reached through a link.
- **Load:** with 19,800 reports and 12 tabs searching them, a post took 10 ms at most. "My reports" stayed usable with 990.

I didn't try `stet release` or out/backup.

### Bugs, worst first

**1. A phone whose clock is slow buries its own warning, and is told to pass on "Passable".**
- Input: Bo and Cy saw Mill Bridge passable at 4:15 and 4:25. Ann's phone is in a zone two hours ahead, and was set by hand to show the local time, so it looks right but is two hours slow. At 4:55 she posts "Not passable" with "Just now". The form shows 4:55.
- Right: the place is Disputed, since hers is the latest sighting and NOTES.md says that its age goes by when it was seen. Failing that, she's warned about her clock, as she would be if it were fast.
- Seen: it's saved as seen at 2:55, with no warning, and is "Overtaken" at once. Everyone's board stays "Passable, Confirmed". Ann gets "The water may have changed", with "Confirmed, Passable" and "Please tell the people you told".
- A slow clock also makes old sightings look new. On a phone that's an hour slow, those from 45 and 50 minutes ago say "seen now", and the board's "Last seen" is "now".
- A clock that's an hour fast makes a sighting newer. "Just now" is refused, but "1 hour ago" is saved as now. Ann's hour-old "Passable" then comes after Bo's "Not passable" of 30 minutes ago, and the place says "Last seen passable".

**2. On a phone, the page's own messages hide a form's "Post" and "Cancel".**
- Input: at 360 × 740, open "I saw it", and lose the signal for 20 seconds. Or at 390 × 800 with a good signal, type some details, reload, and open the form again.
- Right: both buttons can be seen and pressed. The ticket had the first of these messages moved so that it wouldn't cover the bottom bar's buttons.
- Seen: "This page couldn't be brought up to date" hides both, and the form can't be scrolled clear of it. At 390 × 664 it leaves only their lower edges, and a tap on the middle of "Post" sends nothing. After the reload, the message that quotes the typed text covers them until it's dismissed.

**3. A link that's made on another screen ends the dialog that Cora is answering.**
- Input: #1 is linked to #3. Cora presses "Unlink" on #1, and before she answers, #3 is linked to #6. Or she's filling in "Link to source" for #4 when #4 is linked from another screen.
- Right: NOTES.md says that a dialog closes only by its own buttons or Escape, and #1's link hasn't changed. In the second case, she's told that #4 has already been traced.
- Seen: the question closes, with "This page changed before you could answer", and #1 stays linked. In the second case the form turns into "No other report could be its source. That has to say the same, and can't have been seen after this one was posted", though two reports fit that.

### For the owner to decide

I tried each of these. They follow today's rules, or no rule covers them, but each could hurt someone.
- **News that the app asked someone to spread is never corrected.** Ann reports Ash Ford not passable. Bo and Cy later confirm it passable, so she's asked to tell people, and presses "I've told them". Both then retract. Ann gets no notice of any kind.
- **A warning that's posted with no signal isn't sent when the signal returns.** After 45 seconds without one, the page says that it "will keep checking". It then only says "Please try again", which nobody sees on a phone that's back in a pocket.
- **"If you did see it yourself, post it again" makes an old sighting new.** Bo's "Passable" from five hours ago is linked, and he follows the notice. The form suggests now, and neither it nor the notice gives his first time.
- **Tracing a warning can clear its flag, though no witness was found.** Bo and Cy each post hearsay that a "Passable" place isn't. Cora links Cy's to Bo's, and Bo withdraws his. Cy never withdrew, but the board's flag and the list of rumors are both empty.
- **"Cancel" doesn't stop a retraction that's waiting.** On a dead line, Ann pressed "Retract it", and 33 seconds later "Cancel". The dialog closed, and her warning was retracted for good when the line came back. The page did say so.
- **An invitation that can't be delivered looks like any other.** The relay refused the address, and People just shows "Invited".
- **Inviting an address that's already invited replaces that person, with no warning.** Fay, a coordinator, became Gus, a field worker.
- **A new ADMIN_EMAIL adds a namesake if ADMIN_NAME is left as it was.** There are then two Coras, who are two witnesses, and the page can't rename either.
- **A phone number after an Arabic name is drawn with its groups reversed.** The lead "أحمد 0770 123 4567" reads "4567 123 0770" from the left.
