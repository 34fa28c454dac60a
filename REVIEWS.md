# Reviews

## 2027-01-08, at 14cbb45

I ran the built server, and its page in Chromium at 390 × 800, through a proxy that cut or held the line. I tried Back, dialogs and searches in an outage, odd and long text, 6,000 reports at one place, and 60 places. I also tried a visitor and a worker on calls that aren't theirs, a disabled account, a call repeated across a restart, 59 retellings racing a retraction, and a data file cut short. The server's counts, marks and refusals followed NOTES.md, apart from bug 6. The other bugs are in the page.

### Bugs, worst first

**1. With no signal, Back shows "Passable, Confirmed" for a bridge that this phone knew was closed.**
- Input: Ann and Bo post "Passable" at Mill Bridge. At 9:00 Cy opens the board and taps Mill Bridge. At 9:01 both post "Not passable", and his screen shows that. At 9:04 he loses his signal, and presses the browser's Back.
- Right: that board was last answered at 9:00, over two minutes ago. By NOTES.md it's grayed and labeled "Last known" at once, with the time of that answer.
- Seen: a green "Passable" and "Confirmed", with no label, for two more minutes. The only hint is the dismissible "This page couldn't be brought up to date". Then it says "Out of touch with the server since 9:04 AM" and "Passable, Last known", though at 9:04 the server and this phone both had "Not passable". A scene shows it too.

**2. The screen of a place with many sightings freezes again and again, with nobody posting.**
- Input: three workers each post 1,000 sightings at one place, which the limit allows. Cy opens it, and does nothing.
- Right: it stays usable. It takes only about 3 seconds to open, and README.md warns only of tens of thousands.
- Seen: the tab freezes for 24 to 31 seconds at a time, on an 8-core machine. One person's 1,000 sightings freeze it for 3 to 4 seconds in every 15. Retellings cost less: 600 sightings with 2,400 retellings freeze it for about a second in every 15.

**3. After Back, a search is thrown away when the signal returns.**
- Input: Cy searches for "rail", opens a result, reads for 20 seconds, loses his signal and presses Back. He types "gone", and is told "Can't search reports now. It will try again by itself." The signal returns.
- Right: Ann's "Rail gone" appears by itself, as in the ticket's case 6. NOTES.md also says that what's being typed is kept.
- Seen: the box empties and the search goes, with no message. It also happened with no outage, on a line whose replies took 3 seconds.

**4. A late reply to one report closes the form for the next.**
- Input: Cy posts a sighting. The server gets it, but its replies are held up. After 40 seconds he presses Escape, opens "I heard about it", and types the details and a phone number. The replies then get through.
- Right: his form stays. NOTES.md says that a dialog closes only by its own buttons or Escape, and that what's being typed is kept.
- Seen: it closes unsent, and is empty when he opens it again. A notice quotes his text, so he can type it again.

**5. The message after each post covers a phone's bottom bar.**
- Input: post anything, at a width of 390. Or retell a report that's retracted while the form is open.
- Right: NOTES.md says that the page's own messages stay clear of the bar.
- Seen: "Your sighting is posted as #2" covers "Board" and "My reports" for about 5 seconds, and takes the taps that are meant for them. "What you were told has been taken back. Don't pass it on" covers them until it's dismissed. With no signal, "This page couldn't be brought up to date" then hides part of that warning.

**6. Case isn't ignored in Turkish, so one bridge can be listed twice.**
- Input: list "Işık Köprüsü", and then "IŞIK KÖPRÜSÜ". Post the details "Işık köprüsü kapalı. İzmir yolu", and search for "ışık", "KAPALI" and "izmir".
- Right: NOTES.md says that no two places have the same name, whatever its case, and that a search compares in the same way.
- Seen: both places are listed, and none of the three searches finds the report.

**7. The box matches places by text that isn't on the screen.**
- Input: Mill Bridge has a sighting from just now, in January 2027, and Ash Ford has none. Type "027", as from half a phone number. Then try "Jan", "unw" and "no witness".
- Right: the first three leave no row, since no row shows that text.
- Seen: "027" and "Jan" list Mill Bridge. "unw" lists Ash Ford, while "no witness", which its row does show, gives "No places match".

### For the owner to decide

I tried each of these. They follow today's rules, or no rule covers them, but each could hurt someone.
- **One tap with no signal loses the last known board.** Tapping a place gives "The server can't be reached", and so does Back, until the signal returns.
- **A withdrawal hides the witness's retraction.** Ann tells Bo, who tells Cy, and Bo withdraws. Cy's result is marked only with Bo's withdrawal, and doesn't change when Ann retracts. A searcher can't tell a warning that stands from one that was taken back.
- **Whoever passed on a "Passable" rumor isn't told of a closing,** even once two people have seen it closed.
- **A link can turn a warning into "Confirmed, Passable".** Ann and Bo see it passable, and Bo later posts "Not passable". Linking that to hearsay brings back his earlier word.
- **Renaming a place takes its witnesses along, with no record.** Rename Mill Bridge to "Ash Ford", and the board says that Ash Ford is Confirmed passable.
- **Punctuation counts, even the curly apostrophe that phones type.** "baker's" doesn't find "Baker’s shop", and "07700-900" doesn't find "07700 900123". "St Mary's Bridge" and "St Mary’s Bridge" can both be listed, which would split their witnesses.
- **A field worker gets a plain "No reports match" for a phone number that someone else wrote down.** Nothing says that those weren't searched. This is NOTES.md's open question.
- **A coordinator can confirm their own story** by inviting a second address of theirs. Disabling that account leaves the place Confirmed.
- **When the clocks go back, a typed time can bury a warning.** Ann sees it passable at the first 2:50. At the second 2:10 she posts "Not passable", and types 2:05. The place stays "Passable".
