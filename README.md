# Finding a Comfortable Seat

A fitting guide for a meditation hall. It works out a cushion height, a bench or a chair for up to 50 sitters, from one shelf. It's a web page with no server, written in Stet, whose pages are experimental.

1. **Your legs.** Give three measurements, and any injuries.
2. **The shelf.** Count the props, see how many are in use, and correct their heights and how far they sink.
3. **Try it.** Sit as the drawing shows, and say whether your knees reach the floor, your back slumps, a foot goes numb or anything hurts. A jointed figure takes on your answers, and the page suggests one change. Someone who comes back after a while can start again.
4. **Your seat.** Print a drawing of the seat that fitted, beside another for long days, and take the props for either.

"New sitter" starts someone else, and "The hall" lists everyone, to open, rename or forget. Answers are kept in the browser, where they outlast a crash. If the browser can't save, the page says so, goes on with the answers in that tab, and tries again at its next change.

    stet run --watch    # serves it at http://127.0.0.1:8080 (needs Node 22.15 or later)
    stet prove          # proves the claims
    stet test           # runs the tests, a few of them in Chromium
    stet test --scripts # also presses Back in a real Chromium, and kills one
    stet release        # writes the site to site/dist

## Limits

- **A teacher or a physical therapist should check the numbers.** The joint angles in postures.stet and the proportions in figure.stet are the author's estimates, and haven't been tried on real sitters. The proofs show that the page follows them, and not that they're right. This isn't medical advice.
- **Anyone at the device can open any sitter,** and see their measurements, injuries and pain. There are no passwords.
- **Two tabs that save at the same instant can lose a change,** since a browser has no lock on its storage. In Chromium that happened to simultaneous clicks, and not to clicks 5 ms apart. The page only saves when someone acts. No test or proof covers this.
- **After a crash, the first tab may show an earlier sitter for a moment,** until the last minute's answers have been put back. It tells those from another tab's changes by when they were saved, so it keeps that sitter if the clock was set back meanwhile, or an earlier version of the page saved them.
- **The page from before there were halls keeps its own copy.** The hall starts from that fitting. What's said afterward in a tab that's still running the old page doesn't reach the hall, so reload such tabs.
- **The page from before "Start again" puts old tries that hurt back in the list,** and once it saves, they're listed in every tab until that sitter next starts again. They stay ruled out either way, and painless tries don't come back.

## The rules

### Sitters

- **The hall has from 1 to 50 sitters,** each with their own measurements, injuries, tries, ticked pain and kept seat. Nothing done for one changes another's. A fitting that an earlier version saved becomes "Sitter 1".
- **"New sitter" adds and opens one, and erases nothing.** They're called "Sitter N", with the lowest free number. At 50 it's refused.
- **A name has 1 to 30 characters once trimmed, and is unique whatever its case.** Characters are counted as a reader would, so a letter with its accents is one.
- **"The hall" lists names and held props, and nothing else.** It's in alphabetical order, with "Sitter 2" before "Sitter 10".
- **"Forget" erases one sitter and frees their props,** after a confirmation that names them. It also erases any copy that an earlier version left, or that couldn't be read. Forgetting the last sitter leaves a fresh one, and opens it.
- **Each tab stays with its sitter,** even through a reload or Back, and an answer goes to the sitter who was on screen. A new tab shows the one last opened, of those who are left, even after a crash. A tab whose sitter has been forgotten says so, even if someone else now has their name.

### Fingers

- **Scrolling changes no measurement, injury or size.** A finger sets a slider by dragging it sideways, or by a tap. One that goes further up or down than sideways, or that the browser takes over, leaves it as it was.
- **Nor does opening a sitter, even with a double tap.** A slider ignores a tap for half a second after the page has scrolled, or anything else has been pressed.

### Props in use

- **Sitters never hold more of a prop than the hall owns.** "Take these props" gives a sitter the seat, its supports, and for a floor seat a mat if one is free, in exchange for whatever they held. If others leave too few, it's refused whole. Trying or keeping a seat takes nothing.
- **Props stay held until they're put back,** even if their seat is ruled out. "Put everything back" asks first.
- **For each sitter, "the shelf" in the rules below is what the hall owns, less what others hold.** Sizes are the same for everyone.
- **If props in use are all that keeps a sitter from their kept seat, or from having any setup open,** "Try it" and "Your seat" say so, and name who holds the props that are short.
- **A count goes from the number in use to 99.** A lower one is refused, naming the holders. Resetting the shelf gives the usual count or the number in use, whichever is more.
- **A change that couldn't be saved gives way to what other tabs save meanwhile.** If it no longer fits, as when its props or its name have been taken, it's dropped and the tab says why. So is a "Forget" whose sitter has since said more about their tries, pain or injuries, or cleared some tries.

### One sitter's fitting

- **Only what's on the shelf.** A setup never needs more of a prop than there is, counting the seat and the supports together. The two seats on the card are each checked alone, and the card says if the shelf has too few of some prop to build both at once.
- **Heights allow for compression.** Each layer sinks by its own percentage, and then the layers are added. The floor mat isn't counted, since it's under the knees too.
- **A setup that hurt is never offered again,** whether it was an ache or a sharp pain. Nor are other props that come within 1 cm of its seat and support heights in the same posture, though a whole centimeter counts as different. If its props have been resized since, both the old heights and the new ones count. A report of pain can't be undone, even by starting again, and lasts until the sitter is forgotten or the browser's storage is lost.
- **Ticked pain stays until it's sent or set back to "No pain".** The answer keeps its setup, at the heights that it had then, whatever happens to the shelf or the injuries. It's saved with the fitting, so it outlasts a reload or a closed tab, and that sitter's other tabs show it too. Meanwhile they're offered no other setup and have no card. It holds up nobody else.
- **Sharp pain or an injury rules out every posture that bends that joint as far,** at any height and on either side of the body. On a chair, knees that are above the hips add to the bend of both, so a low chair or a high footrest can be ruled out by itself. That goes by the measurements, even when the feet hover. Sharp pain somewhere else rules out the posture that it came in. If nothing is left, the page says so and offers no seat.
- **An injury is stated by which of three everyday bends it's felt at,** and that bend and all beyond it are ruled out. It can be unstated again.
- **A hurt knee leaves only a chair, or nothing.** Every floor posture counts as 150° at the knee, at any height. A knee that "hurts past a right angle" has a limit of 95°.
- **A seat is offered when one is open.** A setup is open if it keeps the rules above, is one of the steady arrangements that setups.stet lists, and is neither too high nor too low for the figure. The page may run out of single changes, but only once every open posture has been tried.
- **One change at a time.** After a report, the next suggestion adds, removes or swaps one prop in the seat, or changes the support, or changes the posture. Unless pain is ticked, the sitter may always ask for any posture that's open.
- **A try is out of date while its props give a seat or support 1 cm or more from the height recorded.** If the latest try is out of date and still safe, the sitter is asked to sit on it again, unless they've asked for something else. The card keeps such a seat, and says that its height has changed in place of the verdict. "Higher" and "lower" compare two setups at today's sizes, and so does the choice of a change. A change that's meant to ease an ache has to be gentler than both the old heights and the new.
- **A setup is judged by the latest report on its own props,** both on the card and in choosing the "closest so far".
- **The first comfortable setup is kept as the everyday seat.** Whenever no kept seat can be offered, the most recently tried safe setup whose latest report was comfortable stands in. The kept seat returns when it can be offered again, as when its props are put back, unless the next comfortable try or "Keep it" has replaced it.
- **The alternative for long days** is from another family of postures (crossed, kneeling or chair) if it can be. Otherwise it's another posture, or else a seat or support that's at least 1 cm higher or lower. If none is open, the card says to stand and walk.

### A setup that gives way before it's answered for

- **"Try it" first names that setup, and asks whether they sat on it.** It does so when props are taken or put back, or the shelf changes, so that an unanswered setup that the tab has shown is no longer the suggestion. The same props at any other height count as another setup. It asks even if nothing is left to suggest.
- **A yes takes their answer about that setup, at the heights that were shown. A no records nothing,** and goes on. A yes can be taken back until the answer is sent. Neither offers the setup or takes its props, and it comes with no directions to sit.
- **The question stays until it's answered,** through a reload, other sitters using the tab, starting again, and any further change or request, even one that brings the setup back. A report on that setup from another tab answers it too. "Forget" erases it.
- **What the sitter enters in that tab, on any of the four steps, replaces a setup at once,** unless it's already in question. Putting back someone's props or forgetting them, in "The hall", does bring the question.
- **Ticked pain comes first,** and is sent with no question. If it's set back to "No pain", the question follows.

The rule has limits:

- **The question belongs to one tab, and goes when that tab is closed.** It may also go in a crash, or on a reload while storage is full.
- **Only props and the shelf bring it.** A measurement, an injury, a request or a report that's entered for the same sitter in another tab replaces the setup at once. If the shelf has changed too, and the tab didn't see which came first, it asks.
- **It covers the one setup on "Try it",** and not the seats on the card, or one that's shown as "This one fits".

### Starting again

- **"Start again" is beside "What you've tried" whenever that list has a try.** After a confirmation that names the sitter, it clears the list, the kept seat and any posture or setup that they'd asked for. It can be done any number of times.
- **What follows is a first fitting.** The figure goes back to the measurements, and the next suggestion is "Try 1", chosen as a first try is. No earlier try steers a suggestion, stands in on the card or is quoted there.
- **What hurt stays ruled out,** as the brief requires. A try that ached or hurt sharply leaves the list, but goes on ruling out just what it did before, and counts for nothing else. The question says so. Only "Forget" erases pain.
- **Ticked pain stays too.** It still has to be sent, as "Try 1", or set back to "No pain" before there's a suggestion or a card.
- **Nothing else changes:** not their name, measurements, injuries or held props, nor anything of another sitter's or on the shelf.
- **If it couldn't be saved, and another tab then changes that sitter's tries, kept seat or request, it's dropped** and the tab says why, since nobody has agreed to clear those.

## What's proved

These hold for any shelf, measurements, injuries and history of reports, unless the code panics or never finishes. They're about the rules behind the page. Throughout, three things are only tested:

- That each control does what it says, for the sitter on screen. That includes taking down the measurement, size, count or request that was entered, and taking or putting back the props that were chosen.
- That the page shows what the rules worked out.
- That answers are saved and read back. They can still be lost if the browser's storage is full, damaged or cleared, or as "Limits" says.

A setup is *safe* if it keeps the rules on the shelf, painful setups and hurt joints. It's *open* if it's also steady, and neither too high nor too low for the figure.

**The shelf is shared fairly.**

- Sitters never hold more of a prop than the hall owns. The shelf that a sitter's offers come from is exactly what the hall owns less what others hold, at the same sizes, so nothing that's offered needs anyone else's props. A lone sitter has the whole shelf.
- Taking a seat's props succeeds just when the others leave enough. The sitter then holds exactly its seat, its supports, and a floor seat's mat if one was free. Any change that's refused changes nothing.
- What a sitter holds only changes when they take or put back props, when they're forgotten, or when everything is put back.
- A count is accepted just when it's from the number in use to 99. A reset gives the usual sizes, and the usual count or the number in use, whichever is more.
- A kept seat is said to be in use just when others' props are all that keeps the sitter from it. Finding that they leave no setup open, and who holds them, is only tested.

**Sitters are kept apart.**

- No change for one sitter, or to the shelf, alters another's name or anything in their fitting. A sitter only leaves by "Forget", which erases them and frees their props.
- A sitter's report, ticked pain or injury is recorded as theirs, unless they've been forgotten.
- There are always 1 to 50 sitters, and a new one is refused only at 50. They start with a blank fitting and no props. No change gives two sitters the same name, whatever its case. The length of a name is only tested.

**A tab keeps its sitter, and the setup that it showed them.**

- A new tab's sitter is the one last opened. Recovering from a crash never takes a tab from a sitter who was chosen there, and never follows a hall that's dated after the tab opened. That it does recover, and that Back and a reload keep the sitter, is only tested.
- A setup that a tab has noted as shown never takes on other props or heights. If it's unanswered, and no longer suggested at those heights, it's put in question just when the shelf has changed other than by the sitter's own edit. After that, no change to their fitting or the shelf ends the question but a report on that setup at those heights.
- Noting or dropping one sitter's setup leaves the others' alone, and forgetting drops just those of sitters who have gone.
- It's only tested that the page notes each setup that it shows, tells a sitter's own edits from others', asks the question, and sends the answer about that setup.

**Nothing unsafe is offered.**

- The next suggestion, the kept seat or its stand-in, the alternative for long days and the "closest so far" are all safe. That includes the 1 cm rule, a support for each knee, and the added bend on a chair. No safe setup is taken for unsafe. That the chair's bend matches the drawing is only tested.
- No later report, change to the shelf or change for another sitter brings back a painful setup, or a posture that sharp pain ruled out.
- Every injury that can be stated rules something out, and an ankle injury always rules out kneeling and Burmese. A knee injury or a sharp knee pain always rules out every floor posture.

**Starting again clears what it should.**

- It leaves no tries listed, no kept seat, no request and no seat for the card. Of the reports, just those of pain are kept. The name, measurements, injuries, ticked pain, held props, the shelf and every other sitter are as they were.
- Exactly the same setups are safe afterward as before.
- It goes ahead if the sitter's fitting hasn't changed since it was confirmed, and is refused if their tries, kept seat or request have.
- With no tries listed and nothing asked for, any suggestion is called a first try. That it's the one that a new sitter would get, of those that pain hasn't ruled out, is only tested, and so are the figure that's drawn and that no old try is quoted.

**No change loses a report or an injury,** short of "Forget" and "Start again".

- Only "Forget" loses a report of pain. Any change to a fitting but those two keeps all the earlier reports, the list of tries, and every injury but the one that's being restated. A report is recorded just as it was given, at the sizes that the props had then.
- Ticked pain is kept with its setup and sizes. No change removes it but one that sends or revises that very answer, and a revision that still has pain is kept in its place. That the page offers nothing else meanwhile is only tested.
- When a tab that couldn't save catches up with the others, the reports from both are kept for everyone who is still in the hall. A saved injury stays unless it's restated, and saved ticked pain unless it's sent or revised. A "Forget" or "Start again" that had to wait erases no report, injury or ticked pain that another tab has added since.
- No change alters more than one measurement, and resizing a prop never changes a count.
- Everything that's saved goes through one function, but for the time of the save and what a tab remembers for itself. "Forget", "Start again" and "Put everything back" only go ahead after a yes to a question. Both rest on Stet's experimental model of a page. That they then act on the sitter whom the question named, and on that sitter's answers as they were at the yes, is only tested.
- Ticking or unticking one sore joint leaves the others as they were.

**The sitter gets a seat,** though the page holds it back while pain is ticked, or it's asking about an earlier setup. Here and under "The rest", tries and reports are those since they last started again, but old pain still counts.

- There's a suggestion whenever an open posture has yet to be tried. So a chair on the shelf is enough for anyone whose joints allow one, at least until they've tried it, and unless a chair has ever hurt. With a hurt knee or hip, that's proved if the chair leaves the knees no more than a quarter of a thigh above the hips, or less than a fourteenth for a knee that "hurts past a right angle".
- The sitter gets any open posture that they ask for, and any earlier try that's still safe. There's a "closest so far" as long as one of their tries is safe, and no safe try had fewer complaints.
- If the setup that they just found comfortable leaves the shelf, and one change gives an open setup within 1 cm of it, they're offered one that's as close, unless they've asked for something.
- A safe setup that's reported as comfortable becomes the sitter's seat, unless they have a kept one that's safe. There's a seat as long as any safe try counts as comfortable, and a stand-in is always such a try. That a try counts just when its latest report was comfortable is only tested, and so is choosing the most recent.
- There's an alternative for long days whenever one is open, in the order that the rule gives. With the usual shelf, nothing held by others, no injury and no pain, it's always from another family.
- The page never passes over a chair, or a floor seat from 13.5 to 18.5 cm, as too high or too low. That doesn't mean that it will fit. For other heights the proofs take the figure's word, and they take the list of steady arrangements as it is. Both are only tested.

**The rest.**

- A stack's height is the sum of its compressed layers, to within half a millimeter a layer, and never more than its loose height. Those are the heights that a report records and the 1 cm rule compares.
- A suggestion is only called comfortable within 1 cm of the heights that were sat on. The card quotes the latest report on a seat's own props, and only within that same 1 cm. The words "higher" and "lower" are only tested.
- Unless the sitter asked for something else, they stay on a safe setup that they just found comfortable, and are asked to sit again on a safe latest try that's out of date. Any other suggestion after a report is one change from the last. A new posture counts as one change, whatever props it takes.
- Two seats are said to share a prop just when the shelf can't supply both at once, supports included.
- On the latest try's setup, the figure hovers, slumps or goes numb just as the sitter did, for each question that they answered.

## What's only tested

- That the suggestions are good ones. Simulated sitters of 27 builds, most of them stiffer than they measure, become comfortable within six tries. They share the figure's idea of a body.
- The angles, and which postures each of the twelve injuries that can be chosen rules out.
- Whole visits of random reports, injuries, requests, kept tries, new starts and changes to the shelf, against a separate account of the rules (visits.tests). After each step, it has to agree about every arrangement, and about the suggestion and both seats. So do whole days of three sitters who also take props, put them back and are forgotten.
- That ticked pain is all there is to go on with, after random detours through the other steps, reloads and other tabs (detours.tests).
- That an answer goes to the setup that was seen, after random changes to the shelf and to others' props (interruptions.tests).
- That swipes and double taps change nothing (slider.tests and double_taps.tests). Touch is emulated in Chromium, and hasn't been tried on a real phone.
- That a tab has the right sitter after Back or a crash, with random histories (tabs.tests) and in a real Chromium (test/).
- All that the page shows and does: the drawings, the wording, the floor mat, the forms, the list of sitters, saving, carrying on an earlier version's fitting, several tabs at once, full or damaged storage, and fitting a phone. The printout's layout and dark mode have only been looked at.
- That nothing panics. Overflow, the ranges of numbers and the conditions of the wording are checked at run time, and so is a saved hall as it's read.

## The code

It's all in site/src, but for the scripts in test/.

| Files | What they hold |
|-|-|
| props, postures, setups, trials | The things that the rules are about |
| safety | The check that every offer passes, and the rules as the claims state them |
| figure, fitting, ranking, advice | Fitting the figure, and choosing what to suggest |
| hall, shortages | The sitters, who holds what, and who goes without |
| changes, hall_changes, backlog | All that a handler can do to a fitting and to the hall, and the changes that have yet to be saved |
| tabs, shown | What one tab remembers: its sitter, and the setups that await an answer |
| assurances | Proofs that people do get their seats |
| points, pose, outlines, scene, wording, hall_wording, lengths | Geometry and words, as plain functions |
| session, steps | What's saved, and which sitter and step are showing |
| app, the five `_step` files and the rest | Views |

The page uses Stet's look, icons and dialog, toasts for refusals, and extra/data_table for the table of postures and the list of sitters. It leaves out widgets/tabs, because the steps are links that Back can return through, and extra/undo, because a report of pain mustn't be undone. The sliders have one thumb, so they aren't widgets/range_slider, and "Did you sit on this one?" isn't a dialog, because others have to be able to use the tab while it waits. The list of a seat's layers and the list of tries have nothing to sort or search, and are plain lists.
