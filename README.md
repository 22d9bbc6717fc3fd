# Finding a Comfortable Seat

Newcomers to a meditation hall often put up with pain that a different seat would ease. This page asks how a sitter's body rests, and works out a cushion height, a bench or a chair from the props on the hall's shelf. The sitter leaves with a card that shows their seat, and another for long days.

It's a web page with no server, and it keeps its answers in the browser. It's written in Stet, whose pages are experimental. It isn't medical advice, so read the [limits](#limits) before you use it in a hall.

## Fitting someone

Start the page with this command, which needs Node 22.15 or later, and open http://127.0.0.1:8080.

    stet run --watch

A fitting has four steps. "Your legs" takes three measurements and any injuries, and "The shelf" takes the counts and sizes of the props. "Try it" suggests one setup at a time, which is a posture and the props under it. "Your seat" draws the card. This example starts from a fresh hall, and keeps the usual measurements and shelf.

1. Press the pencil beside "Sitter 1", type "Ann", and choose "Save the name".
2. Choose "Next: the shelf", and then "Next: try a seat". The page shows "Try 1 · Burmese", on the firm round cushion, at 13.5 cm.
3. Answer "They rest", "It slumps" and "Both awake", and choose "That’s how it felt". The page says "Add a folded blanket to the seat", which makes 16.3 cm.
4. Answer "They rest", "Upright" and "Both awake", and send that too. The page says "This one fits".
5. Choose "See your seat". Ann's card has that seat for every day, and the low bench, at 16 cm, for long days.

She can now print the card, or take the props for either seat. "New sitter" starts someone else, and "The hall" lists everyone, to open, rename or forget.

## What's proved, and what's only tested

The proofs cover the code that decides what to offer and what to keep. They hold for any shelf, measurements, injuries and answers, unless that code panics or never finishes.

### The brief's rules are proved

The first three hold for the next suggestion, both seats on the card, and the "closest so far" that's offered when no change is left. A setup that keeps them is called *safe*, and no safe setup is taken for unsafe.

- **A suggestion uses only the props available,** and never needs one that someone else holds.
- **A setup that was reported as painful is never offered again,** whatever is said or changed later, until that sitter is forgotten.
- **Sharp pain or a stated injury rules out every posture that bends that joint as far.** Every injury rules something out, a hurt ankle rules out kneeling and Burmese, and a hurt knee rules out every floor posture. It's only tested that the bend on a low chair matches the drawing.
- **Heights are summed after allowing for compression,** to within half a millimeter a layer.
- **The page suggests one change at a time,** unless the sitter asks for something else. A new posture counts as one change, whatever props it takes. It suggests no change to a safe setup that they've just found comfortable, or that has to be sat on again at a new height.
- **The figure takes on the answers.** On the latest try's setup, it hovers, slumps or goes numb just as the sitter said.
- **There's an alternative for long days whenever one is open.** A setup is *open* if it's safe, steady, and neither too high nor too low for the figure. The list of steady setups is only tested, and so is the figure's range of heights, except that it always takes a chair, or a floor seat from 13.5 to 18.5 cm.

### These are proved too

- **The sitter gets a seat.** There's a suggestion while any open posture is untried, and they get any open posture or safe try that they ask for. A safe setup that's reported as comfortable becomes their seat, unless they've kept another that's safe. It's only tested that a stand-in is the most recent comfortable try.
- **Nothing is called comfortable at a height that wasn't sat on,** to within 1 cm, and the card quotes only the latest report on a seat's own props.
- **Short of "Forget", no change loses a report of pain, an injury or ticked pain,** even when a tab that couldn't save catches up. An injury stays until it's restated, ticked pain until it's sent or revised, and a painless report until "Start again".
- **Starting again clears the tries, the kept seat and the request,** and leaves exactly the same setups safe. It's only tested that what follows is what a new sitter would get, less what hurt.
- **Sitters are kept apart.** Nothing that's done for one alters another's name, answers or props. There are always 1 to 50 sitters, and no change gives two the same name.
- **Sitters never hold more of a prop than the hall owns.** Taking a seat's props succeeds just when the others leave enough, and a change that's refused changes nothing.
- **Ticked pain comes first on "Try it",** then the question about a setup that has given way, and only then a suggestion. A setup that a tab has noted keeps its props and heights, and no change to the fitting or the shelf ends its question but a report on it. It's only tested that the tab notes each setup, and tells the sitter's own edits from others'.
- **A new tab's sitter is the one last opened,** and recovering from a crash never takes a tab from a sitter who was chosen there.
- **"Forget", "Start again" and "Put everything back" need a yes first,** and every change to the hall is saved by one function. These two rest on Stet's experimental model of a page.

### The rest is only tested

- Tests check that each control does what it says for the sitter on screen, and that the page shows what the code worked out. That includes the drawings, the wording, and who is named as holding a prop.
- They check that answers are saved and read back, with several tabs, full or damaged storage, and an earlier version's data. Back and a crash are tried in a real Chromium.
- They check that the suggestions are good ones. Simulated sitters of 27 builds become comfortable within six tries, though they share the figure's idea of a body.
- They check the angles, and which postures each injury rules out.
- They play random visits and whole days against a separate account of the rules (visits.tests), and make random detours and interruptions on the page.
- They check that swipes and double taps change nothing, that the page fits a phone, and that nothing panics.

These commands run the checks.

    stet prove          # proves the claims
    stet test           # runs the tests, a few of them in Chromium
    stet test --scripts # also presses Back in a real Chromium, and kills one
    stet release        # runs them in full, and writes the site to site/dist

## The rules

### What may be offered

- **A setup never needs more of a prop than the shelf has,** counting its seat and supports together. For each sitter, the shelf is what the hall owns, less what others hold, and its sizes are the same for everyone. The two seats on the card are each checked alone, and the card says if they can't both be built at once.
- **Each layer sinks by its own percentage,** and then the layers are added. The floor mat isn't counted, since it's under the knees too.
- **A setup that ached or hurt sharply is never offered again.** Nor are other props in the same posture whose seat and support are both less than 1 cm from its own. If its props have been resized, both the old heights and the new ones count. Only "Forget" erases a report of pain.
- **Sharp pain or an injury rules out every posture that bends that joint as far,** at any height and on either side. Sharp pain elsewhere rules out the posture that it came in. An injury is stated by which of three everyday bends it's felt at, and can be taken back. If nothing is left, the page says so and offers no seat.
- **A hurt knee leaves only a chair, or nothing.** Every floor posture counts as 150° at the knee, and a knee that "hurts past a right angle" has a limit of 95°.
- **A low chair or a high footrest can be ruled out by itself,** since knees that are above the hips add to the bend of both joints. That goes by the measurements, even when the feet hover.

### Choosing a seat

- **Each suggestion is one change from the last try.** It adds, removes or swaps one prop in the seat, or changes the support or the posture. The page only runs out of changes once every open posture has been tried. The sitter may ask for any open posture instead.
- **A try is out of date while its seat or support is 1 cm or more from the height recorded.** If it's the latest try and still safe, the sitter is asked to sit on it again, unless they've asked for something else. The card keeps such a seat, and says that its height has changed in place of the verdict.
- **Setups are compared at today's sizes,** both to choose a change and to say "higher" or "lower". A change that's meant to ease an ache has to be gentler than both the old heights and the new.
- **A setup is judged by the latest report on its own props,** on the card and in choosing the "closest so far".
- **The first comfortable setup is kept as the everyday seat.** While no kept seat can be offered, the most recently tried setup that's safe and comfortable stands in. The kept seat returns when it can, unless the next comfortable try or "Keep it" has replaced it.
- **The seat for long days is from another family of postures** (crossed, kneeling or chair) if it can be. Otherwise it's another posture, or else a seat or support that's at least 1 cm higher or lower. If none is open, the card says to stand and walk.

### Answers that haven't been sent

- **Ticked pain comes before anything else, until it's sent or set back to "No pain".** It's saved with its setup, at the heights that it had then. So it outlasts a reload, a closed tab, starting again and any change to the shelf or the injuries, and that sitter's other tabs show it too. Meanwhile they get no other setup and no card, and the question below waits. Nobody else is held up.
- **The page asks "Did you sit on this one?" if a setup gives way before it's answered for.** That happens when props are taken or put back, or the shelf changes, so that a setup which the tab has shown is no longer the suggestion. The same props at any other height count as another setup, and it asks even if nothing is left to suggest.
- **What the sitter enters in that tab, on any of the four steps, replaces a setup with no question.** Putting back someone's props or forgetting them, in "The hall", does bring it.
- **A yes takes their answer about that setup, at the heights that were shown, and a no records nothing.** A yes can be taken back until the answer is sent. The setup isn't offered, its props aren't taken, and there are no directions to sit.
- **The question stays until it's answered,** through a reload, other sitters using the tab, starting again, and any further change or request, even one that brings the setup back. A report on that setup from another tab answers it too, and "Forget" erases it.

### Starting again

- **"Start again" clears a sitter's list of tries, their kept seat and whatever they'd asked to try.** It's there whenever the list has a try, as often as they like, and first asks a question that names them. Their name, measurements, injuries and props stay, and nothing else in the hall changes.
- **What follows is a first fitting.** The figure goes back to the measurements, and the next try is "Try 1". No earlier try steers a suggestion, or appears on the card. One that hurt goes on ruling out just what it did before, as the question says.

### Sitters and tabs

- **The hall has from 1 to 50 sitters,** each with their own measurements, injuries, tries and kept seat, which nothing done for another changes. "New sitter" adds and opens "Sitter N", with the lowest free number, and is refused at 50. A fitting that an earlier version saved becomes "Sitter 1".
- **A name has 1 to 30 characters once trimmed, and is unique whatever its case.** A letter with its accents counts as one character.
- **"The hall" lists only names and held props,** in alphabetical order, with "Sitter 2" before "Sitter 10".
- **"Forget" erases one sitter and frees their props,** after a question that names them. It also erases any copy that an earlier version left, or that couldn't be read. Forgetting the last sitter opens a fresh one.
- **Each tab stays with its sitter,** even through a reload or Back, and an answer goes to the sitter who was on screen. A new tab shows the one last opened, of those who are left, even after a crash. A tab whose sitter has been forgotten says so, even if someone else now has their name.
- **Scrolling or a double tap never moves a slider.** A finger sets one by a sideways drag or a tap, and not if it goes further up or down than sideways, or the browser takes it over. A slider ignores a tap for half a second after a scroll or any other press.

### Props in use

- **"Take these props" gives a sitter a seat and its supports, in exchange for whatever they held.** A floor seat comes with a mat if one is free. If others leave too few props, it's refused whole. Trying or keeping a seat takes nothing.
- **Props stay held until they're put back,** even if their seat is ruled out. "Put everything back" asks first.
- **"Try it" and "Your seat" name who holds the props that are short,** if that's all that keeps a sitter from their kept seat, or from having any setup open.
- **A count goes from the number in use to 99.** A lower one is refused, naming the holders. Resetting the shelf gives the usual sizes, and the usual count or the number in use, whichever is more.

### Saving

- **Answers are saved at once, and outlast a crash.** If the browser can't save a change, the page says so, goes on with it in that tab, and tries again at the next change.
- **A change that couldn't be saved gives way to what other tabs save meanwhile.** If it no longer fits, it's dropped and the tab says why. That happens when its props or its name have been taken, when a "Forget" finds that the sitter has said more about their tries, pain or injuries or has cleared some tries, or when a "Start again" finds that their tries, kept seat or request have.

## Limits

These limit the advice.

- A teacher or a physical therapist should check the numbers. The angles in postures.stet and the proportions in figure.stet are the author's estimates, and haven't been tried on real sitters. The proofs show that the page follows them, and not that they're right.
- The seat for long days can be one that the sitter reported trouble with, such as a numb foot.
- The card drops the floor mat without a word when someone else takes it, and says only "No seat yet" when a stand-in's props are taken.
- After "Start again", nothing shows which setups ached.
- "Did you sit on this one?" covers only the setup that awaits an answer on "Try it", and not the card's seats or one that's shown as "This one fits".
- Only props and the shelf bring that question. A measurement, an injury, a request or a report for the same sitter in another tab replaces the setup at once. If the shelf has changed too, and the tab didn't see which came first, it asks.

These can lose what someone has said.

- The question belongs to one tab, and goes when that tab is closed. It may also go in a crash, or on a reload while storage is full.
- Pain that couldn't be saved is lost on a reload, as is any other unsaved change. Everything is lost if the browser's storage is cleared or damaged.
- A "Forget" question that's left open also erases what another tab adds meanwhile.
- Two tabs that save at the same instant can lose a change, since a browser has no lock on its storage. In Chromium that happened to simultaneous clicks, and not to clicks 5 ms apart. No test or proof covers it.
- What's said in a tab that's still running the page from before there were halls doesn't reach a hall that's been saved, so reload such tabs.

These can show the wrong thing, or show it to the wrong person.

- Anyone at the device can open any sitter, and see their measurements, injuries and pain.
- Names that differ only by spaces or unseen characters can look alike.
- A link that's opened in a new tab shows the sitter who was last opened, who may not be the one on screen.
- After a crash, the first tab may show an earlier sitter for a moment. It keeps that sitter if the clock was set back meanwhile, or if an earlier version of the page made the saves that the crash took.
- The page from before "Start again" puts old tries that hurt back in the list. Once it saves, they're listed in every tab until that sitter next starts again, and they stay ruled out either way.
- Touch has only been emulated in Chromium, with no real phone. The printout and dark mode have only been looked at.

## The code

It's all in site/src, but for the scripts in test/. Tests are in the .tests files, and helpers.tests has what they share.

| Files | What they hold |
|-|-|
| props, postures, setups, trials | The things that the rules are about |
| safety | The check that every offer passes, and the brief's rules as the claims state them |
| profile, fitting | What one sitter has said, which is saved, and that beside the shelf that's left for them |
| figure, ranking, advice | Fitting the figure, and choosing what to suggest |
| assurances | Proofs that people do get their seats |
| hall, shortages | The sitters, who holds what, and who goes without |
| profile_changes, hall_changes, backlog | All that can be done to a profile and to the hall, and the changes that have yet to be saved |
| tabs, shown, prompts | What a tab remembers, a setup that awaits its answer, and what "Try it" shows |
| points, pose, outlines, scene, wording, hall_wording, lengths | Geometry and words, as plain functions |
| hall_store, earlier_versions, tab_store | The browser's storage, for the hall, an old fitting and this tab |
| session, trying, steps | The sitter, the prompt and the step that are on screen |
| commands | The one way for a control to change the hall |
| app, the five `_step` files and the rest | Views, each with the dialogs that its buttons open |

The page uses Stet's look, icons and dialog, toasts for refusals, and extra/data_table for the table of postures and the list of sitters. It leaves out widgets/tabs, because the steps are links that Back can return through, and extra/undo, because a report of pain mustn't be undone. The sliders have one thumb, so they aren't widgets/range_slider, and "Did you sit on this one?" isn't a dialog, because others have to be able to use the tab while it waits. The list of a seat's layers and the list of tries have nothing to sort or search, and are plain lists.
