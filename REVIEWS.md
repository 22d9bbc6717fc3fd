# Reviews

## 2027-01-09, at 6e45abe

I drove the built page in Chromium. I tried double clicks, Back from another site after a second tab had saved, odd names and counts, starting again after pain, two tabs saving at once, tabs on the two earlier versions, full and cut-short storage, killing the browser, printing in dark mode, and 50 sitters with 102 tries each (about 0.1 s a click). I also ran 1,500 random fittings, and checked that each kind of change goes the way that its explanation says. I found one bug, which loses no data.

### Bug: after a crash, the page opens on the wrong sitter

- **Input.** Rename the first sitter Ann, find her first try comfortable, and wait 8 seconds. Choose "New sitter", rename him Ben, and send "Sharp pain" in the knee on his first try. Kill the browser (SIGKILL) 1, 10 or 30 seconds later. Start it with the same profile, and open `?step=sit` in a new tab.
- **The right answer** is Ben, with "Try 2 · On a chair". README.md says that answers outlast a crash, and that "a new tab shows the one last opened, of those who are left".
- **What it did.** The tab shows Ann, with "Try 1 · Burmese, This one fits", and stays on her through a reload. Only the name says that this isn't Ben's fitting, and Burmese is ruled out for him. His answers did survive, and a second new tab shows him. Killing it after 70 seconds, or closing it properly, gives Ben.
- **Likewise,** with Ann alone, forget her and kill the browser a second later. The first new tab says "This sitter has been forgotten", where it should show the fresh "Sitter 1".

### For the owner to decide

I saw each of these. None breaks a rule in README.md, but each could hurt someone.

1. **A setup can change while someone is sitting on it, so their pain goes to another.** Ann asks for a bench, and is shown the low one. Before she answers, Ben takes it. Her page has the same "Try 1", heading and explanation, but now lists the high bench, with no notice. Her ache rules out the high bench, which she never sat on, and nothing is recorded against the low one.
2. **Pain that's sent from a tab on the page from before halls is lost.** Once the hall had been saved, I sent sharp knee pain in such a tab, and then loaded today's page in it, as README.md advises. It offered Burmese, with no warning.
3. **Pain that couldn't be saved is lost on a reload.** With storage full, the page warns of that. After the reload the warning has gone, and the Burmese setup that gave sharp knee pain is "Try 1" again.
4. **Two reports at the same instant lose one,** in 8 runs of 8 with two tabs timed to the millisecond. The lost pain was still ticked, so it would be asked for again.
5. **After "Start again", nothing shows which setups ached, and a lower one may come first.** A slump at 13.5 cm and an ache at 16.3 cm led to 18 cm. After starting again, "Try 1" was 13.5 cm.
6. **The card drops the floor mat without saying so.** Ann is comfortable on the mat, and Ben then takes the only one. Her card has the cushion on the bare floor, and still says "When you tried it: comfortable."
7. **Names can look the same.** "Ann Lee" is accepted again with two spaces, or with a no-break space, and the hall lists three alike to open or forget. A name that's just a zero-width space is accepted too.
8. **Anyone at the device can read a sitter's injuries and pain,** as README.md says. It also says that the joint angles are estimates, and I had no way to check those.

## 2027-01-09, at 6455288

I drove the released page in Chromium, and looked where the review above didn't. I tried swipes and double taps at phone and tablet sizes (emulated, with no real device), Back after opening the page twice in one tab, questions left open while another tab works, the keyboard, blocked storage, plain HTTP, a subfolder, broken Unicode in names, a clock 400 days on, the extreme measurements, and printing on A4 and Letter. I also checked that "Forget" erases the copy in IndexedDB, and ran 2,500 random fittings that keep trying the seat for long days. I found three bugs. The crash bug above is still open, since no code has changed.

### Bug 1: on a touch screen, scrolling overwrites a measurement

- **Input.** At 390 × 844 with touch, set a 52 cm thigh, a 60 cm shin and a knee that "Hurts past a right angle". "Try it" offers the chair with a blanket and a flat cushion on it, at 52.3 cm. Go back to "Your legs", and scroll down with a swipe straight up the screen. Start it on the Shin slider's track, three tenths of the way along and well away from its knob.
- **The right answer** is that the page scrolls, and the shin stays at 60 cm. The sitter entered nothing, and has to scroll past these full-width sliders to reach the injuries and "Next".
- **What it did.** It scrolled, and saved a 44 cm shin, in 4 runs of 4. There's no notice or undo, and the old number is gone. "Try it" then offers the bare chair with a flat cushion under the feet. By the page's own sum, that bends this sitter's knee to 102°, and their injury rules out 95°.
- **Likewise,** a swipe that starts on an opened "Height" slider on the shelf changed the firm round cushion from 15 cm to 22.5 cm, which counts for every sitter.

### Bug 2: a double tap on a name in the hall overwrites one of their measurements

- **Input.** At 390 × 844 with touch, have Ann, Ben, Cara, Dev and Eli in the hall, and give Eli the legs and the injury above. In "The hall", without scrolling, tap "Eli" twice, 0.1, 0.2 or 0.3 seconds apart.
- **The right answer** is that Eli opens with his 60 cm shin. Opening a sitter shouldn't change their fitting.
- **What it did.** "Your legs" opened with a 36 cm shin, already saved, so he never sees the right one. "Try it" offers the bare chair with the firm round cushion under his feet, which bends his knee to 114°.
- **Likewise,** "Dev" went from a 43 cm thigh to 30.5 cm, and a name at the foot of the screen from a 14 cm knee lift to 1 cm or less. It also happens at 360 × 740 and 768 × 1024, but didn't at widths of 1024 or more.

### Bug 3: Back, and then a reload, each change the tab's sitter

- **Input.** Rename the first sitter Ann, go to "Try it", and find her first try comfortable. In the same tab, load the page's address again, as a bookmark would. Choose "New sitter", rename him Ben, go to "Try it", and send "Sharp pain" in the knee. Press Back twice, and then reload.
- **The right answer** is Ben both times, since README.md says that "each tab stays with its sitter, even through a reload". Even if Back may return to Ann, the reload should then keep her.
- **What it did.** Back showed Ann's "Try 1 · Burmese, This one fits", though Burmese is ruled out for Ben. The reload then showed Ben's "Try 2 · On a chair". That was so in 4 runs of 4. With the two added in the other order, it was the reload that took Ben from his chair to Ann's Burmese. Only the name says that it's someone else's fitting. No data was lost.

### For the owner to decide

I saw each of these. None breaks a rule in README.md, but each could hurt someone.

1. **The seat for long days can be one that made a foot go numb.** State a knee that "Hurts fully folded", and find the chair comfortable. Try the seat for long days, which adds a blanket under the feet, and say that a foot is numb. The card still gives it "For long days", with "When you tried it: a foot went numb" in small gray type, and doesn't say to stand and walk.
2. **A "Forget" question that's left open erases what's been said since.** One tab asks "Forget Sitter 1?" of a blank sitter. In another, that sitter is renamed Ben and sends sharp knee pain. The question still says "Sitter 1", and a yes erases Ben and his pain.
3. **A stand-in seat vanishes with no reason when its props are taken.** Ann finds Burmese and the low bench comfortable, and then says that Burmese numbs a foot, so her card has the bench. Ben takes the bench. Her card says "No seat yet. Once a setup feels comfortable, it will be drawn here", and doesn't say that it's in use or who has it.
4. **A link that's opened in a new tab can show another sitter.** With Ben last opened in another tab, a middle click on Ann's "See your seat" opens Ben's.
