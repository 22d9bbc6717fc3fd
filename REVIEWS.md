# Reviews

## 2027-01-09, at 6e45abe

I drove the built page in Chromium. I tried double clicks, Back from another site after a second tab had saved, odd names and counts, starting again after pain, two tabs saving at once, tabs on the two earlier versions, full and cut-short storage, killing the browser, printing in dark mode, and 50 sitters with 102 tries each (about 0.1 s a click). I also ran 1,500 random fittings, and checked that each kind of change goes the way that its explanation says. I found one bug, which loses no data.

### Bug: after a crash, the page opens on the wrong sitter

- **Input.** Rename the first sitter Ann, find her first try comfortable, and wait 8 seconds. Choose "New sitter", rename him Ben, and send "Sharp pain" in the knee on his first try. Kill the browser (SIGKILL) 1, 10 or 30 seconds later. Start it with the same profile, and open `?step=sit` in a new tab.
- **The right answer** is Ben, with "Try 2 · On a chair". README.md says that answers outlast a crash, and that "a new tab shows the one last opened, of those who are left".
- **What it did.** The tab shows Ann, with "Try 1 · Burmese, This one fits", and stays on her through a reload. Only the name says that this isn't Ben's fitting, and Burmese is ruled out for him. His answers did survive, and a second new tab shows him. Killing it after 70 seconds, or closing it properly, gives Ben.
- **Likewise,** with Ann alone, forget her and kill the browser a second later. The first new tab says "This sitter has been forgotten", where it should show the fresh "Sitter 1".

### For the owner to decide

I saw each of these. None breaks a rule in README.md, but each could hurt someone.

1. **A setup can change while someone is sitting on it, so their pain goes to another.** Ann asks for a bench, and is shown the low one. Before she answers, Ben takes it. Her page has the same "Try 1", heading and explanation, but now lists the high bench, with no notice. Her ache rules out the high bench, which she never sat on, and nothing is recorded against the low one.
2. **Pain that's sent from a tab on the page from before halls is lost.** Once the hall had been saved, I sent sharp knee pain in such a tab, and then loaded today's page in it, as README.md advises. It offered Burmese, with no warning.
3. **Pain that couldn't be saved is lost on a reload.** With storage full, the page warns of that. After the reload the warning has gone, and the Burmese setup that gave sharp knee pain is "Try 1" again.
4. **Two reports at the same instant lose one,** in 8 runs of 8 with two tabs timed to the millisecond. The lost pain was still ticked, so it would be asked for again.
5. **After "Start again", nothing shows which setups ached, and a lower one may come first.** A slump at 13.5 cm and an ache at 16.3 cm led to 18 cm. After starting again, "Try 1" was 13.5 cm.
6. **The card drops the floor mat without saying so.** Ann is comfortable on the mat, and Ben then takes the only one. Her card has the cushion on the bare floor, and still says "When you tried it: comfortable."
7. **Names can look the same.** "Ann Lee" is accepted again with two spaces, or with a no-break space, and the hall lists three alike to open or forget. A name that's just a zero-width space is accepted too.
8. **Anyone at the device can read a sitter's injuries and pain,** as README.md says. It also says that the joint angles are estimates, and I had no way to check those.
