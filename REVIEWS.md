# Reviews

## 2027-01-08, at f1b955c

I found no wrong order, no wrong verdict and no lost work. There's one small bug, in names.

### Bug

**A zero-width space gets two settings the same name.**

- Input: in Conveyor retune, edit Peak current, paste in the name "Rated current" followed by U+200B (a zero-width space, as text copied from a web page can have), and Save.
- Right answer: "There's already a setting called Rated current." README.md says that names have to differ by more than case or spacing, and an order gives its settings by name alone.
- What it did: it saved. C2 reads "Rated current ≤ Rated current", and the order has "Rated current 12 A → 7.5 A" and then "Rated current 20 A → 10 A". Open takes such a file too. It also takes a mode with the options "On" and "On" plus U+200B, whose write reads "On → On". Both the dialog and Open take a name that's only U+200B, which shows as blank.

### For the owner to decide

1. **Tied detours can send a motor to full reverse, with no warning.** You settled this "for now", so this is just what it costs. Speeds A and B range from −6000 to 6000 rpm, are at 1500, stay there and may detour. Commutation changes only while A ≤ 300 rpm, and only while A = B. The order starts A → −6000 rpm, B → −6000 rpm, where 300 would do for both. It doesn't say "A milder order may exist."
2. **Ctrl+Z in a value's field looks like Undo, and isn't yet.** In Conveyor retune, type 6 for the desired Rated current, press Enter, and press Ctrl+Z. The table shows 7.5 again, but the order still writes 6 A under a green verdict, and a reload brings back 6. The 7.5 only counts once you leave the field or press Enter, like anything typed there.
3. **"Write last" can be refused though an order of the same length would do it.** Brake goes from Released to Engaged, Commutation changes, and Drive goes from Running to Stopped, in that order in the table. Commutation changes only while Brake is Engaged or Drive is Stopped. Mark Brake, and the page says that it "isn't written last". Drive, Commutation, Brake would load. README.md says that it doesn't look for another order, but the notice doesn't. This bears on the open question there.
4. **Ways out can take over a minute on Deep,** where README.md measured 3 to 10 seconds. Drive is Running, stays so, and may not detour. Eight preset speeds range from 0 to 1000 rpm and may detour, and go from 100, 200, … 800 to 50 more. Each changes only while Drive is Stopped, and each pair has a clause with ≠. Standard stops at its limit. Search further says "No order exists" in 2 seconds, but "Let Drive detour" comes 85 seconds later (58 with six presets). It shows "Looking…" until then.
5. **One ≠ can keep even Deep from explaining a plain dead end.** Commutation changes only while Drive is Stopped, and Drive is Running, stays so, and may not detour. Add two speeds of 0 to 6000 rpm that may detour, A from 1000 to 2000 and B from 1500 to 2500, with A ≠ B. Standard and Deep both say "The search stopped at its limit". That's honest, but there's no "Drive blocks Commutation." and no way out, though the speeds have nothing to do with it.

### What I tried

All of it was on the release build, in Chromium.

- 2,100 random problems of two to four settings, read back from the page and compared with a model of my own that tries every value. That covered the verdict, each write, fewest writes, mild detours, a mark on each setting in turn with its notice, each single way out, and clicking one. For 489 problems with no order it also covered "the closest you can get", the clauses cited and each box's label. Nothing differed.
- Typed numbers: signs, exponents, commas, wide digits, too many digits and too fine. Names with markup, NUL, emoji, right-to-left text and half a surrogate pair, through a reload.
- Files that were cut short, empty, doubled, had a BOM or a repeated field, or had a bad mark.
- Download and replace, a reload and then Open. Replace and then Undo. Deleting settings above the marked one. A double click on Delete. Clicking a button with a value half entered. Two tabs, one with a dialog open.
- Dragging my own order, then deleting a clause and planning the way back twice. A phone's width.
- On Deep: an order of 1,996 writes (under 2 seconds), searches that ran to their limit with up to 26 settings (up to 6 seconds), and an edit during one.

## 2027-01-08, at 303fee5

A second review of the same code, which looked where the first didn't. I found no new bug.

### For the owner to decide

README.md allows each of these. The first three could hurt a motor.

1. **A dead end's writes can leave the motor running in full reverse.** In Conveyor retune, set Target speed's lowest value to −6000, and add "Rated current changes only while Max speed ≤ 2000 rpm". The page says "The closest you can get is to write Target speed → -6000 rpm, Drive → Stopped, Commutation → Vector and Drive → Running." Without that clause, the order slows to 300 rpm, which would do here too. README.md says that a dead end's writes needn't be mild, but the page doesn't, and doesn't mark −6000 as a detour.
2. **A mode can detour through Reverse where Stopped would do.** Drive has the options Reverse, Stopped and Forward, in that order. It's Forward, stays so, and may detour. Commutation has to change, and changes only while Drive is not Forward. The order is Drive → Reverse, Commutation, Drive → Forward, under a plain green verdict. With Stopped listed first, it goes through Stopped. Unticking Reverse would prevent it, but nothing says that the order of the options decides.
3. **A lock with a condition on its own setting guards only one direction.** Take "When Max speed > 4000 rpm, Max speed changes only while Drive is Stopped", with Drive Running and free to detour. From 3000 to 5000 rpm is one write, with the drive running. The way back stops the drive first. README.md says that a lock is judged on the values before the write, but the clause's dialog doesn't.
4. **The headline can leave out a blocked change.** Drive goes from Running to Stopped, Commutation changes, and both change only while Drive is Stopped. The headline is just "Drive is blocked by a clause about itself.", with no "Drive blocks Commutation." The diagram and the list do show it.
5. **Only one order of your own is kept.** In Conveyor retune, press "Start from the answer" under Try your own order. Press "Plan the way back", "Start from the answer" and "Plan the way back" again. The first order is gone, and the table's is shown. README.md says "Your order stays until a reload", which could be read as one for each direction.

### What I tried

All of it was on the release build, in Chromium.

- The clause dialog: about 1,500 random choices, key presses, additions and removals. Each of 160 saves matched what the fields showed, each clause reopened as it was saved, and Undo retraced every change.
- 729 random problems of five to eight settings, with ranges as wide as −6000 to 6000 rpm and up to 12 clauses, checked against a controller of my own. For 542 orders, that covered each write, "needs step", and that the list, the trace, the copy and "Start from the answer" agree. For 538 of them it covered rearranging the order by keyboard. It also covered what 165 dead ends' headlines say blocks what, and clicking seven ways out that name a set. Nothing was wrong. 25 problems stopped at Deep's limit, and said so. I didn't check "shortest", "mild" or "No order exists" at these sizes.
- A mode's options: repeats, case, a paste, one left half typed at Save, removing one that's in use, and changing Kind. A comma splits an option, so "1,5 kHz" becomes two chips.
- Saved work that's unreadable, storage that's full, and a worker that can't load. Going Back to the page, or waking it, after another tab had changed the work.
- 260 Undos, and Ctrl+Z after a deletion, after a way out, in a dialog and during a drag.
- Nine-digit values and offsets of either sign. Files with CRLF, in UTF-16, with a repeated tick, and with a mode of one option.
- Double clicks on each pencil and on Save, at nine window sizes. At 360 pixels wide, a five-digit speed shows in its field as "12…".
