# Reviews

## 2027-01-08, at 3c9ceba

Three bugs, all in how a pasted text is read. None was found in arriving on a word. In the texts below, a slash starts a new row.

### Bugs, worst first

**1. A name with a dot in it is cut off at the dot, so two characters become one actor.**
- Input: paste `REV. PARRIS: Out of my sight!` / `REV. HALE: Pray you, sir.`
- Right: two actors, who say 7 words between them. README.md gives `NAME:` as a form, and asks only that a name have at most four words and no comma. `DR. RANK:` and `Rev. Hale:` are read whole.
- Seen: "Found 2 lines for Rev." There's one body on the plan and one cue sheet, so both men's sightlines are checked from one place. "PARRIS:" and "HALE:" are timed and counted as speech, and the report is out of 9 words.
- It's the same with the name before a tab, or on a row of its own. `JUROR NO. 8:` and `JUROR NO. 3:` become one "Juror No". `MME.`, `SGT.`, `COL.`, `PROF.` and `MR. A. SMITH:` are cut off too.

**2. If the direction after a name wraps, the speech goes to the wrong actor.**
- Input: paste `HELMER. Yes?` / `NORA (looking at him` / `sadly). No, never.`
- Right: Nora says "No, never.", as she does when her name and direction are on one row. README.md lets a direction follow the name, and plain-text editions wrap at a fixed width.
- Seen: "Found 1 line for Helmer." He says "Yes? NORA No, never.", so the seats are checked against his face for her words. If she has other speeches, the editor's list of speakers gives no sign of it. It's the same with a colon, and with the speech on the row below.

**3. Some names are misspelled, on the printed cue sheets too.**
- Input: paste `RICHARD III: Now.` / `O'BRIEN: Yes.`
- Right: "Richard III" and "O'Brien", or the names as they were typed.
- Seen: the cast and the cue sheets have "Richard Iii" and "O'brien".

### For the owner to decide

Each of these was seen, and could hurt a user. README.md names these gaps:
- **The sheet doesn't say how far into a pause to set off.** In the ticket's scene with a 10 s pause after line 2, the plan has Ann set off 8 s into it. Her sheet says only "in the pause after", so she could be there 8 s early.
- **The report misses a crossing within a word.** When Bo hurries across Ann's very slow "No!", it counts only the two seats that are hidden as the word begins.
- **A face just inside a high sofa is in view.** Ann crouches 2.5 cm inside the back of one that's 130 cm high, and "is seen from every seat". From 5 cm further upstage, she's hidden from all 14.
- **A title in capitals can take the whole scene,** and not just the next speech, as README.md has it. `THE DOOR` / `Ann: Who is there?` / `Bo: Only me.` / `Ann: Come in.` is one speech, by "The Door".
- **`McMURPHY` on a row of its own isn't a name,** since it isn't all capitals. His words go to the speaker above.
- **Putting brackets round a bare direction, as README.md advises, drops its moves.** For a move on `Thunder and lightning`, the page asks first, but says that the new text has no cue for "Thunder".
- **Swapping two speeches that are alike moves a cue, with no question.** In `ANN: Who is there?` / `BO: Only me.` / `ANN: Who is it?`, tie a move to the first "Who", and swap Ann's speeches. The move is now on "Who is it?".

It doesn't name these:
- **Rewording a line that's cut can restore it, with no question.** Cut `BO: Helo?` with the scissors, and correct it to `BO: Hello?`. It's played again, which shifts every later word.
- **Undo keeps only 100 steps,** though README.md says that it lasts until a reload. Each nudge is a step, so after 101 of them, a scene that was just replaced can't be brought back.
- **A cue doesn't say which of two like speeches it's in.** If Bo says just "No." twice, a move on the second reads "Bo: No.", as one on the first would.
- **Only one blocker is named for a seat.** If a pillar and Bo both hide Ann from two seats, the plan blames the pillar. Remove it, and she's still hidden from two.

### What was tried

The built page was driven in Chromium, and the text's rules were also called from tests that aren't committed.
- **Arriving:** 120 drawn scenes with 600 arrivals, against a separate model. Every word to set off on, and every late flag in the script and on the sheets, agreed. By hand: a walk of no length, two arrivals in a row, one behind a slow walk, every line cut, and drags before and during an arrival.
- **Sightlines:** the same scenes, with platforms and turned pieces, against a model that samples each line of sight. Of 10,560 seats' totals, 99% agreed. In the one scene where more than four differed, finer sampling brought each to within a word. The rest weren't traced.
- **Text:** some 30 layouts, 25 edits by hand, 3,000 drawn insertions and reorderings of the sample, and 6,000 drawn deletions. No drawn edit took a move from a word that was left in the script.
- **Saved work:** a file cut short, the same file twice, replacing a scene and getting it back, a reload, two tabs, full storage, renaming, resizing, keys pressed in dialogs, and printing. Nothing was lost without warning.
- **Size:** 25 actors, a speech of 4,000 words, and a play of about 20,000 words. No step took over 6 s.
