# Reviews

Since these reviews, bugs 1 and 2 of the first and bugs 1, 2 and 5 of the second have been fixed, and README.md gives the limits that are left. The owner has decided that the cue sheet gives no seconds for a pause.

## 2027-01-08, at 3c9ceba

Three bugs, all in how a pasted text is read. None was found in arriving on a word. In the texts below, a slash starts a new row.

### Bugs, worst first

**1. A name with a dot in it is cut off at the dot, so two characters become one actor.**
- Input: paste `REV. PARRIS: Out of my sight!` / `REV. HALE: Pray you, sir.`
- Right: two actors, who say 7 words between them. README.md gives `NAME:` as a form, and asks only that a name have at most four words and no comma. `DR. RANK:` and `Rev. Hale:` are read whole.
- Seen: "Found 2 lines for Rev." There's one body on the plan and one cue sheet, so both men's sightlines are checked from one place. "PARRIS:" and "HALE:" are timed and counted as speech, and the report is out of 9 words.
- It's the same with the name before a tab, or on a row of its own. `JUROR NO. 8:` and `JUROR NO. 3:` become one "Juror No". `MME.`, `SGT.`, `COL.`, `PROF.` and `MR. A. SMITH:` are cut off too.

**2. If the direction after a name wraps, the speech goes to the wrong actor.**
- Input: paste `HELMER. Yes?` / `NORA (looking at him` / `sadly). No, never.`
- Right: Nora says "No, never.", as she does when her name and direction are on one row. README.md lets a direction follow the name, and plain-text editions wrap at a fixed width.
- Seen: "Found 1 line for Helmer." He says "Yes? NORA No, never.", so the seats are checked against his face for her words. If she has other speeches, the editor's list of speakers gives no sign of it. It's the same with a colon, and with the speech on the row below.

**3. Some names are misspelled, on the printed cue sheets too.**
- Input: paste `RICHARD III: Now.` / `O'BRIEN: Yes.`
- Right: "Richard III" and "O'Brien", or the names as they were typed.
- Seen: the cast and the cue sheets have "Richard Iii" and "O'brien".

### For the owner to decide

Each of these was seen, and could hurt a user. README.md names these gaps:
- **The sheet doesn't say how far into a pause to set off.** In the ticket's scene with a 10 s pause after line 2, the plan has Ann set off 8 s into it. Her sheet says only "in the pause after", so she could be there 8 s early.
- **The report misses a crossing within a word.** When Bo hurries across Ann's very slow "No!", it counts only the two seats that are hidden as the word begins.
- **A face just inside a high sofa is in view.** Ann crouches 2.5 cm inside the back of one that's 130 cm high, and "is seen from every seat". From 5 cm further upstage, she's hidden from all 14.
- **A title in capitals can take the whole scene,** and not just the next speech, as README.md has it. `THE DOOR` / `Ann: Who is there?` / `Bo: Only me.` / `Ann: Come in.` is one speech, by "The Door".
- **`McMURPHY` on a row of its own isn't a name,** since it isn't all capitals. His words go to the speaker above.
- **Putting brackets round a bare direction, as README.md advises, drops its moves.** For a move on `Thunder and lightning`, the page asks first, but says that the new text has no cue for "Thunder".
- **Swapping two speeches that are alike moves a cue, with no question.** In `ANN: Who is there?` / `BO: Only me.` / `ANN: Who is it?`, tie a move to the first "Who", and swap Ann's speeches. The move is now on "Who is it?".

It doesn't name these:
- **Rewording a line that's cut can restore it, with no question.** Cut `BO: Helo?` with the scissors, and correct it to `BO: Hello?`. It's played again, which shifts every later word.
- **Undo keeps only 100 steps,** though README.md says that it lasts until a reload. Each nudge is a step, so after 101 of them, a scene that was just replaced can't be brought back.
- **A cue doesn't say which of two like speeches it's in.** If Bo says just "No." twice, a move on the second reads "Bo: No.", as one on the first would.
- **Only one blocker is named for a seat.** If a pillar and Bo both hide Ann from two seats, the plan blames the pillar. Remove it, and she's still hidden from two.

### What was tried

The built page was driven in Chromium, and the text's rules were also called from tests that aren't committed.
- **Arriving:** 120 drawn scenes with 600 arrivals, against a separate model. Every word to set off on, and every late flag in the script and on the sheets, agreed. By hand: a walk of no length, two arrivals in a row, one behind a slow walk, every line cut, and drags before and during an arrival.
- **Sightlines:** the same scenes, with platforms and turned pieces, against a model that samples each line of sight. Of 10,560 seats' totals, 99% agreed. In the one scene where more than four differed, finer sampling brought each to within a word. The rest weren't traced.
- **Text:** some 30 layouts, 25 edits by hand, 3,000 drawn insertions and reorderings of the sample, and 6,000 drawn deletions. No drawn edit took a move from a word that was left in the script.
- **Saved work:** a file cut short, the same file twice, replacing a scene and getting it back, a reload, two tabs, full storage, renaming, resizing, keys pressed in dialogs, and printing. Nothing was lost without warning.
- **Size:** 25 actors, a speech of 4,000 words, and a play of about 20,000 words. No step took over 6 s.

## 2027-01-08, a second look, at 99e6039

Eight more bugs. The code is the same as in the review above, whose three still stand. A slash starts a new row. Places are (across, downstage) in centimeters from the center, with stage left positive, in the sample's house.

### Bugs, worst first

**1. Adding a sentence can put a move on another word, with no question.**
- Input: paste `ANN: I will go.` / `BO: Yes.`, pick "I", and drag Ann off left. Then edit her speech to `No, I am too tired to argue. I will go.`
- Right: she leaves on the "I" of "I will go." The save only puts one passage in front of it, and README.md says that the moves stay on their words when a line is rewritten. A best match may ask about a move, but this one is neither kept nor asked about.
- Seen: nothing is asked, and her cue sheet has "Ann: No, **I**. Walk off left." She sets off six words early, on the new sentence. It's the same within a speech, as when `Stop. I will go.` becomes `Stop. No, I am too tired. I will go.`

**2. After a name that has only a direction, the next speech goes to the wrong actor.**
- Input: paste `HELMER. Are you ill?` / `NORA (shakes her head).` / `HELMER. Then what is it?` / `NORA. Nothing.`
- Right: Helmer says "Then what is it?". Each row is in a form that README.md gives.
- Seen: Nora says "HELMER. Then what is it?", so the seats are checked against her face. The editor says "Found 3 lines for Helmer and Nora", which is just what the right reading would give.
- It's the same with names on rows of their own, with square brackets, and after `ALL (laughing).`, where the next speech becomes a shared one and isn't checked at all.

**3. A name with just one letter in it isn't read, except with a colon.**
- Input: paste `ANN. Who is it?` / `W1. Only me.` / `ANN. Come in.`
- Right: two actors. The name is in capitals, in a form that README.md gives, and parts are often called A, B, M or W1. `A:` and `B:` are read.
- Seen: "Found 2 lines for Ann", who says "Who is it? W1. Only me." So it is for `A.`, and for `M` on a row of its own. A text with `W1`, `W2` and `M` before tabs gets "No speakers found yet", and can't be started.

**4. The view from a seat can show the opposite of the truth, when there's an actor on each side of a long piece.**
- Input: a screen at the center, 400 cm wide and turned 90°, as a wall between two rooms. Ann speaks from (40, -50), and Bo, who's after her in the cast, is at (-60, 100). Watch from A12.
- Right: Ann is drawn in front of the screen. She's on that seat's side of it, as the plan shows.
- Seen: the screen is drawn over all but her feet, above the words "Ann is in view." With their places swapped, she's drawn in front of it, above "Screen hides Ann." It's so from A10 to A14. The shading and the words are right.

**5. On a touch screen, a pinch changes the scene if a finger lands on something.**
- Input: open the sample on a tablet, and pinch outward with one finger on the bare floor and the second on Sir Andrew. Or pinch with both on the seats.
- Right: the plan zooms, as it does when both fingers are on the floor, or else nothing happens.
- Seen: it doesn't zoom. Sir Andrew gets a new walk of about 1 m on "Here", or seat B5 moves about 1 m, and that's saved. This was Chromium's emulated touch.

**6. A heading that begins `SCENE:` or `SCENE.` becomes an actor.**
- Input: paste `SCENE: A living room.` / `ANN: Hello.` / `BO: Hi.`
- Right: a direction and two actors. README.md says that a row that begins with ACT or SCENE is a direction.
- Seen: "Found 3 lines for Scene, Ann and Bo." "Scene" joins the cast, and "A living room." is its speech. `ACT:` does the same.

**7. A time of day near the start of a row becomes an actor.**
- Input: paste `ANN: When does it leave?` / `BO: I told you.` / `At 10:30 sharp.` / `ANN: Good.`
- Right: Bo says "I told you. At 10:30 sharp." README.md allows `Name:` here, but nobody would take this for one.
- Seen: an actor called "At 10" says "30 sharp."

**8. On a touch screen, a piece's new name is lost if a slider is moved next.**
- Input: in the sample, tap the bench, and add " of stone" to its name. Slide its height with a finger, and then tap the floor or another piece.
- Right: it's "Bench of stone", with the new height, as it is if you tap Done.
- Seen: it has the new height, and is "Bench" again. This was Chromium's emulated touch.

### For the owner to decide

Each of these was seen, and could hurt a user. README.md names these gaps:
- **A name with a direction and no dot isn't read.** In `HIGGINS [brusquely] Be off with you.`, as some editions of Shaw have it, the whole row goes to the speaker above. So does `ANN, BO: Goodbye.`
- **The second row of an entrance is taken as speech, or as a name.** After `Enter KING, QUEEN, and` / `LAERTES.`, Laertes says the next speech, "KING. Welcome."
- **An actor at very close range hides less.** Ann sits, and Bo stands just downstage of her. At 30 cm she's hidden from all 56 seats, at 20 cm from 50, and at 10 cm from none. README.md says that nobody within 25 cm is hidden, and lists it as proved, but that's so only nearer in.
- **Two platforms 1 cm apart make a drop to the floor.** A walk between two that are 60 cm high "takes a step of 60 cm down".

It doesn't name these:
- **A new speech can be cut from the start.** Cut `BO: No.` with the scissors, and rewrite it as `BO: No one you would know, madam, but open the door.` It's still cut. A speech that's wholly reworded loses its pace and pause, with no question.
- **A walk is checked as a line with no width.** Nothing is flagged when Ann walks through a gap of 10 cm between two wardrobes, walks straight through Bo, or ends inside a pillar.
- **Names that look alike can be two actors.** `LADY M’S MAID` and `LADY M'S MAID` are, and so is `JOSÉ` with its accent stored in two ways.
- **On a small stage, new actors arrive on top of each other.** With 18 speakers on 4 m by 3 m, four are at the very center.
- **A saved scene that can't be read can't be got back from the page.** The warning goes at the first change. The old text stays in the browser's storage, but nothing says so.

### What was tried

The released page was driven in Chromium, with mouse, key and emulated touch events.
- **The view from a seat:** 4,750 views of 250 drawn sets, comparing what's drawn over the speaker's face with the words below. Nine disagreed outright. In four a screen was drawn over a speaker who's in view, as in bug 4, and in four an actor who was within 25 cm. In the last, a speaker who's hidden by an actor was drawn clear, and that wasn't traced.
- **What a cue sheet says to do:** 1,500 drawn walks on stages of every size, among turned platforms and pieces, against a sampling model. The place, platform, speed, posture, step and pieces gone through agreed for all but one. There, two platforms' edges were under 1 mm apart on the walk.
- **Controls:** keys after clicks, sliders with Undo, a resize that's declined, drags when zoomed and off the plan, touch drags and pinches, and a phone both ways up. Also sorting and paging a report of 120 lines, and cutting a line during playback. The only other fault is slight: zooming during a drag left the actor 30 cm from the pointer.
- **Text:** some 30 more layouts and odd characters, and 16 edits by hand.
- **Size:** a play of 22,500 words reloads in 2 s, plays in real time, and takes 0.07 s a key in the editor.
