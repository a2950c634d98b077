# Sightlines

Sightlines is for a director who's working out a scene's blocking, which is where the actors stand and when they move. You paste the scene, set out the furniture and the seats, and tie each walk to a word. The plan then shades the seats from which the speaker is hidden. A report lists the lines that seats lose, and each actor gets a cue sheet to print.

It's a web page with no server, and it keeps your scene in the browser. It's written in Stet, whose pages are experimental, and it has been tried only in Chromium.

## Run it, and block a scene

You need Stet, and Node 22.15 or later. Run this, and open http://127.0.0.1:8080.

    stet run --watch

The page opens on a sample from *Twelfth Night*. To block a scene of your own:

1. Click **Paste a scene**, paste this under Text, and click **Start blocking**. Ann appears at the center of the stage, with Bo to the left of her on the plan.

   ```
   ANN: Who is there?
   BO: Only me.
   ANN: Come to the window.
   ```

2. Click the word **Only** in the script, and then click **Bo** on the plan.
3. Press **Shift+Down** 15 times. Bo now has a walk of 1.5 m toward the audience, which begins on "Only". You'd usually just drag him, but the keys give you exactly the numbers below.
4. Click the word **window.** in the script. Seats A1 and A2 turn red, and the plan says "Ann is hidden from 2 of 56 seats by Bo".
5. Click **Report**. It says that 99% of the speech is seen, and that 54 of 56 seats see it all. Its one row is "Come to the window.", which Bo hides from seats A1–2.
6. Click **Cue sheets**. Bo's sheet says:

   > Begin stage right, standing.
   >
   > Bo: **Only**\
   > Walk to downstage right.

Back under **Blocking**, you can go on from there.
- To set where the actors begin, click **Opening places** and drag them.
- The tabs beside the plan add furniture and platforms, size the stage, and lay out the seats end on, as a thrust, in traverse or in the round. You can drag any piece or seat, and the shading follows as you drag.
- A move's flag in the script opens its speed, posture, note and cue.
- Play the scene or scrub through it, and pick a seat to see the stage from there.
- The scissors cut a whole line, and the menus under the script set a line's pace and pause. **Edit text** makes any other change.
- Help lists the keys.

## What's proved, and what's only tested

What's proved holds for every input to the functions in site/src/rules, and the names in brackets are the files that have the full claims. What's only tested has been tried on examples, many of them drawn at random.

### What's proved

- **A seat is shaded exactly when a piece or another actor touches the straight line from its eye to the speaker's face,** and one such thing is named. But a shape that the face is inside hides it only if it's a screen, a wardrobe, a pillar, a tree or a platform. Nothing hides anyone from behind, or from wholly above or below the line. (sight, masking, behind, solids)
- **Each shape has its true size and place.** A piece is a box or a cylinder. An actor is two cylinders that rise from their feet, one 50 cm across to the shoulders, and one 24 cm across to the top of the head. Each counts by itself, so a face that's inside the wide one can still be hidden by the narrow one. Cylinders are round to within 1%. (shapes, furniture, cast)
- **Everyone stands on the highest platform under their center,** or else on the floor. So does every piece but a platform. (furniture, performance)
- **The report agrees with the plan as each word begins,** in its counts, its seats and its blockers. Its share of speech seen is exact, rounded down. (survey, report)
- **No seat loses a word that nobody speaks,** such as one that's wholly in brackets or on a cut line. A shared speech has no speaker, and never brings a body into the cast. (timing, brackets, survey, scene)
- **A move stays attached to its word when lines are cut or slowed.** Later words shift by just the time that a line lost or gained, and each move on a line that isn't cut becomes one walk. Tying a move to another word takes it there whole. (script, timing, performance)
- **No actor is ever given two walks at once.** Their walks come in the script's order, and each begins where the last one stopped. Each goes straight, and takes just the time that its speed needs. It sets off or arrives on its word, or else starts as early as it can. (walks, performance)
- **A walk that's set to arrive never ends before its word begins.** If it ends later, the cue sheet says how late. (walks, cue_sheet)
- **A cue sheet has each of its actor's moves once, in order, with the right word.** For an arrival, it names the word or the pause in which the plan has them set off. A move that starts late or isn't taken has a warning. (cue_sheet)
- **Editing the text never drops a move without listing it as lost,** and never alters, doubles or makes one up. Whoever still has a part keeps their height and opening place, as does every silent actor. Opening a saved scene loses no move. (carrying, revision, scene)
- **Renaming an actor changes only the name,** and leaves every move on its word. (renaming)
- **Whoever moves or has a line of their own is in the cast, just once,** after a paste, an opening, a rewrite, a drag or a removal, and when an actor is added or renamed. (scene, renaming, arranging)
- **A drag moves just the thing dragged, within bounds, and a removal takes just the thing picked,** with its moves if it's an actor. An actor who has lines isn't removed. (arranging)
- **Resizing never takes anything on or off the stage,** and leaves every move on its word. A new actor or piece arrives on the stage. (resizing, scene)

### What's only tested

- **Reading the text is only tested,** including which names are shared, and that wrapping a direction doesn't change who speaks. The proofs start from the script as it was read, so if a name is misread, they hold for the wrong speaker.
- **Which moves an edit keeps, and on which words, is only tested.** So is the timing that its lines keep. Where words repeat, deletions and additions are compared with models that try every way to make them.
- **The page is only tested,** both in what it passes to those functions and in what it shows of their answers. That includes saving, the view from a seat, and what the pointer picks. It includes every question too, so it's only tested that a move is never dropped, or a scene replaced, unless you agree.
- **That two fingers never change the scene is only tested,** with Chromium's emulated touch and not on a device.
- **That a saved scene opens with the answers that it had is only tested,** as is that a renaming changes no walk or view.
- **The wording of the report and the cue sheets is only tested.** That includes where a sheet says to go, how a time is rounded, that an arrival that's on time isn't called late, and finding a high step or a walk through furniture.
- **Some numbers are only tested.** Those are the paces, the walking speeds, the cosines by which a piece is turned, where the seats are laid out, and how many places a resize asks about.
- **That nothing crashes is only tested,** on scenes of any shape that a file could hold.

## The rules

### Reading a text

A speech begins with a name in capitals, of at most four words and with no comma, in one of four forms:
- `NAME:` comes before the speech. `Name:` will do too, for the first speech or after another that has a colon.
- `NAME.` comes before the speech.
- `NAME` is followed by a tab or by two or more spaces, and then the speech.
- `NAME` has a row of its own, with the speech below.

Any other row of words goes to the speaker above it.

**Before a colon or a tab, a name in capitals is read whole,** as in `JUROR NO. 8:`. But if at least half of the text's other speeches begin `NAME.`, a row like `BO. OK: go.` is Bo's. Capitals on both sides of a gap, as in `SIR  TOBY.`, are one name, unless the text has other speeches in the third form.

**In the other forms, a name ends at its first dot,** unless that's the dot of MR., MRS., MS., DR., ST., REV., SGT., CAPT., COL., LT., GEN., PROF., MME. or MLLE. Leave out the dot of any other title, as in `SEN SMITH.`. A part that's called by just a title needs a colon or a tab, since `CAPT. Order.` doesn't begin a speech.

**A name may have no words,** as with a title or a silent answer like `NORA (shakes her head).`, and it then makes no line. A name that's straight under it begins a new speech if it's in capitals before a colon or a gap, or if it also begins another speech or gives a silent answer. Otherwise it's the first name's words, as `NO.` is under `BO (angrily)`.

**A row is a direction** if it's all in brackets, or if it's an entrance, an exit or a heading. That's a row that begins with the word Exeunt, ACT or SCENE, or with Enter, Re-enter, Exit, Act or Scene and then either nothing or a capital, as in "Enter MARIA" or "Enter a Messenger". It can be all in capitals. A direction has a line of its own, takes time and can cue a move, but nobody speaks it.

**Whatever runs from a square or round bracket to its mate is a direction too,** even if it wraps over rows.
- After a name, as in `NORA (to Dr. Rank).`, it's left out of the script. If it has no mate, the name's row goes to the speaker above.
- Within a speech, it stays in its line, and is cut and paced with it. Neither the report nor a cue sheet quotes it as the actor's words. A bracket with no mate marks nothing, and a word with a letter or digit outside the brackets, like "friend(s)", is spoken.
- A row that reads as a name ends the search for a mate, unless that name or its direction holds the closing bracket, or it's a `NAME.` that finishes the sentence above it. A square bracket that begins a row runs to its mate even past a name, unless another square bracket opens on the way.

**A speech is shared** if its name begins with the word ALL, BOTH or OMNES, or has the word AND or &, in capitals or not. That name adds nobody to the cast. Its words take time and can cue a move, but they shade no seat and count in no report, and the plan says that they aren't checked. The name has to fit one of the four forms, so write `BOTH:` for `SIR TOBY and SIR ANDREW:`, and put a space on each side of "&".

### Editing the text

Any edit reads the whole text afresh. The page asks before it drops a move, nothing is saved until you've answered every question, and one Undo takes it all back.

**If a save only splits and joins speeches, only deletes, or only adds, each old word that's left keeps its moves,** whoever now says it. The page asks about just the moves whose words have gone. Such a save can change several places, and a cut can run from the middle of one speech into another. A speech is split or joined when you put in or delete a direction's row, a name or another speech.
- You can mend capitals and punctuation beside the change, as far as the nearest spoken word on each side. An addition can put brackets round old words.
- A line has the pace of its first old part and the pause of its last, and is cut only if all of its old parts were. So the parts of a split speech all keep its pace and its cut, and only the last has its pause. A direction that's moved into a speech is one of its parts.
- A word is whatever stands between spaces. It has gone if a cut takes part of it, as with "late—and", if it's now read as a name, or if it's a lone dash that's mended away. If text goes into "late—and" at its dash, the moves stay with "late". If a dash makes one word of two, that has the moves of both, but where one actor has a move on each, the page asks about the second.
- Where words repeat, the page takes the reading with the fewest separate passages deleted or added, counting names as text. For a deletion it then keeps the most moves. For an addition it has the fewest passages inside an old sentence, which ends with its line, or at a "!", a "?", a "…" or a dot that isn't a title's. After that it prefers to leave words with their speaker, to mend the least, and to have an addition follow punctuation or be whole speeches.
- Rarely, a deletion or an addition could also come just from splitting and joining speeches, with their words as they were. It's then taken as that, unless it's a deletion that loses no more moves, or an addition that loses fewer.

**Any other save gets a best match,** which pairs the old lines and words with the new ones that are most like them. That's so if it both adds and deletes, reorders, or changes a word's letters, as from "Ann" to "Ann's". The page may ask about all of a speech's moves if under half of its words stay, or if it's both reworded and moved past another. It may ask about some if the speech is also split or joined, so save between the two changes.

**Correct one name in each save.** When a save leaves just one speaker with no lines, and brings just one new speaker into the cast, the page asks whether they're the same actor. If so, the actor takes the new name, and keeps their height, opening place, posture, color and moves. If not, or if two names change, the new speaker joins the cast, and the old one stays as a silent part if they have moves.

### Moves

At a natural pace each word takes 0.4 s, and a line's pause can last up to 10 s. Walks are straight. One that goes through furniture is flagged, and two moves will take it round. If a move's line is cut, the move isn't taken. It's flagged on the cue sheet, comes back with the line, and can be tied to another word.

**A move either sets off on its word or arrives on it,** and a new one sets off. One that arrives says so on its flag, and starts earlier by just the time that it takes, even in an earlier line or a pause. Its cue sheet gives the word to set off on too, which between two words is the later one. In a pause, or after the scene's last word, it says "in the pause after" a word, and before the first it says "at the top of the scene".

**A walk waits for the actor's walk before it,** which is never brought forward or cut short. It's then flagged as late, and the cue sheet says how late, rounded up to a tenth of a second. The scene never starts earlier for a walk, so one that would begin before 0:00 begins then. Its actor is then already on their feet at Opening places, and dragging an opening place takes the playhead back to 0:00.

### The stage and the seats

"Hidden" is judged at the middle of the face, 12 cm below the top of the head, whichever way the actor is turned. Sitting leaves 75% of an actor's height, and crouching 55%. A seat's eye is 115 cm above its row's floor. Furniture is solid from its base up, and the audience's own heads aren't counted. The wings have no walls, so an actor who waits there can be seen, and can be in the way.

The stage is from 4 to 16 m wide and from 3 to 12 m deep, in steps of 50 cm, and starts at 8 m by 5 m. The nine areas that a cue sheet names are its thirds.

**Resizing scales nothing.** The stage changes about its center, and the wings stay as wide. An opening place, a mark or a piece's center that's within the old edges stays put, or comes in to the new edge if it must, and the page then asks first. One that's beyond an edge keeps its distance from that edge. That goes for marks on cut lines too, but no place goes further than 21 m from the center.

There are up to 15 rows, A to O, with 4 to 30 seats along the front of each, and as many at the back. A side has one seat for each full 60 cm of the stage's depth. Changing the layout, these numbers or the stage lays the seats out afresh, and asks first if you've arranged them by hand. One question covers both the places and the seats, and one Undo takes it all back.

**A platform rises from the floor,** and never stands on another. Its edge counts as part of it, and it doesn't raise a seat. Climbing takes no time, and moving or removing a platform carries nobody along.
- A platform hides like any block, even someone who stands well back on it. Where a raised actor or piece overhangs, the space beneath is empty.
- A walk never "goes through" a platform, though it's flagged for other furniture at any level. If it rises or drops more than 45 cm at once, it's still taken, but gets one flag. That's for its biggest step, or the first of several as big, and names the platform on the higher side.
- A cue sheet names the platform on which an actor begins, or a move ends. Of two that are as high, it's the one that was added first.

### The plan

One finger drags a thing, or pans the plan from the bare floor. Two fingers zoom wherever they land. A second finger calls off a drag, and nothing can be dragged until every finger has lifted.

In a large house the plan enlarges the names, the marks and a ring to drag each actor by, while bodies and furniture keep their true size. Zoom in to read the seats' numbers, to part names that overlap, or to reach a small piece that's under a ring.

### Saving

The browser holds one scene, and saves it at each change. The Scene menu also saves it to a file. The page asks before a reload drops what's in the text editor.

**Pasting a scene, opening a file and opening the sample each ask first.** You can save the old scene to a file and replace it, just replace it, or go back, which keeps what you've pasted. Nothing is asked if the old scene is the unchanged sample, or is the same as the new one. A pasted scene keeps the stage and the seats, while a file and the sample bring their own.

Tabs share the scene. If another tab changes what a question is about, the page asks again. It also asks before it replaces a title or a text that another tab has saved.

**A saved scene keeps its reading until its text is edited,** even if that text would now be read in another way. Changing only the title isn't enough. The one exception is a line that ends partway through a direction. That's joined up as the scene opens, unless it would lose a move, or another line would be read differently.

If a saved scene doesn't say, its stage is 8 m by 5 m and its moves set off. If it has a body for a shared name, that stays with its moves, as a silent part that you can remove.

## Limits

### In reading a text

The editor names the speakers that it has found, so check that list before you save.
- **A bare direction needs brackets.** Without them, "Exit, pursued by a bear" and "Flourish. Enter KING" count as speech.
- **The second row of an entrance is taken as speech, or as a name,** as `LAERTES.` is under `Enter KING, QUEEN, and`. Put the entrance on one row, or in square brackets.
- **A heading that begins `SCENE:`, `SCENE.` or `ACT:` and has words after it can make an actor** called Scene or Act. Put the heading in brackets.
- **A title in capitals can take the first speech,** if it's that speaker's only one. If the names aren't in capitals, it can take the speeches after that too. Put the title in brackets.
- **A silent answer takes the next speech if that's its speaker's only one,** or if each of that speaker's speeches comes just after a silent answer. Write the next name in capitals, with a colon.
- **A shouted "NO." on a row of its own within a speech is read as a name,** so it's dropped, or takes the next speech. Join it to the row above.
- **A name with just one letter in it, like `A` or `W1`, needs a colon.** It's read as `Name:` is, so give every name in the text a colon.
- **`McMURPHY` isn't in capitals,** so on a row of its own it goes to the speaker above, with its speech. Write `MCMURPHY`.
- **`HIGGINS [brusquely] Be off with you.` and `ANN, BO: Goodbye.` go to the speaker above.** Put a dot or a colon after the direction, and write `ANN & BO:`.
- **A time of day near the start of a row can make an actor.** Among names with colons, `At 10:30 sharp.` is said by "At 10". Join it to the row above.
- **A direction that wraps just before a name can end the speech,** as when a row begins `HELMER: softly)`. That goes for a direction after a name too. Wrap it somewhere else.
- **A spoken parenthesis is read as a direction.** To have it counted, put dashes in place of its brackets.
- **Some names are misspelled,** on the cue sheets too, as "Richard Iii" and "O'brien" are. Write `RICHARD 3` and `O BRIEN`.
- **Names that look alike can be two actors,** if their apostrophes differ, or an accent is stored in two ways. Copy one spelling over the other.

### In editing a text

- **Where words repeat, the page has to guess which were added or deleted.** A move can end up on a like word with no question, so check the moves nearby.
- **Swapping two speeches that are alike can leave a move in the wrong one,** with no question. That happens with "Who is there?" and "Who is it?". Tie the move to its word again.
- **A reworded speech can lose its pace, its pause and its cut,** with no question. Correct a cut `BO: Helo?` to `BO: Hello?`, and it's played again. Set them again afterward.
- **A new speech can be cut from the start,** if it has the words of a cut one that it replaces, as "No one you would know" has those of "No.". Restore the line.
- **Putting brackets round a bare direction can drop its moves,** if the same save rewords or deletes something else. The page asks first. Save the brackets by themselves.
- **A speaker who's left with no lines or moves leaves the stage,** and their height and opening place go too. Give them a move first to keep them.

### In the sightlines

- **The report looks only as each word begins,** as do the script's underlines and the timeline. If Bo hurries across Ann during a very slow "No!", they miss it. Play or scrub through the word, since the plan shades the seats at every moment.
- **A face inside a piece to sit on isn't hidden by it.** So a throne doesn't hide its king, but nor does a high sofa hide someone who crouches just inside its back. Put them just outside the piece.
- **An actor who's very close to the speaker hides less.** Once a face is inside the wider of an actor's two cylinders, only the narrow one can hide it. If Ann sits and Bo stands just downstage of her, he hides her from all 56 of the sample's seats at 30 cm, from 50 at 20 cm, and from none at 10 cm. Keep their centers more than 25 cm apart.
- **Only one blocker is named for a seat.** If a pillar and Bo both hide Ann, the plan blames the pillar. Look again after you've moved it.
- **The view from a seat can draw things in the wrong order,** when there's an actor on each side of a long piece, or two actors overlap. Go by the shading, and by the words under the view.

### In the walks and the cue sheets

- **A walk is checked as a line with no width.** Nothing is flagged if it goes through a gap of 10 cm or through another actor, or if it ends inside a pillar. Play it, and watch the plan.
- **Any gap between two platforms is floor,** however narrow, so a walk across it is flagged as a drop. To make stairs, let them touch or overlap.
- **A cue sheet gives no seconds,** so it doesn't say how far into a word or a pause to set off. Put that in the move's note.
- **A cue doesn't say which of two like speeches it's in,** as when Bo twice says just "No.". Put that in the note too.

### On the page

- **Undo keeps the last 100 steps,** and each nudge is one. A reload or a change in another tab clears them. Save a scene to a file if you may want it back.
- **A saved scene that can't be read can't be got back from the page.** The page opens the sample with a warning, which goes at the first change. The old text stays in the browser's storage, where the browser's developer tools can reach it.
- **On a small stage, new actors can arrive on top of each other.** With 18 speakers on 4 m by 3 m, four are at the very center. Drag them apart.
- **On a touch screen, a piece's new name is lost if you move a slider next.** Tap Done first.
- **Zooming during a drag leaves the thing away from the pointer.** Zoom before you drag.

### In speed

The whole scene is checked again after each change, and the page waits for that. The time grows with the seats, and with the words on which someone is moving. A drag checks only the playhead's moment until it's let go.

These times were measured in Chromium with no GPU. The long scene has 2,800 words, 8 actors, 280 moves, 6 pieces and 3 platforms, with someone walking nearly all through it.

| House | Seats | The sample | The long scene | Each step of a drag |
|-|-:|-:|-:|-:|
| 12 m by 8 m, 10 rows of 20, end on | 200 | 0.05 s | 1.5 s | 0.05 to 0.1 s |
| The same, as a thrust | 460 | 0.1 s | 2.6 s | 0.06 to 0.1 s |
| The largest: 16 m by 12 m, 15 rows of 30, in the round | 1,500 | 0.2 s | 9 to 10 s | 0.1 to 0.2 s |

Finding the old words in a new draft of 2,800 words takes 0.1 to 0.2 s, or up to 6 s if the text is just a few words, repeated over and over. In a whole play of 20,000 words, additions throughout take 2 to 3 s, and rewording throughout takes about 8 s. The editor reads such a play in 0.07 s at each key, or up to twice that if it has a shout under a name.

## The code

    stet test       # some of the tests need Chromium
    stet prove
    stet release    # writes the site to site/dist

In site/src, rules has the types and plain functions, state has the vars, and views has the markup and its styles. Tests are beside what they test, and those named drawn_ try edits at random.
- rules/reading.stet is the place to start on how a text is read, and rules/revision.stet on how an edit keeps its moves.
- state/pointers.stet decides whether a press drags, pans or zooms.
- rules/shapes.stet defines the boxes and cylinders that the code is held to, and rules/proofs has the longer steps of geometry. Such definitions, and the tests' slow models, stay apart from the code that they check.

The page uses Stet's look, icons, panes, zoomable, gestures, data_table, undo, uploads' file button, dialog, toasts, tabs, menus, tooltips and shortcuts. A question with three answers is drawn in dialog's AlertDialog, since its `confirm` has only two. It doesn't use the library diff to match drafts, since the match has to allow for reworded lines and to favor words that have moves. Nothing here is a tree, code, a list to reorder or a choice to search for, so the parts for those have no place.
