# Sightlines

A blocking editor for directors. It moves actors through a scene, and shades the seats that lose sight of the speaker on each word. It runs in the browser with no server, and opens on a scene from *Twelfth Night*. It's written in Stet, whose pages are experimental, and has been tried only in Chromium.

    stet run --watch    # serves it at http://127.0.0.1:8080, and needs Node 22.15 or later
    stet test           # some of the tests need Chromium
    stet prove
    stet release        # writes the site to site/dist

## Limits

### In reading a text

The editor names the speakers that it has found, so check that list before you save.
- **A bare direction needs brackets.** Without them, "Exit, pursued by a bear" and "Flourish. Enter KING" count as speech.
- **The second row of an entrance is taken as speech, or as a name,** as `LAERTES.` is under `Enter KING, QUEEN, and`. Put the entrance on one row, or in square brackets.
- **A heading that begins `SCENE:`, `SCENE.` or `ACT:` and has words after it can make an actor** called Scene or Act. Put the heading in brackets.
- **A title in capitals can take the first speech,** if it's that speaker's only one. If the names aren't in capitals, it can take the speeches after that too. Put the title in brackets.
- **A silent answer takes the next speech if that's its speaker's only one,** or if each of that speaker's speeches comes just after a silent answer. Write the next name in capitals, with a colon.
- **A shouted "NO." on a row of its own within a speech is read as a name,** so it's dropped, or takes the next speech. Join it to the row above.
- **A name with just one letter in it, like `A` or `W1`, needs a colon.** It's read as `Name:` is, so give every name in the text a colon.
- **`McMURPHY` isn't in capitals,** so on a row of its own it goes to the speaker above, with its speech. Write `MCMURPHY`.
- **`HIGGINS [brusquely] Be off with you.` and `ANN, BO: Goodbye.` go to the speaker above.** Put a dot or a colon after the direction, and write `ANN & BO:`.
- **A time of day near the start of a row can make an actor.** Among names with colons, `At 10:30 sharp.` is said by "At 10". Join it to the row above.
- **A direction that wraps just before a name can end the speech,** as when a row begins `HELMER: softly)`. Wrap it somewhere else.
- **A spoken parenthesis is read as a direction.** To have it counted, put dashes in place of its brackets.
- **Some names are misspelled,** on the cue sheets too, as "Richard Iii" and "O'brien" are. `RICHARD 3` and `O BRIEN` come out better.
- **Names that look alike can be two actors,** if their apostrophes differ, or an accent is stored in two ways. Copy one spelling over the other.

### In editing a text

- **Where words repeat, the page has to guess which were added or deleted.** A move can end up on a like word with no question, so check the moves nearby.
- **Swapping two speeches that are alike can leave a move in the wrong one,** with no question. That happens with "Who is there?" and "Who is it?". Tie the move to its word again.
- **A reworded speech can lose its pace, its pause and its cut,** with no question. Correct a cut `BO: Helo?` to `BO: Hello?`, and it's played again. Set them again afterward.
- **A new speech can be cut from the start,** if it has the words of a cut one that it replaces, as "No one you would know" has those of "No.". Restore the line.
- **Putting brackets round a bare direction can drop its moves,** if the same save rewords or deletes something else. The page asks first. Save the brackets by themselves.
- **A speaker who's left with no lines or moves leaves the stage,** and their height and opening place go too. Give them a move first to keep them.

### In the sightlines

- **The report looks only as each word begins,** as do the script's underlines and the timeline. If Bo hurries across Ann during a very slow "No!", they miss it. Play or scrub through the word, since the plan shades the seats at every moment.
- **A face inside a piece to sit on isn't hidden by it.** So a throne doesn't hide its king, but nor does a high sofa hide someone who crouches just inside its back. Put them just outside the piece.
- **An actor who's very close to the speaker hides less.** A body or a head doesn't hide a face that's inside it, though the other of the two still can. If Ann sits and Bo stands just downstage of her, he hides her from all 56 of the sample's seats at 30 cm, from 50 at 20 cm, and from none at 10 cm. Keep their centers more than 25 cm apart.
- **Only one blocker is named for a seat.** If a pillar and Bo both hide Ann, the plan blames the pillar. Look again after you've moved it.
- **The view from a seat can draw things in the wrong order,** when there's an actor on each side of a long piece, or two actors overlap. Go by the shading, and by the words under the view.

### In the walks and the cue sheets

- **A walk is checked as a line with no width.** Nothing is flagged if it goes through a gap of 10 cm or through another actor, or if it ends inside a pillar. Play it, and watch the plan.
- **Any gap between two platforms is floor,** however narrow, so a walk across it is flagged as a drop. To make stairs, let them touch or overlap.
- **A cue sheet gives no seconds,** so it doesn't say how far into a word or a pause to set off. Put that in the move's note.
- **A cue doesn't say which of two like speeches it's in,** as when Bo twice says just "No.". Put that in the note too.

### On the page

- **Undo keeps the last 100 steps,** and each nudge is one. A reload or a change in another tab clears them. Save a scene to a file if you may want it back.
- **A saved scene that can't be read can't be got back from the page.** The page opens the sample with a warning, which goes at the first change. The old text stays in the browser's storage, where the browser's developer tools can reach it.
- **On a small stage, new actors can arrive on top of each other.** With 18 speakers on 4 m by 3 m, four are at the very center. Drag them apart.
- **On a touch screen, a piece's new name is lost if you move a slider next.** Tap Done first.
- **Zooming during a drag leaves the thing away from the pointer.** Zoom before you drag.

## Using it

1. **Paste a scene,** and drag the actors to their opening places.
2. **Size the stage, and arrange the furniture, the platforms and the seats.** Start from end on, thrust, traverse or in the round, and drag any seat.
3. **Pick a word, then drag an actor.** That ties a walk to the word. While you drag, the seats show how it would be with the actor there. A move's flag in the script opens its speed, posture, note and cue, and whether it sets off or arrives on that word.
4. **Play or scrub.** A seat is red while the speaker is hidden from it. Pick a seat to see the stage from there.
5. **Cut, slow or rewrite lines.** The moves stay on their words. The scissors take whole lines, and Edit text makes any other cut.
6. **Report** lists the lines that seats lose, and **Cue sheets** has each actor's moves to print.

On a touch screen, one finger drags, and two zoom the plan wherever they land. A second finger calls off a drag that's under way, and nothing can be dragged until every finger has lifted.

The scene is saved in the browser at each change, and can be saved to a file. The browser holds one scene. The page asks before a reload drops what's in the text editor. Help lists the keys.

Pasting a scene, opening a file and opening the sample each ask first, naming the scene that would go. You can save it to a file and replace it, just replace it, or go back, which keeps what you've pasted. Nothing is asked if that scene is the unchanged sample, or is the same as the new one.

## Arriving on a word

A move either **sets off** on its word or **arrives** on it. New moves set off, and so do those that an earlier version saved. The choice stays with the move wherever its speed and note do.

A walk that's set to arrive starts earlier by just the time that it takes, so that it ends as its word begins. It may start in an earlier line, or in a pause. That's worked out afresh after every change. Its flag in the script says "arrives".
- **It never ends before its word begins. If it ends later, it's flagged with how late,** rounded up to a tenth of a second.
- The scene never starts earlier for it, so a walk that would begin before 0:00 begins then. Its actor is then already on their feet at Opening places. Dragging an opening place takes the playhead back to 0:00.
- **An actor's walks still come one at a time, in the script's order.** So it waits for the walk before it, even one whose word hasn't come yet, and arrives late. The earlier walk is never brought forward or cut short.

For such a move, the cue sheet gives the word to set off on as well as the word to arrive on, each with its speaker and lead-in. **It has the actor set off just when the plan does,** even if the walk has had to wait.
- That's on the word being said as the walk starts, or just between two words, on the later.
- In a pause, it's "in the pause after" the last word. So it is too for a walk that's so late that the scene's last word is over.
- Before the first word, it's "at the top of the scene".
- The sheet doesn't say how far into the word or the pause. A move whose line is cut isn't taken, and has no word to set off on.

## The stage and the seats

The stage is from 4 to 16 m wide and from 3 to 12 m deep, in steps of 50 cm, and starts at 8 m by 5 m. It changes about its center, and the wings stay as wide. The nine areas are its thirds, and new actors and pieces arrive on it.

Resizing scales nothing. It treats each opening place, mark and piece's center alike, across and in depth, even a mark on a line that's cut:
- What's within the old edges stays put, or comes in to the new edge if it must. If any must, the page asks first, and says how many places.
- What's beyond an edge keeps its distance from that edge.

There are up to 15 rows, A to O, with 4 to 30 seats along the front of each, and as many at the back. A side has one for each full 60 cm of the stage's depth. Changing the layout, these numbers or the stage lays the seats out afresh, and asks first if you've arranged them by hand. One question covers both the places and the seats, and one Undo takes it all back.

A pasted scene keeps the stage and the seats. A file and the sample bring their own, and a scene that an earlier version saved has a stage of 8 m by 5 m.

In a large house the plan enlarges the names, the marks and a ring to drag each actor by, so that they stay about as large on the screen as in the sample. Bodies and furniture keep their true size. Zoom in to read the seats' numbers in a very large house, to part names that overlap, or to reach a small piece that's under an actor's ring.

## How long a change takes

The whole scene is checked again after each change, and the page waits for that. The time grows with the seats, and with the words on which someone is moving. These were measured in Chromium with no GPU, from a click to the next frame. The long scene has 2,800 words, 8 actors, 280 moves, 6 pieces and 3 platforms, with someone walking nearly all through it.

| House | Seats | The sample | The long scene | Each step of a drag |
|-|-:|-:|-:|-:|
| 12 m by 8 m, 10 rows of 20, end on | 200 | 0.05 s | 1.5 s | 0.05 to 0.1 s |
| The same, as a thrust | 460 | 0.1 s | 2.6 s | 0.06 to 0.1 s |
| The largest: 16 m by 12 m, 15 rows of 30, in the round | 1,500 | 0.2 s | 9 to 10 s | 0.1 to 0.2 s |

A drag checks only the playhead's moment until it's let go. The long scene takes about as long with every move set to arrive.

## Platforms

A platform is a piece of furniture that rises from the floor, and never stands on another. An actor or any other piece whose center is over a platform, edge included, stands on the highest one there. That's worked out afresh at each moment, so climbing takes no time, and moving or removing a platform carries nobody along.
- A platform hides like any block, even someone who stands well back on it. Where a raised actor or piece overhangs, the space beneath is empty.
- A walk never "goes through" a platform. One that rises or drops more than 45 cm at once is still taken, but is flagged. Walks through other furniture are flagged at any level.
- **A walk gets one such flag, for its biggest step,** or the first of several that are as big. It names the platform on the higher side of that step.
- A cue sheet names the platform on which an actor begins, or a move ends. Of two that are as high, it's the one that was added first.
- A platform doesn't raise a seat that's dragged onto it.

## How a text is read

A speech begins with a name in capitals, in one of four forms, which the editor keeps in view:
- `NAME:` and the speech. `Name:` will do too, for the first speech or after another that has a colon.
- `NAME.` and the speech.
- `NAME`, then a tab or two or more spaces, and the speech.
- `NAME` on a row of its own, with the speech below.

**A name in capitals before a colon or a tab is read whole,** dots and all, within its four words, as in `JUROR NO. 8:`. But if at least half of the text's other speeches begin `NAME.`, a row like `BO. OK: go.` is Bo's.

In the other forms a name ends at its first dot, unless that's the dot of one of these titles: MR., MRS., MS., DR., ST., REV., SGT., CAPT., COL., LT., GEN., PROF., MME. and MLLE. For any other, leave out its dot, as in `SEN SMITH.`, or put a colon or a tab after every name. A part that's called by just a title needs a colon or a tab too, since `PROF. Sit down.` isn't read as a name.

Directions in brackets can follow the name, as in `NORA (to Dr. Rank).`, and are left out of the script. They're read the same if they wrap, over any number of rows. Their mates are found as for a direction within a speech, below, and with no mate the name's row goes to the speaker above. So don't wrap one just before something that reads as a name. No other layout is guessed at, so any other row of words goes to the speaker above it. Capitals on both sides of a gap, as in `SIR  TOBY.`, are one name, unless the text has other speeches in the third form.

Under a name that has no words yet, such as `NORA (shakes her head).` or a title, a row that reads as a name begins a new speech if that name also begins another speech in the text, or gives a silent answer there. A name in capitals before a colon or a gap always does. The name with no words then makes no line. Any other such row is the first name's words, as in `BO (angrily)` over `NO.`

A row that's all in brackets, or that's an entrance, an exit or a heading, is a direction with a line of its own. Without brackets, that's a row that begins with Exeunt, ACT or SCENE, or with Enter, Re-enter, Exit, Act or Scene and then either nothing or a capital, as in "Enter MARIA" or "Enter a Messenger". It can be all in capitals. **Any other direction, such as "Thunder", needs brackets,** or it's counted as speech.

Within a speech, whatever runs from a square or round bracket to its mate is a direction too, even if it wraps over rows. It stays in its line, is cut and paced with it, and can cue a move. But nobody speaks it, so no seat loses it, and neither the report nor a cue sheet quotes it as the actor's words.
- A word with a letter or digit outside the brackets, like "friend(s)", is spoken. A bracket with no mate in its speech marks nothing.
- A row that reads as a name ends the speech even if a bracket is open, unless the name or its direction holds the closing bracket, or is a "NAME." that finishes the sentence above it. A square bracket that begins a row runs to its mate, even past a name, unless another square bracket opens in those rows.
- This goes for scenes that are already saved. If one has a line that ends partway through a direction, that's joined up as it opens, unless it would lose a move, or another line would now be read differently.

Otherwise **a saved scene keeps its reading until its text is edited,** even if that text would now be read in another way. Changing only the title isn't enough. Any edit reads the whole text afresh.

## Shared speeches

A speech is shared if its name begins with the word ALL, BOTH or OMNES, or has the word AND or &, in capitals or not. That name adds nobody to the cast. The script and the cue sheets give the words as said by that name, and they take time and can cue a move. But they shade no seat and count in no report or total, and the plan's caption says that they aren't checked.
- The row still has to read as a name, which has at most four words and no comma. Otherwise it goes to the speaker above, so write "BOTH:" for "SIR TOBY and SIR ANDREW:". A small "and" needs the colon, in a text whose other names have one, and "&" needs a space on each side.
- In a scene that an earlier version saved, such a name's body stays with its moves, as a silent part that you can remove.

## Correcting a name

**Correct one name per save.** When a save leaves just one speaker with no lines, and brings just one new speaker into the cast, the page asks whether they're the same actor.
- If so, the actor takes the new name, and keeps their height, opening place and posture, color and moves.
- If not, the new speaker joins the cast, and the old one stays as a silent part if they have moves. That's also what happens, with no question, if two names change in one save.
- You can go back to the editor from this question, or from the one about lost moves that may follow it. Nothing is saved until both are answered, and one Undo takes it all back.

## Splitting and joining speeches

Putting in or deleting a direction's row, a name or another speech can split a speech or join two. If their words stay as they were, each move stays on its word, and nothing is asked.
- The parts of a split speech all keep its pace, and are cut if it was, and the last has its pause.
- A joined speech has its first part's pace and its last part's pause, and is cut only if every part was. A direction that's moved from its own row into the speech is one of those parts.
- If a missed name is corrected, it's no longer words of the script, so the page asks about a move that was on the name itself.
- If the same edit also rewords the speech, or carries part of it past another speech, the page may ask about some of its moves. Save between the two changes to keep them.

## Deleting text

A cut can run from the middle of one speech into another. When a save only deletes text, in one place or several, each word that's left keeps its own moves, whoever now says it, and the page asks about just the moves whose words went.
- Capitals and punctuation can be mended where a cut's ends meet, as far as the nearest spoken word on each side.
- A speech that a cut joins is timed as any joined speech is. Its parts are the old lines that still have words in it.
- **Repeated words can leave it open which ones went.** The page takes the reading with the fewest separate passages deleted, counting speakers' names as text, and among those, one that keeps the most moves. That may not be the cut that you made. A capital just after a cut, or punctuation just before one, doesn't settle it, since that may have been mended.
- A word is whatever stands between spaces. If a cut takes part of "late—and", the page asks about that word's moves. If a dash at a cut makes one word of two, it has the moves of both, but where one actor has a move on each, the page asks about the second.
- A save that also adds text, or one that rewords or reorders it, gets a best match. Deleting some of a word's letters is rewording. If under half of a speech's words stay, or it's both reworded and moved past another, the page may ask about all of its moves.
- Rarely, the new text could also come just from splitting one speech and joining others. It's taken as that if fewer moves are lost.

## Adding text

When a save only adds text, in one place or several, every old word keeps its own moves, whoever now says it, and nothing is asked.
- Capitals and punctuation can be mended beside an addition, as beside a cut. Brackets can be put round old words.
- A speech keeps its pace, pause and cut, or if it's split, is timed as any split speech is. Words that go into a speech that's cut are cut with it.
- **Repeated words can leave it open which ones are new.** The page takes the reading with the fewest separate passages added, counting speakers' names as text, and then the fewest that land inside an old sentence. A sentence ends with its line, or at a dot that isn't a title's, a "!", a "?" or a "…".
- **That can still leave it open,** as when "No." becomes "No. No.". The page then prefers to leave words with their speaker, to mend the least, and to have an addition follow punctuation or be whole speeches. That may not be the addition that you made, and nothing is asked, so check that move.
- Adding letters to a word, as in "Ann" to "Ann's", is rewording. If text goes into "late—and" at its dash, the moves stay with "late".
- The page still asks about a move whose word is no longer in the script: one that the new text reads as a name, or a lone dash that's mended away. A dash that makes one word of two is treated as at a cut.
- Rarely, the new text could also come just from splitting and joining speeches, with their words as they were. It's taken as that.

## The rules, and what's proved

The proofs cover what the functions in site/src/rules return. The name in brackets after a point is the file to look in. A "drawn" scene or edit is one that a test makes at random. These things are only tested, for every rule:
- **Reading the text:** who the speakers are, and which words are whose. The proofs start from the script as it was read, so if a name is misread, they hold for the wrong speaker.
- **The page:** what it passes to those functions, and what it shows of their answers. Tests read every screen back, and compare the screens with each other.
- **That nothing crashes,** which is tried on drawn scenes of any shape that a file could hold.

**A move stays attached to its word when earlier lines are cut or slowed.** A move is kept inside its word, and its time is always worked out afresh.
- Proved: cutting a line with the scissors, restoring it, or setting its pace or pause makes just that change. Every word keeps its moves, and later words shift by just the time that the line lost or gained. Each of an actor's moves on a line that isn't cut becomes one walk, cued at the time of its word. (script, timing, performance)
- Proved: dragging a mark changes no more than where that move ends, and tying a move to another word takes it there whole. Neither touches another move. Removing something takes no moves but its own. (arranging, script)
- Only tested: how long a word takes at each pace.

**A drag moves just the thing dragged, and a removal takes just the thing picked.**
- Proved: dragging an opening place, a mark, a piece or a seat keeps it within bounds, and changes nothing else in the scene. A removal takes that one thing, with its moves if it's an actor, and leaves all else as it was. An actor who has lines isn't removed. (arranging)
- Only tested: which thing the pointer picks, and that it lands where it's dropped, or as near as it may.

**Two fingers on the plan never change the scene.**
- Only tested, on each pair of things that fingers can land on, with Chromium's emulated touch and not on a device. (pointers, in site/src/state)

**Resizing never takes anything on or off the stage, and leaves every move on its word.**
- Proved: each opening place, mark and piece goes just where the rule for resizing says, and is on the stage afterward exactly if it was before. Every move is on its word with its speed, posture, note and choice to set off or arrive, and only places and the house change. A change to the seats alone moves nothing. A place in a hand-written file goes no further than 21 m from the center. (resizing)
- Proved: the number of places to ask about is zero exactly when none has to come in, and nothing else that's on the stage moves. An actor or a piece that's added has its center on the stage. (resizing, scene)
- Only tested: the number itself, that the page asks, and asks again if another tab has meanwhile changed the scene, and that one Undo takes it back. So are the names of the areas, and where the seats are laid out.

**Everyone stands on the highest platform under their center, or else on the floor.**
- Proved: at every moment, no platform under an actor's center is higher than their feet, which are on the floor or on top of one of those. The same goes for every piece but a platform, which is on the floor. The sightlines below take them all at those levels. (furniture, cast, performance, masking)
- Only tested: the shading during a drag, and how the plan and the view from a seat draw the levels. A walk's biggest step is compared with a model that looks at each moment of the walk, on drawn platforms that are square to the stage. (steps)

**A scene that's already saved opens with just the answers that it had.**
- Only tested, on the sample as two earlier versions saved it, and on scenes whose text would now be read in another way. (scene)

**Editing the text never drops a move without saying so.**
- Proved, for any new text, even one that gets a best match: each move is either kept, or listed as lost with the word that it was on. None is altered, doubled or made up. Whoever still moves or has a line of their own keeps their height and opening place, and so does every silent actor. Mending an old scene as it opens loses no move. (carrying, revision, scene)
- That proof doesn't say which moves are kept, or on which words, or that a line keeps its pace and pause and stays cut. For a best match, those are only tested. The next four rules cover the other saves.
- Only tested: that the page asks before it drops a move, and asks again if another tab has meanwhile changed which moves would go. It also asks before it replaces a title or a text that another tab has saved.

**Renaming an actor changes no walk, and no seat's view.**
- Proved: a renaming changes the actor's name in the cast and on their lines, and nothing else. Everyone keeps their moves on the same words. If the new text then reads as the same speeches, saving it changes nothing but the text. (renaming, scene)
- Only tested: when the page asks about a name, and that the walks and views that are worked out afresh come out the same. If the save also rewords the text, it's a rewrite like any other.

**Splitting or joining speeches never drops a move, or puts it on another word.**
- Only tested, on drawn edits of a text in which every word has a move. (regrouping, revision)

**Deleting text never takes a move from a word that's left, and never puts a move on another word.**
- Only tested, on drawn deletions. Where words repeat, the answer is compared with a model that tries every way to delete them. (tokens, passages, deletions, revision)

**Adding text never takes a move from a word, and never puts it on another word.**
- Only tested, on drawn additions, and within the limits under "Adding text". Where words repeat, the answer is compared with a model that tries every choice of new words. (tokens, passages, additions, revision)

**Where a direction after a name wraps never changes who says a word,** so long as no row of it reads as a name that ends the speech.
- Only tested, on drawn names, layouts and places to wrap. (reading)

**A speaker counts as hidden from a seat only when something stands between them.**
- Proved: at any moment, a seat is shaded exactly when the straight line from its eye to the speaker's face touches a piece of furniture or another actor on the way. One such thing is named as the seat's blocker, though there may be others. An actor's body and head count separately, and a face isn't hidden by a body, a head, a chair, a bench, a table, a sofa or a plinth that it's inside. It is hidden inside a screen, a wardrobe, a pillar, a tree or a platform. All through each word that one actor says, the speaker is that actor. (sight, masking, performance)
- Proved: a piece is a box of its own size, place, level and turn, or a cylinder to within 1% of its width. So are a body, 50 cm across, and a head of 24 cm on top of it. None reaches below its level. Sitting leaves 75% of an actor's height, and crouching 55%. A face is 12 cm below the top of the head, and an eye is over its seat, 115 cm above its row's floor. (shapes, solids, furniture, cast, house)
- Proved: no block, round piece or actor hides the speaker from behind, whichever side the seat is on. "Behind" means that all of it is further along the line of sight than the face, with 1% to spare if it's round. Nothing that's wholly lower or wholly higher than both the eye and the face hides anyone, nor does a round shape that's wholly upstage of both, and nobody hides themselves. (behind, solids, masking)
- Only tested: that the rounded cosines by which a piece is turned are those of the true angles, and that each piece to sit on is among those left out.

**The report agrees with the plan as each word begins.**
- Proved: a word's count is the number of seats that the plan then shades, and a seat's count is the number of words on which it's shaded. A line has just the seats that lose any of its words, once each, and just the blockers that the plan names. (survey)
- Proved: each line with a loss has one row, with its number of seats and a word that the most seats lose. The share of speech seen is exact, rounded down. (report, survey)
- Only tested: the words in a row, such as how its seats are named.

**No seat is ever counted as losing a word that nobody speaks.**
- Proved: only a word that has a speaker, on a line that isn't cut, is marked as lost. The total counts just those words, and no seat loses more than that total. Someone is the speaker only during one of their own words, and with no speaker no seat has a blocker. (timing, survey, performance)
- Proved: a word that's wholly within brackets and their mates has no speaker, and one that's wholly outside them is said under its line's name. (brackets, script)
- Only tested: a word that's partly in brackets, like "friend(s)". (brackets)

**A shared speech never puts a body on the stage.**
- Proved: no actor in a new scene has a shared name, and no rewrite brings one into the cast. No word of a shared speech has a speaker, even if an old scene has a body of that name, so by the rule above it shades no seat and isn't counted. (scene, timing)
- Only tested: which names are shared, the caption, and that opening an old scene keeps such a body.

**No actor is ever given two walks at once.**
- Proved: no two of an actor's walks overlap, and they come in the script's order. Each sets off or arrives on its word, as it's set to, or else starts just as the walk before it ends, or at 0:00. Each begins where the last one stopped, and takes just the time that its speed needs, in whole centimeters and milliseconds. The scene lasts until the last is over. (walks, performance)
- Proved: an actor holds their opening place until their first walk, and after each one stays where it ended, in its posture. During a walk they're standing, within a centimeter each way of where an even pace in a straight line would put them. (walks, performance)
- Only tested: how fast a creep, a walk and a hurry are.

**A walk that's set to arrive never ends before its word begins. If it ends later, it's flagged with how late.**
- Proved: it never ends before its word begins. It ends later only if it starts as early as it can, at 0:00 or as the walk before it ends. No walk starts before 0:00, and a word's time doesn't depend on any move. (walks, performance, timing)
- Proved: if it ends later, its first warning on the cue sheet says that it arrives late by that time. (cue_sheet)
- Only tested: how that time is rounded and written, the reason that follows it, that an arrival that's on time has no such warning, and the flag in the script.

**The cue sheet has an actor set off just when the plan does.** That's to the word or the pause, and a pause can last 10 s.
- Proved: each walk that's set to arrive, and no other, is given a cue to set off on. If that's a word, it's being said as the walk starts, and is given with its speaker. If it's the pause after a word, that word is over and no later one has begun. If it's the top of the scene, no word has begun. A word that's cut is never named. (cue_sheet, performance)
- Proved: any other walk starts on its word, or has a warning of some kind. (cue_sheet)
- Only tested: that such a warning says that the walk starts late, and by how much. So are the lead-in, and how the page words all this.

**A cue sheet has each of its actor's moves once, with the right word.**
- Proved: it has those moves and no others, in the script's order, each with its word and who says it. One that isn't taken has a warning. (cue_sheet)
- Only tested: what the sheet tells the actor to do, which is where to go, onto which platform, how fast and in what posture. So are the words that lead into a cue, what a warning says, and finding a walk through furniture.

**Whoever moves or has a line of their own is in the cast, just once.** Without that, a speaker could be missing from the plan, or an actor be on it twice.
- Proved: a scene that's pasted, or opened after being saved, is like that, and stays so when it's rewritten, when an actor is added or renamed, and when anything is dragged or removed. (scene, renaming, arranging)
- Only tested: that the sample is like that, and that the page's other controls keep it so. Every page test checks that after each event.

**A scene that you've worked on is never replaced unless you agree.**
- Only tested: each way of replacing it, with each answer, and after each of several kinds of work. If another tab changes the scene while the page is asking, it asks again. (library)

The view from a seat, and saving, are only tested.

## Where the brief is silent

- If a walk is due to start while its actor is still walking, it waits, and is flagged as late.
- If a move's own line is cut, the move isn't taken. It's flagged on the cue sheet, comes back with the line, and can be tied to another word.
- "Hidden" is judged at the middle of the face, whichever way the actor is turned. People are a body and a head, and furniture is solid from its base up. The audience's own heads aren't counted. The wings have no walls, so an actor who waits there can be seen, and can be in the way.
- The plan's shading is for the playhead's exact moment. The script's underlines, the timeline and the report look only as each word begins, so they can miss someone who crosses within a word.
- At a natural pace each word takes 0.4 s. A stage direction takes time in the same way, so that it can cue a move, but has no speaker.
- Walks are straight. One that goes through furniture is flagged, and two moves will take it round.
- Matching a new draft of 2,800 words takes 0.1 to 0.2 s, but for a whole play of 20,000 words that's changed throughout, about 8 s. Finding a cut or an addition usually takes about 0.1 s at 2,800 words, and additions all through a whole play take 2 to 3 s. Several long cuts in a text of just a few words, repeated over and over, can take a second or two, and additions that double such a text, 6 s.
- The editor reads the text at each key. For a whole play that takes 0.07 s, or twice that if it has a shout like "NO." under a name.

## The code

site/src/rules has the types and plain functions, state has the vars, and views has the markup and its styles. Tests are beside what they test. In rules, shapes.stet defines the boxes and cylinders that the code is held to, and proofs/ has the longer steps of geometry.

It uses Stet's look, icons, panes, zoomable, gestures, data_table, undo, uploads' file button, dialog, toasts, tabs, menus, tooltips and shortcuts. A question with three answers is drawn in dialog's AlertDialog, since its `confirm` has only two. It doesn't use the library diff to match drafts, since the match has to allow for reworded lines and to favor words that have moves. Nothing here is a tree, code, a list to reorder or a choice to search for, so the parts for those have no place.
