import sim

fn read(text: Str) -> List<Text> {
  read_script(text).lines.map(line => "{line.speaker else "-"}|{line.text()}")
}

test "a speech may begin with a colon, a dot or a row of its own" {
  expect read("SIR TOBY: Peace,  I say.\r\nMaria: Go.") == ["Sir Toby|Peace, I say.", "Maria|Go."]
  expect read("MRS. ALVING. No. Never.\nOSWALD.\nWhy?") == ["Mrs. Alving|No. Never.", "Oswald|Why?"]
  expect read("ÉLISE\nOne row,\nand another.\n\nBO (aside)\nYes")
    == ["Élise|One row, and another.", "Bo|Yes"]
  expect read("A (softly): Hush.\nB: NO.") == ["A|Hush.", "B|NO."]
}

test "directions have no speaker, and a speech goes on after one" {
  expect read("ACT II\nA garden.\nEnter MARIA\nMARIA: Here.\n[She drops\na letter.]\nThere.\nExit")
    == [
      "-|ACT II",
      "-|A garden.",
      "-|Enter MARIA",
      "Maria|Here.",
      "-|[She drops a letter.]",
      "Maria|There.",
      "-|Exit",
    ]
  expect read("ANN\n(softly)\nHush.") == ["-|(softly)", "Ann|Hush."]
}

test "the entrances and exits of a common edition aren't spoken" {
  row = each("Enter a Messenger", "Exeunt all but HAMLET", "ENTER BO", "EXIT")
  expect read("ANN\nWho?\n{row}\nBO\nMe.") == ["Ann|Who?", "-|{row}", "Bo|Me."]
}

test "speech that looks like a name or a direction stays speech" {
  expect read("ANN\nNO.\nMarry: I will.\nEnter not here.")
    == ["Ann|NO. Marry: I will. Enter not here."]
  expect read("VIOLA. Nay: stay") == ["Viola|Nay: stay"]
  expect read("ANN: One\nHELP!\nThe point is this: two") == ["Ann|One HELP! The point is this: two"]
}

test "a manner is dropped from a name, but no spoken word is" {
  expect read("NORA (softly). Yes.\nRANK [rising]. No.") == ["Nora|Yes.", "Rank|No."]
  expect read("ANN: One\nWell (he said) take this: two")
    == ["Ann|One Well (he said) take this: two"]
}

test "the words between two directions aren't taken for a manner" {
  row = each(
    "HIGGINS [rising] Go away, you silly girl [he sits]",
    "NORA (softly) I will not go (she sits). Never.",
    "Well (he said) take this (slowly): two",
    "HELP (loudly)!",
  )
  expect read("ANN: One\n{row}\nBO. Two") == ["Ann|One {row}", "Bo|Two"]
}

test "a dot or a colon within a manner doesn't end the name" {
  expect read("ANN. One\nNORA (to Dr. Rank). Yes.") == ["Ann|One", "Nora|Yes."]
  expect read("ANN: One\nNORA (aside to Bo: softly): Yes.") == ["Ann|One", "Nora|Yes."]
}

test "a bracket that's never closed swallows nothing" {
  expect read("[A street\nANN: Hi\n[She goes]") == ["-|[A street", "Ann|Hi", "-|[She goes]"]
  expect read("ANN: Come\n(with your friend(s)") == ["Ann|Come (with your friend(s)"]
}

test "any text can be read, and no line is empty" (text: Text) {
  expect read_script(text).lines.all(line => not line.words.is_empty())
}

test "a direction that wraps stays in its line, whatever its rows begin with" {
  direction = each(
    "[Noise.\nEnter BO.]",
    "(She turns to\nBO.)",
    "[She turns to\nBO. He bows.]",
    "[She goes\n(slowly)\nout.]",
    "\n(She [goes)\nout]",
    "\n(TURNING\nAWAY)",
    "[One\n] and [two.\nExit BO.]",
  )
  expect read("ANN: Who? {direction} Speak.\nBO: Me.")
    == ["Ann|Who? {direction.trim().replace("\n", " ")} Speak.", "Bo|Me."]
}

test "a bracket's mate isn't looked for in the next speech" {
  after_name = each(": ", ". ", "\n")
  expect read("ANN{after_name}One (two.\nBO{after_name}Three) four.")
    == ["Ann|One (two.", "Bo|Three) four."]
}

test "a square bracket that begins a row runs to its mate, even past a name" {
  expect read("ANN: Go.\n[Dark.\nTIME: night.]") == ["Ann|Go.", "-|[Dark. TIME: night.]"]
}

test "a gap begins a speech even under a title that looks like a name" {
  expect read("HAMLET\nBARNARDO  Who's there?\nMRS.  ALVING\tI am.")
    == ["Barnardo|Who's there?", "Mrs. Alving|I am."]
}

test "a gap begins a speech only after a name in capitals" {
  row = each("BO Who's there?", "Bo  Who's there?", "I  am here", "HELP!  Come", "MR.  Brown is in")
  expect read("ANN: One\n{row}") == ["Ann|One {row.replace("  ", " ")}"]
}

test "a name may have two spaces in it, in a text that has no speeches after gaps" {
  expect read("SCENE  A garden\nSIR  TOBY{each(": ", ". ", "\n")}Peace")
    == ["-|SCENE A garden", "Sir Toby|Peace"]
}

table Role | typed: Str      | name: Str {
  ann      | "ANN"           | "Ann"
  toby     | "SIR TOBY"      | "Sir Toby"
  alving   | "MRS. ALVING"   | "Mrs. Alving"
  elise    | "ÉLISE (aside)" | "Élise"
}

table Layout    | after_name: Str {
  colon         | ": "
  aligned_colon | "  :\t"
  dot           | ". "
  dot_and_gap   | ".  "
  own_row       | "\n"
  tab           | "\t"
  two_spaces    | "  "
  wide_gap      | " \u{a0}  "
}

// Most of these could be taken for a name, or for the rest of one.
table Saying         | text: Str {
  plain              | "Who's there?"
  shout              | "NO."
  one_letter         | "I. And you?"
  with_colon         | "Marcellus: stay"
  between_directions | "[Rising] Yes [She goes]"
}

test "whatever the mix of forms, each actor gets their own words and no others" (
  speeches: List<(Role, Layout, Saying)>,
) {
  rows = speeches.map(((role, layout, saying)) => "{role.typed}{layout.after_name}{saying.text}")
  expect read("BO  Stand.\n{rows.join("\n")}")
    == ["Bo|Stand."] + speeches.map(((role, _, saying)) => "{role.name}|{saying.text}")
}

// What may stand between a name and the mark that ends it.
table Insert | text: Str             | is_spoken: Bool {
  round      | "(aside)"             | false
  square     | "[RISING]"            | false
  nested     | "[she (slowly) sits]" | false
  with_dot   | "(to Dr. Rank)"       | false
  with_colon | "(to Bo: softly)"     | false
  with_gap   | "[TO  BO]"            | false
  word       | "Come"                | true
  words      | "go away"             | true
}

test "directions after a name are its manner, and any other word there stays in the script" (
  inserts: List<Insert>,
  layout: Layout,
) {
  row = "NORA (softly) {inserts.map(it => "{it.text} ").join("")}[turning]{layout.after_name}Yes"
  expect read("BO: Stand.\n{row}")
    == if inserts.any(it => it.is_spoken) {
      ["Bo|Stand. {unicode.words(row).join(" ")}"]
    } else {
      ["Bo|Stand.", "Nora|Yes"]
    }
}

table Going | text: Str {
  enter     | "Enter"
  re_enter  | "Re-enter"
  exit      | "Exit"
  exeunt    | "Exeunt"
}

table Party | text: Str {
  nobody    | ""
  stop      | "."
  named     | " MARIA"
  pair      | " Ross and Angus."
  one       | " a Messenger"
  described | " an Old Man"
  known     | " the Ghost"
  counted   | " three Witches, with a cauldron"
  uncounted | " certain Players"
}

test "an entrance or an exit is nobody's speech and nobody's name, in any layout" {
  (going, party, layout) = (each(Going.all), each(Party.all), each(Layout.all))
  if going is :enter | :re_enter and party == :stop { return }
  written = going.text + party.text
  for row in [written, unicode.upper(written)] {
    expect read("ANN{layout.after_name}Who?\n{row}\nBO{layout.after_name}Me.")
      == ["Ann|Who?", "-|{row}", "Bo|Me."]
  }
}

test "a line of verse that only begins like an entrance is spoken" {
  row = each("Enter the house, Sir Toby", "Enter a plea", "Enter.", "Act the part I gave you")
  expect read("ANN: One\n{row}") == ["Ann|One {row}"]
}

test "two characters whose names begin alike stay two" {
  after_name = each(": ", "\t", ". ", "\n")
  expect read("REV. PARRIS{after_name}Out of my sight!\nREV. HALE{after_name}Pray you, sir.")
    == ["Rev. Parris|Out of my sight!", "Rev. Hale|Pray you, sir."]
  expect read("JUROR NO. 8: Not guilty.\nJUROR NO. 3: Guilty.")
    == ["Juror No. 8|Not guilty.", "Juror No. 3|Guilty."]
}

test "among speeches that begin with a dot, capitals before a colon are spoken" {
  expect read("ANN. Ready?\nBO. OK: go.\nANN. NO. I will not.")
    == ["Ann|Ready?", "Bo|OK: go.", "Ann|NO. I will not."]
}

test "capitals before a colon are spoken only if at least half of the other speeches have a dot" {
  expect read("ANN. Ready?\nCY: Yes.\nBO. OK: go.") == ["Ann|Ready?", "Cy|Yes.", "Bo|OK: go."]
  expect read("ANN. Ready?\nCY: Yes.\nDI: No.\nBO. OK: go.")
    == ["Ann|Ready?", "Cy|Yes.", "Di|No.", "Bo. Ok|go."]
}

test "a name ends at its first dot, unless that's a title's" {
  expect read("ANN. Well?\nSEN SMITH. Order.") == ["Ann|Well?", "Sen Smith|Order."]
  expect read("ANN. Well?\nSEN. SMITH. Order.") == ["Ann|Well?", "Sen|SMITH. Order."]
  expect read("ANN. Well?\nCAPT: Order.") == ["Ann|Well?", "Capt|Order."]
  expect read("ANN. Well?\nCAPT. Order.") == ["Ann|Well? CAPT. Order."]
}

table NamePart | typed: Str | tidy: Str {
  word         | "JUROR"    | "Juror"
  shortened    | "NO."      | "No."
  rank         | "SEN."     | "Sen."
  title        | "MR."      | "Mr."
  initial      | "A."       | "A."
  number       | "8"        | "8"
}

type NameStart = List<NamePart> where it.size <= 3

test "whatever dots a name has, before a colon or a tab it's read whole" (
  speeches: List<(NameStart, Saying)>,
) {
  after_name = each(": ", ":", "  :\t", "\t", " (to Dr. Rank): ", " [RISING]\t")
  rows = speeches.map(((parts, saying)) => {
    "{parts.map(part => "{part.typed} ").join("")}HALE{after_name}{saying.text}"
  })

  expect read("BO\tStand.\n{rows.join("\n")}")
    == ["Bo|Stand."] + speeches.map(((parts, saying)) => {
      "{parts.map(part => "{part.tidy} ").join("")}Hale|{saying.text}"
    })
}

test "a title is part of its name in every form" {
  title = each(
    "Mr",
    "Mrs",
    "Ms",
    "Dr",
    "St",
    "Rev",
    "Sgt",
    "Capt",
    "Col",
    "Lt",
    "Gen",
    "Prof",
    "Mme",
    "Mlle",
  )
  (typed, layout) = (unicode.upper(title), each(Layout.all))
  expect read("{typed}. HALE{layout.after_name}Sit.\n{typed}.  PARRIS{layout.after_name}Go.")
    == ["{title}. Hale|Sit.", "{title}. Parris|Go."]
}

test "a dot just before a tab ends a name, even a title" {
  expect read("ANN.\tWell?\nPROF.\tSit down.\nJUROR NO. 8 (rising).\tWhy?")
    == ["Ann|Well?", "Prof|Sit down.", "Juror No. 8|Why?"]
}

test "in a text of NAME. speeches, no spoken word is taken into a name" (
  speeches: List<(Role, Saying)>,
) {
  rows = speeches.map(((role, saying)) => "{role.typed}. {saying.text}")
  lines = speeches.map(((role, saying)) => "{role.name}|{saying.text}")
  at = Sim.below(rows.size + 1)
  after_name = each(". ", ".  ", ".\t")
  expect read(
    (rows[..at] + ["BO{after_name}OK: go."] + rows[at..] + ["CY{after_name}Now."]).join("\n")
  ) == lines[..at] + ["Bo|OK: go."] + lines[at..] + ["Cy|Now."]
}

test "a title, a heading or a shout that ends in a dot doesn't cut off the other names" {
  jurors = "JUROR NO. 8: Well?\nJUROR NO. 3: Guilty.\nJUROR NO. 8: Why?"
  lines: List<Text> = ["Juror No. 8|Well?", "Juror No. 3|Guilty.", "Juror No. 8|Why?"]
  expect read("TWELVE ANGRY MEN.\n{jurors}") == lines
  expect read("SCENE I. A room.\nSCENE II. The same.\n{jurors}")[2..] == lines
  expect read("{jurors}\nOK. Tell me.")[..3] == lines
}

test "a name whose direction wraps still begins its speech" {
  text = each(
    "HELMER. Yes?\nNORA (looking at him\nsadly). No, never.",
    "HELMER: Yes?\nNORA (looking at him\nsadly): No, never.",
    "HELMER. Yes?\nNORA [looking\nat him\nsadly]. No, never.",
    "HELMER\nYes?\nNORA (looking at him\nsadly)\nNo, never.",
  )
  expect read(text) == ["Helmer|Yes?", "Nora|No, never."]
}

test "a name whose bracket has no mate goes to the speaker above" {
  expect read("HELMER. Yes?\nNORA (looking at him\nHELMER. Well?\nNORA. No.")
    == ["Helmer|Yes? NORA (looking at him", "Helmer|Well?", "Nora|No."]
}

// Each tilde is a place where a row could end.
table Manner | text: Str {
  round      | "(looking~at him~sadly)"
  square     | "[RISING~AND TURNING]"
  tight      | "(~aside~)"
  nested     | "[she~(very~slowly)~sits]"
  two        | "(softly,~turning) [to~the door]"
  to_a_name  | "(turning to~BO)"
  past_name  | "(turning to~BO. He nods)"
  inner_name | "[turning to~BO (who is~asleep)]"
  entrance   | "(as they~Exit~Left)"
}

// What's above the name may leave a bracket open, which the speech's own words seem to close.
table Preface | text: Str {
  nothing     | ""
  speech      | "BO: Stand.\n"
  direction   | "BO. Stand.\n[A pause]\n"
  left_open   | "BO: Stand (there.\n"
}

table Caller | typed: Str {
  plain      | "NORA"
  titled     | "REV. HALE"
  dotted     | "JUROR NO. 8"
  small      | "Nora"
}

test "wherever the directions after a name wrap, the text is read the same" (
  preface: Preface,
  caller: Caller,
  manner: Manner,
  layout: Layout,
  saying: Saying,
) {
  // Without a colon, this isn't a name however it's wrapped.
  if caller == :small and not layout.after_name.has(':') { return }
  unwrapped = manner.text.replace("~", " ")
  var wrapped = ""
  for letter in manner.text.chars {
    wrapped.push_char(if letter == '~' { sim.one_of([' ', '\n']) } else { letter })
  }

  speech = "{layout.after_name}{saying.text}\nThat's 1) all.\nCY: Go."
  expect read("{preface.text}{caller.typed} {wrapped}{speech}")
    == read("{preface.text}{caller.typed} {unwrapped}{speech}")
}

test "a silent answer doesn't take the next speech" {
  (silent, after_name) = (each("NORA (shakes her head)", "ALL (laughing)"), each(". ", "\n"))
  rows = [
    "HELMER{after_name}Are you ill?",
    "{silent}{after_name}",
    "HELMER{after_name}Then what is it?",
    "NORA{after_name}Nothing.",
  ]
  expect read(rows.join("\n"))
    == ["Helmer|Are you ill?", "Helmer|Then what is it?", "Nora|Nothing."]
}

test "a title in capitals doesn't take the first speech" {
  expect read("THE DOOR\nANN. Who is there?\nBO. Only me.\nANN. Come in.")
    == ["Ann|Who is there?", "Bo|Only me.", "Ann|Come in."]
}

test "a shout under a name is spoken, however often it comes" {
  count = each(1, 2, 3)
  expect read("ANN\nWell?{"\nBO (angrily)\nNO.\nANN\nWhy?".repeat(count)}").join(" / ")
    == "Ann|Well?{" / Bo|NO. / Ann|Why?".repeat(count)}"
}

// A turn with no saying is a silent answer.
data Turn { role: Role, layout: Layout, saying: Saying? }

test "whoever is silent, and whatever is shouted, each actor gets their own words" (
  turns: List<Turn>,
  has_title: Bool,
  layout: Layout,
) {
  // Everyone also has a speech that follows another's words.
  all_turns = turns
    + [Turn { role: :ann, layout: :tab, saying: :plain }]
    + Role.all.map(role => Turn { role, layout, saying: :plain })
  rows =
    all_turns.map(turn => "{turn.role.typed}{turn.layout.after_name}{turn.saying?.text else ""}")
  expect read("{if has_title { "THE DOOR" } else { "" }}\n{rows.join("\n")}")
    == all_turns.filter_map(turn => "{turn.role.name}|{try turn.saying?.text}")
}

test "a name's other speech counts even if it comes after a shout" {
  expect read("THE DOOR\nANN\nWell?\nBO\nNO.\nANN\nWhy?") == ["Ann|Well?", "Bo|NO.", "Ann|Why?"]
  expect read("BO\nNO.\nANN (nods)\nBO\nNO. Never.\nANN (nods)\nBO\nNO. Never.")
    == ["Bo|NO.", "Bo|NO. Never.", "Bo|NO. Never."]
}

test "a name that isn't in capitals can follow a title or a silent answer, among names with colons" {
  expect read("THE DOOR\nAnn: Who?\nBo: Me.\nANN (nods).\nBo: Well?\nAnn: Come in.")
    == ["Ann|Who?", "Bo|Me.", "Bo|Well?", "Ann|Come in."]
  expect read("ANN\nWho?\nBO\nAnn: it's me.") == ["Ann|Who?", "Bo|Ann: it's me."]
}

test "a silent answer counts as its name's other speech, but a shout that's dropped doesn't" {
  expect read("ANN. Ill?\nBO (nods).\nANN (sighs).\nBO. Yes.") == ["Ann|Ill?", "Bo|Yes."]
  expect read("ANN\nI said\nNO.\nBO\nNO.\nANN\nWhy?\nBO\nSo.")
    == ["Ann|I said", "Bo|NO.", "Ann|Why?", "Bo|So."]
}

test "a name that begins no other speech is taken for words" {
  expect read("THE DOOR\nANN. Who?\nBO. Me.") == ["The Door|ANN. Who?", "Bo|Me."]
}
