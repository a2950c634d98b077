// The parts that drawn additions and drawn deletions both make their texts from.

// What stands round a word.
pub table Setting | before: Str      | after: Str {
  plain           | " "              | ""
  wrapped         | "\n"             | ""
  colon           | "\nANN: "        | ""
  close_up        | "\nANN:"         | ""
  manner          | "\nBO (aside): " | ""
  dot             | "\nOLD MAN. "    | ""
  gap             | "\nBO\t"         | ""
  aside           | " ("             | ")"
  direction       | "\n["            | "]\n"
}

// With so few words, a text often leaves it open which ones came or went. `word` and `stop` are as
// the longer text has them, and the others are what the shorter may have beside a missing passage.
pub table Term | word: Str | mended_word: Str | stop: Str | mended_stop: Str | is_name: Bool {
  no           | " no"     | " No"            | ","       | "."              | false
  no_more      | " No"     | " no"            | "."       | ","              | false
  or_no        | " no"     | " No"            | "."       | ","              | false
  yes          | " yes"    | " Yes"           | ","       | "."              | false
  ann          | "\nANN"   | "\nANN"          | ":"       | ":"              | true
  bo           | "\nBO"    | "\nBO"           | ":"       | ":"              | true
}
