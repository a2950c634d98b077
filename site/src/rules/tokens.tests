import ./reading { read_script }

// Each token's key and the initial of its role, with a slash before each line.
fn listed(source: Str, as_read: Str) -> Text? {
  found = try tokens_of(source, read_script(as_read))
  found
    .map(token => "{if token.starts_line { "/" } else { "" }}{token.key}:{token.role.name[..1]}")
    .join(" ")
}

test "a name counts as text just where it's written" {
  source = "ANN (low):Go (now)\n\n[She sits.]\nÉh — go.\nOLD MAN\nN\nBO:"
  expect listed(source, source)
    == "/ann:n low:n go:s now:d /she:d sits:d /éh:s —:s go:s /old:n man:n n:s bo:n"
}

test "a word comes apart at its punctuation, but not at an apostrophe" {
  expect parts_of("“’Tis—supp'd;--to-day!”").map(part => (part.text, part.starts_word))
    == [("“’Tis—", true), ("supp'd;--", false), ("to-", false), ("day!”", false)]
}

test "a script that was read in another way has tokens, but one from another text has none" {
  expect listed("ANN\nNay.\nBO  Me.", "ANN: Nay. BO Me.") == "/ann:n nay:s bo:s me:s"
  expect listed("ANN: Nay.", "ANN: Yea.") is none
}
