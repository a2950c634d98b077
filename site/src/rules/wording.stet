// Puts times and lists into words.

pub fn clock(ms: Int) -> Text { "{ms / 60_000}:{(ms / 1000 % 60).zero_pad(2)}" }

// This rounds up, so that a short wait never reads as none.
pub fn seconds(ms: Int) -> Text {
  tenths = ms.ceil_div(100)
  "{tenths / 10}.{tenths % 10} s"
}

// Names each thing once, in the order that they first come. Past `most`, the rest are counted.
pub fn list_of(names: [Text], most: Size = 8) -> Text {
  var distinct = List<Text>()
  for name in names {
    if not distinct.has(name) { distinct.push(name) }
  }

  if distinct.size > most {
    return "{distinct[..most - 1].join(", ")} and {distinct.size - most + 1} more"
  }

  last = distinct.pop() else return ""
  if distinct.is_empty() { last } else { "{distinct.join(", ")} and {last}" }
}

expect clock(65_999) == "1:05"
expect seconds(1) == "0.1 s" and seconds(2500) == "2.5 s"
expect list_of(["Bo", "Bo"]) == "Bo"
expect list_of(["Bo", "Tree", "Bo", "Ann"]) == "Bo, Tree and Ann"
expect list_of(["A", "B", "C", "D"], most: 3) == "A, B and 2 more"
