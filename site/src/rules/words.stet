// How times, sizes and lists are written on the page.

pub fn clock(minute: Int) -> Text {
  "{((minute / 60 + 12) % 24).zero_pad(2)}:{(minute % 60).zero_pad(2)}"
}

pub fn duration(minutes: Int) -> Text {
  if minutes < 60 { return "{minutes} min" }
  if minutes % 60 == 0 { return "{minutes / 60} h" }
  "{minutes / 60} h {minutes % 60} min"
}

pub fn gigabytes(amount: Int) -> Text { "{amount.with_commas()} GB" }
pub fn frames(count: Int) -> Text { count.with_noun("frame", "frames") }
pub fn machines(count: Int) -> Text { count.with_noun("machine", "machines") }

// Such as "a, b and c".
pub fn list(items: [Text]) -> Text {
  if items.size < 2 { return items.join("") }
  "{items[..items.size - 1].join(", ")} and {items[items.size - 1]}"
}

expect [clock(425), clock(720), clock(1440)] == ["19:05", "00:00", "12:00"]
expect [duration(59), duration(60), duration(135)] == ["59 min", "1 h", "2 h 15 min"]
expect [list([]), list(["a"]), list(["a", "b", "c"])] == ["", "a", "a, b and c"]
