// Puts each mention's number in square brackets.
fn marked(text: Str) -> Text {
  pieces(text).map(it => if it.number is some(number) { "[{number}]" } else { it.text }).join("")
}

test marked {
  ""                          => ""
  "#"                         => "#"
  "#7"                        => "[7]"
  "Waiting on #10 and #2."    => "Waiting on [10] and [2]."
  "PO#1 #1a #01 # 1 #0 (#1)"  => "PO#1 #1a #01 # 1 #0 ([1])"
  "#12a #12Z z#1 9#1 #-1 #+1" => "#12a #12Z z#1 9#1 #-1 #+1"
  "#1#2 ##3 #4.5 _#6_"        => "[1]#2 #[3] [4].5 _[6]_"
  "é#1é 売#2📈 #٣ #4٣ ＃5"    => "é[1]é 売[2]📈 #٣ [4]٣ ＃5"
  "  #1\n\n#2\t"              => "  [1]\n\n[2]\t"
}

test "a long number is never taken for a shorter one" {
  expect marked("#4294967297 #9007199254740993") == "[4294967297] [9007199254740993]"
  expect marked("#18446744073709551617") == "#18446744073709551617"
  expect marked("#{"1".repeat(4_999)}") == "#{"1".repeat(4_999)}"
}

// The rule in NOTES.md, tried on every stretch of the text. It shares nothing with `pieces`.
fn slowly_marked(text: [Char]) -> Text {
  for from in 0..text.size {
    for to in from + 2..=text.size {
      run = text[from + 1..to]
      neighbors = text[max(0, from - 1)..from].list() + text[to..min(text.size, to + 1)].list()
      if text[from] == '#'
          and run[0] != '0'
          and run.all(it => it is '0'..='9')
          and not neighbors.any(it => it is '0'..='9' | 'A'..='Z' | 'a'..='z') {
        // What comes straight after a mention's last digit can't begin another.
        next = min(text.size, to + 1)
        return "{joined(text[..from])}[{joined(run)}]{joined(text[to..next])}"
          + slowly_marked(text[next..])
      }
    }
  }

  joined(text)
}

fn joined(text: [Char]) -> Text { text.map(it => "{it}").join("") }

test "every short text is marked as the slow rule marks it, and loses nothing" {
  alphabet: [Char] = ['#', '0', '9', 'Z', ' ', 'é']
  for size in 0..=6 {
    for choice in 0..alphabet.size.pow(size) {
      chars = List.filled_by(size, i => alphabet[choice / alphabet.size.pow(i) % alphabet.size])
      text = joined(chars)
      expect marked(text) == slowly_marked(chars)
      expect pieces(text).map(it => it.text).join("") == text
    }
  }
}
