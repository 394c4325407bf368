test meaning {
  :team, "Hockey", false => :group("Hockey")
  :team, "Yes", false    => :yes
  :team, "", true        => :yes
  :team, "", false       => :no
  :team, "--", false     => :no
  :team, "1-3", false    => :years_alone([1, 2, 3])
  :team, "1-3", true     => :group("1-3")
  :team, "1", false      => :years_alone([1])
  :team, "03", false     => :group("03")
  :house, "n", false     => :group("n")
  :house, "0", false     => :group("0")
  :boat, "n", false      => :no
  :boat, "0", false      => :no
  :boat, "1", false      => :yes
  :boat, "2", false      => :group("2")
}

test "a placeholder is “no” under a heading for ties, but doesn't answer Silent or Letters" {
  written = each("ditto", "TBC", "#N/A", "--", "…")
  expect meaning(:choir, written, had_brackets: false) == :no and read_yes_or_no(written) is none
}

expect read_yes_or_no(each("", "No", "N/A", "-", "–", "—", "?")) == false
