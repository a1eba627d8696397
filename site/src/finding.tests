const fix = Fix { id: "a", title: "A", cues: ["cron", "Not secure", "?"], steps: [] }

test "a cue is found whatever its case, ending or surroundings" {
  expect is_suggested(fix, "It says “NOT\nSECURE”!")
  expect is_suggested(fix, "cronjobs fail")
}

test "a cue isn't found inside a word, and one with no words is never found" {
  expect not is_suggested(fix, "A micron?")
  expect not is_suggested(fix, "")
}
