// Searching the library, and suggesting fixes from her message.
import test_tabs { css, open_tab }

const fix = Fix { id: "a", title: "A", cues: ["cron", "Not secure", "?"], steps: [] }

fn is_suggested(candidate: Fix, message: Str) -> Bool {
  suggestions([candidate], message) == [candidate]
}

test "a cue is found whatever its case, ending or surroundings" {
  expect is_suggested(fix, "It says “NOT\nSECURE”!")
  expect is_suggested(fix, "cronjobs fail")
}

test "a cue isn't found inside a word, and one with no words is never found" {
  expect not is_suggested(fix, "A micron?")
  expect not is_suggested(fix, "")
}

test "a cue is found in a message that was pasted from an email" {
  expect is_suggested(fix, "It says Not\u{a0}secure")
  expect is_suggested(fix, "The *cron* job")
  expect is_suggested(fix, ">cron fails")
  expect is_suggested(fix, "It says «Not secure»")
}

test "a search's words may be parted by a no-break space" {
  expect matches(fix, "secure\u{a0}cron")
}

test "any space, mark of punctuation or symbol can come before a cue, and no letter can" (c: Char) {
  if c.is_space() or unicode.is_punctuation_or_symbol(c) {
    expect is_suggested(fix, "a{c}cron")
  } else if unicode.is_letter(c) {
    expect not is_suggested(fix, "a{c}cron")
  }

  if c.is_space() {
    expect is_suggested(fix, "not{c}secure") and matches(fix, "secure{c}cron")
  }
}

test "a symbol in a cue has to be in the message too" {
  sharp = Fix { ..fix, cues: ["c#"] }
  expect is_suggested(sharp, "My C# app") and not is_suggested(sharp, "My cron job")
}

test "the library is searched by title, topic and steps" with test_tabs {
  tab = open_tab("/")
  tab.type("Search fixes", "EMAIL spf")
  expect tab.texts(css(".offered b")) == ["Keep your email out of spam"]
  expect tab.texts(css(".offered small")) == ["Email · 4 steps"]
  tab.type("Search fixes", "workers")
  expect tab.texts(css(".offered small")) == ["Website · Not on Business"]
  tab.type("Search fixes", "teapot")
  expect tab.is_visible("No other fix matches that.")
}

test "her message suggests the fixes that aren't chosen yet" with test_tabs {
  tab = open_tab("/")
  expect tab.texts(css(".suggestions button")) == ["Keep your email out of spam"]
  tab.type("Message", "Out of memory, a 404 on each post, and my inbox is full.")
  expect tab.texts(css(".suggestions button"))
    == ["Bring back missing pages", "Make room in a full mailbox"]
  tab.click("Add suggested fix: Bring back missing pages")
  expect tab.texts(css(".suggestions button")) == ["Make room in a full mailbox"]
  expect tab.texts(css(".contents b")).last() == "Bring back missing pages"
}
