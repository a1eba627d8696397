// Finds the fixes that an agent is looking for.
import unicode
import ./fixes { Fix }

// Every word of the search has to be in the fix's title, topic, cues or steps.
pub fn matches(fix: Fix, search: Str) -> Bool {
  steps = fix.steps.map(saved => saved.step.text).join(" ")
  haystack = unicode.lower("{fix.title} {fix.topic.label} {fix.cues.join(" ")} {steps}")
  unicode.lower(search).words().all(word => haystack.contains(word))
}

// A cue has to begin a word of the message, so "upload" is in "uploads" but "cron" isn't in
// "micron".
pub fn is_suggested(fix: Fix, message: Str) -> Bool {
  words = spaced_words(message)
  fix.cues.map(cue => spaced_words(cue)).any(cue => not cue.is_empty() and words.contains(cue))
}

const punctuation = `.,:;!?()[]/-_"'“”‘’–—…`

// The text in lower case, without its punctuation, and with a space before each word.
fn spaced_words(text: Str) -> Text {
  var plain = unicode.lower(text)
  for mark in punctuation.chars { plain = plain.replace("{mark}", " ") }
  plain.words().list().map(word => " {word}").join("")
}
