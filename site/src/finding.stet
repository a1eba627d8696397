// Finds the fixes that an agent is looking for.
import unicode
import ./fixes { Fix }

// Every word of the search has to be in the fix's title, topic, cues or steps.
pub fn matches(fix: Fix, search: Str) -> Bool {
  steps = fix.steps.map(saved => saved.step.text).join(" ")
  haystack = unicode.lower("{fix.title} {fix.topic.label} {fix.cues.join(" ")} {steps}")
  unicode.words(unicode.lower(search)).all(word => haystack.contains(word))
}

// A cue has to begin a word of the message, so "upload" is in "uploads" but "cron" isn't in
// "micron".
pub fn suggestions(fixes: [Fix], message: Str) -> List<Fix> {
  words = spaced_words(message)
  fixes.filter(
    fix => fix.cues
      .map(cue => spaced_words(cue))
      .any(cue => not cue.is_empty() and words.contains(cue))
  )
}

const punctuation = `.,:;!?()[]/-_"'“”‘’–—…`

// The text in lower case, without its common punctuation, and with a space before each word. Any
// other mark is a word of its own, so "*slow*" has the cue "slow", and "cron" hasn't the cue "c#".
fn spaced_words(text: Str) -> Text {
  var plain = ""
  for c in unicode.lower(text).chars {
    if not unicode.is_punctuation_or_symbol(c) {
      plain.push_char(c)
    } else {
      plain.add(if punctuation.contains("{c}") { " " } else { " {c} " })
    }
  }

  unicode.words(plain).map(word => " {word}").join("")
}
