// Finds the fixes that an agent is looking for.
import unicode
import ./fixes { Fix }

// Every word of the search has to be in the fix's title, its topic or one of its steps.
pub fn matches(fix: Fix, search: Str) -> Bool {
  steps = fix.steps.map(saved => saved.step.text).join(" ")
  haystack = unicode.lower("{fix.title} {fix.topic.label} {steps}")
  unicode.lower(search).words().all(word => haystack.contains(word))
}
