// The words around a reply's steps, and the plain text that the agent sends.
import ./reply { Reply }
import ./wording { tidy }

pub const restarts_heading = "Nearly there. I’ve saved the restarts for last:"

pub data Letter { reply: Reply, name: Text = "", note: Text = "", signature: Text = "" }

pub fn Letter.greeting(self) -> Text {
  if @name.is_blank() { "Hello," } else { "Hi {@name.trim()}," }
}

pub fn Letter.opening(self) -> Str {
  if @reply.fixes.size == 1 { return "Thanks for getting in touch. Here’s what to do:" }
  "Thanks for getting in touch. I’ve put these fixes into one list, so you can do them in one go:"
}

// Says where to find the fix at this position, as in "steps 4–6, 9".
pub fn Letter.reference_to(self, fix: Size) -> Text {
  numbers = @reply.numbers_of(fix)
  noun = if numbers.size == 1 { "step" } else { "steps" }
  "{noun} {ranges(numbers)}"
}

fn ranges(numbers: [Int]) -> Text {
  var text = ""
  for number in numbers {
    if not numbers.has(number - 1) {
      text += if text.is_empty() { "{number}" } else { ", {number}" }
    } else if not numbers.has(number + 1) {
      text += "–{number}"
    }
  }

  text
}

// The paragraphs after the steps.
pub fn Letter.ending(self) -> List<Text> {
  offer = "If anything looks different, reply with the step’s number and I’ll take it from there."
  [@note.trim(), offer, @signature.trim()].filter(text => not text.is_empty()).map(text => "{text}")
}

// It's empty if there are no steps to send.
pub fn Letter.text(self) -> Text {
  if @reply.lines.is_empty() { return "" }

  var text = "{@greeting()}\n\n{@opening()}\n\n"
  for at, fix in @reply.fixes { text += "- {tidy(fix.title)} ({@reference_to(at)})\n" }
  text += "\n"

  restarts_from = @reply.restarts_from()
  for at, line in @reply.lines {
    if restarts_from == at { text += "\n{restarts_heading}\n\n" }
    text += "{at + 1}. {line.step.text}\n"
  }

  for paragraph in @ending() { text += "\n{paragraph}\n" }
  text
}
