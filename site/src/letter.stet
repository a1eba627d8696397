// The words around a reply's steps, and the plain text that the agent sends.
import ./runs { ranges }
import ./reply { Reply }
import ./wording { tidy }

part proofs/letter

pub const restarts_heading = "Nearly there. I’ve saved the restarts for last:"

const offer =
  "If anything looks different, reply with the step’s number and I’ll take it from there."

pub data Letter { reply: Reply, name: Text = "", note: Text = "", signature: Text = "" }

pub fn Letter.greeting(self) -> Text {
  claim result.bytes.first() == 'H' and not result.bytes.has('\n')

  if @name.is_blank() { "Hello," } else { "Hi {tidy(@name)}," }
}

pub fn Letter.opening(self) -> Str {
  if @reply.fixes.size == 1 { return "Thanks for getting in touch. Here’s what to do:" }
  "Thanks for getting in touch. I’ve put these fixes into one list, so you can do them in one go:"
}

// The title of the fix at this position, with its blanks filled in.
pub fn Letter.title_of(self, fix: Size) -> Text {
  require fix < @reply.fixes.size
  claim not result.bytes.has('\n')

  tidy(@reply.customer.fill_in(@reply.fixes[fix].title))
}

// Says where to find the fix at this position, as in "steps 4–6, 9".
pub fn Letter.reference_to(self, fix: Size) -> Text {
  spec named = ranges(@reply.numbers_of(fix))
  claim result == "step {named}" or result == "steps {named}"
  claim not result.bytes.has('\n')

  numbers = @reply.numbers_of(fix)
  noun = if numbers.size == 1 { "step" } else { "steps" }
  "{noun} {ranges(numbers)}"
}

// The paragraphs after the steps.
pub fn Letter.ending(self) -> List<Text> {
  claim every text in result {
    text == @note.trim() or text == offer or text == @signature.trim()
  }

  [@note.trim(), offer, @signature.trim()].filter(text => not text.is_empty()).map(text => "{text}")
}

spec fn is_numbered(row: [u8]) -> Bool { not row.is_empty() and row[0] is '0'..='9' }

spec fn is_indented(row: [u8]) -> Bool { not row.is_empty() and row[0] == ' ' }

spec fn is_in_step(row: [u8]) -> Bool { is_numbered(row) or is_indented(row) }

spec fn is_listed(row: [u8]) -> Bool { not row.is_empty() and row[0] == '-' }

// The lines of a text that a reader would take for part of a step, and for the list of fixes.
spec fn step_rows(text: [u8]) -> [[u8]] { text.parts('\n').filter(row => is_in_step(row)) }
spec fn listed_rows(text: [u8]) -> [[u8]] { text.parts('\n').filter(row => is_listed(row)) }

// It's empty if there are no steps to send.
pub fn Letter.text(self) -> Text {
  claim result.is_empty() == @reply.lines.is_empty()

  // She reads every line of every step once, in order, and each fix once. Only the agent's own note
  // or signature, below them, could look like another.
  spec ending = @ending().join("\n\n")
  spec steps = @numbered_steps().flat_map(step => step)
  claim result.is_empty() or step_rows(result) == steps.map(row => row.bytes) + step_rows(ending)
  claim result.is_empty()
    or listed_rows(result) == @contents().map(row => row.bytes) + listed_rows(ending)

  if @reply.lines.is_empty() { return "" }

  rows = @rows()
  proof reads_back(rows, ending)
  "{rows.join("\n")}\n\n{@ending().join("\n\n")}\n"
}

// The text's lines, down to the last step.
fn Letter.rows(self) -> List<Text> {
  claim not result.is_empty() and every row in result { not row.bytes.has('\n') }
  claim result.filter(row => is_in_step(row)) == @numbered_steps().flat_map(step => step)
  claim result.filter(row => is_listed(row)) == @contents()

  top: List<Text> = [@greeting(), "", @opening(), ""]
  contents = @contents()
  steps = @numbered_steps()
  restarts_from = @reply.restarts_from() else steps.size
  heading: List<Text> = if restarts_from < steps.size { ["", restarts_heading, ""] } else { [] }
  work = steps[..restarts_from].flat_map(step => step)
  restarts = steps[restarts_from..].flat_map(step => step)
  prove every row in top + heading { not row.bytes.has('\n') }

  // Without this, the proof that no row has a line break can need the prover's longer search.
  prove every step in steps {
    every row in step { not row.bytes.has('\n') }
  }

  proof sorts_rows(top, contents, work, heading, restarts)
  prove identical(steps[..restarts_from] + steps[restarts_from..], steps)
  top + contents + [""] + work + heading + restarts
}

fn Letter.contents(self) -> List<Text> {
  claim result.size == @reply.fixes.size
  claim every at, row in result { row == "- {@title_of(at)} ({@reference_to(at)})" }
  claim every row in result { is_listed(row) and not row.bytes.has('\n') }

  List.filled_by(@reply.fixes.size, at => "- {@title_of(at)} ({@reference_to(at)})")
}

fn Letter.numbered_steps(self) -> List<List<Text>> {
  claim result.size == @reply.lines.size
  claim every at, line in @reply.lines { result[at] == lay_out(at + 1, line.step.text) }

  List.filled_by(@reply.lines.size, at => lay_out(at + 1, @reply.lines[at].step.text))
}

// A step's lines, of which only the first can be taken for a numbered step.
fn lay_out(number: Size, step: Str) -> List<Text> {
  spec written = step.bytes.parts('\n')
  claim result.size == written.size and result[0].bytes == "{number}. ".bytes + written[0]
  claim every at in 1..result.size { result[at].bytes == "    ".bytes + written[at] }
  claim every at, row in result { is_numbered(row) == (at == 0) }
  claim every row in result { is_in_step(row) and not row.bytes.has('\n') }

  lines = step.split('\n').list()
  List.filled_by(lines.size, at => if at == 0 {
    "{number}. {lines[at]}"
  } else {
    "    {lines[at]}"
  })
}
