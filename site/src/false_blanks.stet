// Warns of words in braces that look like blanks, but won't be filled in.
pub view FalseBlanks(marks: [Text]) {
  if marks.is_empty() { return }

  <span class="false-blanks warning">
    {marks.join(" and ")}
    if marks.size == 1 {
      " isn’t a blank, so it’s sent as written."
    } else {
      " aren’t blanks, so they’re sent as written."
    }
  </span>
}
