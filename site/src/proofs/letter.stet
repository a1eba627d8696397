// Lemmas about reading a letter's text back, line by line.
part of letter

spec fn is_prose(rows: [Text]) -> Bool {
  every row in rows { not is_in_step(row) and not is_listed(row) }
}

proof fn sorts_rows(
  top: [Text],
  contents: [Text],
  work: [Text],
  heading: [Text],
  restarts: [Text],
) {
  require is_prose(top), is_prose(heading)
  require every row in contents { is_listed(row) }
  require every row in work { is_in_step(row) }
  require every row in restarts { is_in_step(row) }

  spec rows = top + contents + [""] + work + heading + restarts
  claim rows.filter(row => is_in_step(row)) == work + restarts
  claim rows.filter(row => is_listed(row)) == contents

  filter_none(top, row => is_listed(row))
  filter_all(contents, row => is_listed(row))
  filter_none(work, row => is_listed(row))
  filter_none(heading, row => is_listed(row))
  filter_none(restarts, row => is_listed(row))
}

proof fn filters_back(rows: [Text], keep: fn([u8]) -> Bool) {
  claim rows.map(row => row.bytes).filter(keep)
    == rows.filter(row => keep(row)).map(row => row.bytes)

  if not rows.is_empty() { filters_back(rows[..rows.size - 1], keep) }
}

proof fn filters_around_gap(body: [u8], ending: [u8], keep: fn([u8]) -> Bool) {
  require not keep("")
  claim (body + "\n\n" + ending + "\n").parts('\n').filter(keep)
    == body.parts('\n').filter(keep) + ending.parts('\n').filter(keep)

  parts_join(ending, '\n', "")
  parts_join("", '\n', ending + "\n")
  parts_join(body, '\n', "\n" + ending + "\n")
}

proof fn reads_back(rows: [Text], ending: [u8]) {
  require not rows.is_empty(), every row in rows { not row.bytes.has('\n') }

  spec text = rows.join("\n") + "\n\n" + ending + "\n"
  claim step_rows(text)
    == rows.filter(row => is_in_step(row)).map(row => row.bytes) + step_rows(ending)
  claim listed_rows(text)
    == rows.filter(row => is_listed(row)).map(row => row.bytes) + listed_rows(ending)

  filters_back(rows, row => is_in_step(row))
  filters_back(rows, row => is_listed(row))
  filters_around_gap(rows.join("\n"), ending, row => is_in_step(row))
  filters_around_gap(rows.join("\n"), ending, row => is_listed(row))
}
