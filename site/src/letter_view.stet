// The letter as the agent sees it, with notes in its margins that aren't sent.
import ./letter { Letter, restarts_heading }
import ./procedure { Line }
import ./tracks
import ./tracks_view { Tracks }

// If `traced` is a fix's position, the steps that don't serve it are dimmed.
pub view LetterView(letter: Letter, colors: [Size], traced: Size?) {
  live restarts_from = letter.reply.restarts_from()

  <article>
    <p>{letter.greeting()}</p>
    <p>{letter.opening()}</p>
    <ul class="contents">
      for at, fix in letter.reply.fixes {
        <li class="line">
          <Tracks pieces={tracks.beside_title(letter.reply, at)} colors={colors}/>
          <span class="words"><b>{letter.title_of(at)}</b>" ({letter.reference_to(at)})"</span>
        </li>
      }
    </ul>
    <div class="line">
      <Tracks pieces={tracks.above_line(letter.reply, 0)} colors={colors}/>
      <span class="screens-title">"Customer’s screen"</span>
    </div>
    <ol>
      for at, line in letter.reply.lines key at {
        <li>
          if @restarts_from == at {
            <div class="line">
              <Tracks pieces={tracks.above_line(letter.reply, at)} colors={colors}/>
              <h3>{restarts_heading}</h3>
            </div>
          }
          <div
            class="line step"
            class.navigation={line.is_navigation()}
            class.dimmed={traced is some(fix) and not line.serves.has(fix)}
          >
            <Tracks pieces={tracks.beside_line(letter.reply, at)} colors={colors}/>
            <span class="count">"{at + 1}."</span>
            <StepWords line={line}/>
          </div>
        </li>
      }
    </ol>
    for at, paragraph in letter.ending() key at { <p>{paragraph}</p> }
  </article>
}

view StepWords(line: Line) {
  <span class="words">
    <span class="instruction">{line.step.text}</span>
    if line.is_merged() {
      <span class="badge primary">"{line.serves.size} merged"</span>
    }
    if line.step.kind == :restart_now { <span class="badge warning">"Can’t wait"</span> }
  </span>
  if line.ends_on() == line.begins_on {
    <span class="screen">{line.begins_on.label}</span>
  } else {
    <span class="screen arrival">"→ {line.ends_on().label}"</span>
  }
}
