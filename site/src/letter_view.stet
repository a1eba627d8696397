// The letter as the agent sees it, with notes in its margins that aren't sent.
import ./letter { Letter, restarts_heading }
import ./procedure { Line }

pub view LetterView(draft: Letter) {
  live restarts_from = draft.reply.restarts_from()

  <article>
    <p>{draft.greeting()}</p>
    <p>{draft.opening()}</p>
    <ul class="contents">
      for at, fix in draft.reply.fixes {
        <li class="line">
          <span class="words"><b>{fix.title}</b>" ({draft.reference_to(at)})"</span>
        </li>
      }
    </ul>
    <ol>
      for at, line in draft.reply.lines key at {
        <li>
          if @restarts_from == at {
            <div class="line"><h3>{restarts_heading}</h3></div>
          }
          <div class="line step" class.navigation={line.is_navigation()}>
            <span class="count">"{at + 1}."</span>
            <StepWords line={line}/>
          </div>
        </li>
      }
    </ol>
    for at, paragraph in draft.ending() key at { <p>{paragraph}</p> }
  </article>
}

view StepWords(line: Line) {
  <span class="words">
    <span class="instruction">{line.step.text}</span>
    if line.is_merged() {
      <span class="badge primary">"{line.serves.size} merged"</span>
    }
    if line.step.kind == :restart_now { <span class="badge warning">"Can’t wait"</span> }
  </span>
  if line.ends_on() == line.begins_on {
    <span class="screen">{line.begins_on.label}</span>
  } else {
    <span class="screen arrival">"→ {line.ends_on().label}"</span>
  }
}
