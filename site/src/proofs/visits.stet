// Lemmas about how one step changes a fix's visit.
part of visits

// A fix's own next step never takes her off its screen too soon.
pub proof fn own_step_keeps_visit(steps: [Step], done: Size) {
  require done < steps.size
  claim if held_screen(steps, done) is some(held) {
    (steps[done].screen else held) == held and steps[done].kind != :restart_later
  }

  claim if held_screen(steps, done + 1) is some(held) {
    match steps[done].leads_to else steps[done].screen {
      some(screen) => screen == held
      none => held_screen(steps, done) == held
    }
  }
}

pub proof fn same_rest_stays_loose(steps: [Step], done: Size, other: [Step], other_done: Size) {
  require done < steps.size, other_done < other.size, steps[done..] == other[other_done..]
  require not is_busy(steps, done + 1)
  claim not gets_busy(other, other_done)
}
