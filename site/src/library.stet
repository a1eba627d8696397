// The saved fixes, which an agent can add to and change.
import json { Json }
import ./fixes { Fix, SavedStep }
import ./links

pub type Library { pub readonly fixes: List<Fix> }
  // A ticket names its fixes by id, so no two may share one.
  // allow(slow-guard): a team writes its fixes by hand, so there are some hundreds at most.
  claim every later in 0..@fixes.size {
    every earlier in 0..later { @fixes[earlier].id != @fixes[later].id }
  }

pub Library is Json

pub fn Library.new(fixes: [Fix]) -> Library {
  var made = Library { fixes: [] }
  for fix in fixes { made.save(fix) }
  made
}

// Replaces the fix that has the same id, or else adds this one at the end.
fn Library.save(edit self, fix: Fix) {
  claim @fixes.has(fix)
  claim every other in old @fixes { other.id == fix.id or @fixes.has(other) }

  match @fixes.find_where(other => other.id == fix.id) {
    some(at) => @fixes[at] = fix
    none => @fixes.push(fix)
  }
}

fn Library.with_saved(self, incoming: [Fix]) -> Library {
  var changed = copy self
  for fix in incoming { changed.save(fix) }
  changed
}

// The loop of links that saving these would leave. Only the outcome counts, since one fix may undo
// the link that another reverses.
pub fn Library.loop_from(self, incoming: [Fix]) -> links.Loop? {
  links.find_loop(@with_saved(incoming).fixes)
}

// A save would overwrite a version of a fix that the agent hasn't been asked about.
pub data Unasked {}

// `replacing` has the versions that the agent has agreed to lose. This fails if any other would be
// lost, or with a loop of links, if the library would be left with one.
pub fn Library.save_all(edit self, incoming: [Fix], replacing: [Fix]) {
  claim if fails { identical(self, old self) } else { not links.has_loop(@fixes) }
  claim every own in old @fixes { @fixes.has(own) or replacing.has(own) }

  changed = @with_saved(incoming)
  if @fixes.any(own => not changed.fixes.has(own) and not replacing.has(own)) { fail Unasked {} }
  if links.find_loop(changed.fixes) is some(found) { fail found }
  self = changed
}

pub fn Library.delete(edit self, id: Str) {
  if @fixes.find_where(fix => fix.id == id) is some(at) { _ = @fixes.remove(at) }
}

// One of each shareable step, for a new fix to reuse. Its words are left just as they were saved.
pub fn Library.shareable_steps(self) -> List<SavedStep> {
  var found = List<SavedStep>()
  for saved in @fixes.flat_map(fix => fix.steps) {
    step = saved.step.with_plain_ending()
    if step.is_shareable and not found.any(other => other.step == step) {
      found.push(SavedStep { ..saved, step })
    }
  }

  found
}
