// The diagram in the letter's margin. Each fix is a track, which starts at its title and stops at
// each of its steps. Tracks that share a step are bridged there.
import ./reply { Reply }

pub type Shape = blank | origin | passing | stop | terminus

// One track's part of a row.
pub data Piece { shape: Shape, bridges_right: Bool = false }

// Each track has the color of its fix's position in the whole reply, even if only some are shown.
pub fn colors(shown: Reply, whole: Reply) -> List<Size> {
  shown.fixes.map(fix => whole.fixes.find(fix) else panic("a fix that's shown is in the whole"))
}

pub fn beside_title(reply: Reply, title: Size) -> List<Piece> {
  List.filled_by(reply.fixes.size, fix => Piece {
    shape: if fix < title { :passing } else if fix == title { :origin } else { :blank },
  })
}

fn has_steps_from(reply: Reply, fix: Size, at: Size) -> Bool {
  reply.lines[at..].any(line => line.serves.has(fix))
}

pub fn above_line(reply: Reply, at: Size) -> List<Piece> {
  List.filled_by(reply.fixes.size, fix => Piece {
    shape: if has_steps_from(reply, fix, at) { :passing } else { :blank },
  })
}

table shape_for(stops_here: Bool, goes_on: Bool) -> Shape {
  true  | true  => :stop
  true  | false => :terminus
  false | true  => :passing
  false | false => :blank
}

pub fn beside_line(reply: Reply, at: Size) -> List<Piece> {
  serves = reply.lines[at].serves
  List.filled_by(reply.fixes.size, fix => Piece {
    shape: shape_for(serves.has(fix), has_steps_from(reply, fix, at + 1)),
    bridges_right: serves.any(other => other <= fix) and serves.any(other => other > fix),
  })
}
