import ./tracks { Piece }

const color_count = 8

// `colors` has a number for each piece, as `tracks.colors` gives them.
pub view Tracks(pieces: [Piece], colors: [Size]) {
  <span class="tracks" aria-hidden="true">
    for fix, piece in pieces key fix {
      <span class="track color-{colors[fix] % color_count} shape-{piece.shape.name}">
        if piece.bridges_right { <span class="bridge"></span> }
      </span>
    }
  </span>
}

// Shows which track belongs to the fix at this position in the reply.
pub view Swatch(fix: Size) {
  <span class="swatch color-{fix % color_count}"></span>
}
