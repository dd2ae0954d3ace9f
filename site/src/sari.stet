// Draws a sari laid flat, with its body on the left and its end panel on the right.
import ../../share/catalog { Motif }
import ../../share/colors { Colors }

// `percent_woven` leaves the rest as bare warp. Weaving begins at the end panel.
pub view Sari(colors: Colors, motifs: List<Motif>, percent_woven: Int = 100) {
  <svg
    class="sari"
    viewBox="0 0 600 240"
    role="img"
    aria-label="{colors.body.label} sari with {colors.accent.label.lower_ascii()} accents"
  >
    <Cloth colors={colors} motifs={motifs}/>
    if percent_woven < 100 {
      <svg class="unwoven" width="{580 * (100 - percent_woven) / 100}" height="240">
        <rect width="580" height="240"/>
        <path d={warp} stroke={colors.body.hex}/>
      </svg>
    }
  </svg>
}

// A close view of the part of a sari that has this motif.
pub view Swatch(motif: Motif, colors: Colors = Colors {}) {
  live corner = match motif.section {
    :body => "70 70"
    :border => "30 0"
    :end_panel => "455 70"
    :finishing => "500 70"
  }

  <svg class="swatch" viewBox="{@corner} 100 100" aria-hidden="true">
    <Cloth colors={colors} motifs={[motif]}/>
  </svg>
}

view Cloth(colors: Colors, motifs: List<Motif>) {
  <rect width="430" height="240" fill={colors.body.hex}/>
  <rect x="430" width="150" height="240" fill={colors.accent.hex}/>

  // Going by Motif.all keeps the layers in order, whichever feature was chosen first.
  for motif in Motif.all if motifs.has(motif) {
    <g data-motif={motif.name}><Layer motif={motif} colors={colors}/></g>
  }
  <path
    class="zari-thread"
    d="M0 3H580M0 30H580M0 210H580M0 237H580M430 30V210M435 30V210M574 30V210"
  />
  <path class="weave" d={warp}/>
}

view Layer(motif: Motif, colors: Colors) {
  match motif {
    :buttas => <path class="zari" d={buttas}/>
    :checks => <path class="zari-thread faint" d={checks}/>
    :stripes => <path class="zari-thread faint" d={stripes}/>
    :contrast_border => <path fill={colors.accent.hex} d="M0 0h430v30H0zM0 210h430v30H0z"/>
    :temple_border => <path class="spires" fill={colors.accent.hex} d={spires}/>
    :zari_border => <path class="zari" d={diamond_bands}/>
    :brocade_panel => <path class="zari-thread" d={lattice}/>
    :paisley_panel => <path class="paisley" fill={colors.body.hex} d={paisleys}/>
    :tassels => <path class="tassels" fill={colors.accent.hex} d={tassels}/>
    :undrawn => {}
  }
}

// Repeats a shape, which is given in relative moves, from `start` across and down.
fn tiled(shape: Str, start: (Int, Int), step: (Int, Int), count: (Int, Int)) -> Text {
  var path = ""
  for row in 0..count.1 {
    for column in 0..count.0 {
      path.add("M{start.0 + column * step.0} {start.1 + row * step.1}{shape}")
    }
  }

  path
}

const bud = "q6 7 0 12q-6-5 0-12m0 13q6 0 7-6q-6 1-7 6q-6 0-7-6q6 1 7 6"

const mango = "c-6 9 16 12 16 30a17 17 0 0 1-34 0c0-13 8-26 18-30z"
  + "m-1 21c5 3 8 6 8 10a8 8 0 0 1-16 0c0-4 3-8 8-10z"

const warp = tiled("h580", (0, 2), (0, 4), (1, 60))
const stripes = tiled("h430m0 3h-430", (0, 40), (0, 12), (1, 14))
const checks = tiled("h430", (0, 50), (0, 20), (1, 8)) + tiled("v180", (10, 30), (20, 0), (21, 1))
const buttas = tiled(bud, (40, 53), (60, 60), (7, 3)) + tiled(bud, (70, 83), (60, 60), (6, 2))
const paisleys = tiled(mango, (506, 39), (0, 57), (1, 3))
const tassels = tiled("h5l13-5v10l-13-5", (580, 10), (0, 20), (1, 12))

const spires = tiled("l10 20l11-20z", (0, 30), (21, 0), (20, 1))
  + tiled("l10-20l11 20z", (0, 210), (21, 0), (20, 1))

const diamond_bands = tiled("l9-9l9 9l-9 9zm5 0l4 4l4-4l-4-4z", (1, 16), (20, 208), (29, 2))

const lattice = tiled("l9-9l9 9l-9 9zm7 0l2-2l2 2l-2 2z", (442, 39), (18, 18), (7, 10))
