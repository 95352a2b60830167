// Draws the print that some plates make together.
import ../../share/plates { Layer, color_at, grid_side, square_count }

pub view Print(layers: List<Layer>, label: Str) {
  <svg class="print" viewBox="0 0 {grid_side} {grid_side}" role="img" aria-label={label}>
    for square in 0..square_count {
      color = color_at(layers, square)
      <rect x={square % grid_side} y={square / grid_side} width="1" height="1" fill={color.hex}/>
    }
  </svg>
}

// A sheet of paper, with a printer's crop marks around what's on it.
pub view Sheet(children: view()) {
  <div class="paper"><div class="crop-marks">children()</div></div>
}
