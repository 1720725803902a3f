// The patterns that the cutaway is filled with.
import ../rules/materials { Material }

// A tile has the material's color, as solid as `opacity` says, with `marks` drawn over it.
data Tile { size: Int, opacity: F64 = 1.0, pen: F64 = 1.0, marks: Text }

table tile(material: Material) -> Tile {
  :air_sealing => Tile { size: 32, opacity: 0.25, pen: 3.5, marks: "M8 0q2 4 0 8t0 8t0 8t0 8" }
  :baffles     => Tile { size: 18, pen: 2.0, marks: "M0 0l18 18" }
  :borate      => Tile { size: 14, opacity: 0.7, marks: "M3 2v4M10 9v4" }
  :membrane    => Tile { size: 40, opacity: 0.8, marks: "M6 20l12-12M10 23l6-6M0 36h40" }
  :batts       => Tile { size: 24, marks: "M0 2c14 0-6 20 12 20s-2-20 12-20" }
  :loose_fill  => Tile { size: 22, marks: "M2 8a4 4 0 0 1 7-2M12 19a4 4 0 0 1 8 0M15 5q3 0 4 3M3 17l2-2" }
  :cellulose   => Tile { size: 15, pen: 1.4, marks: "M2 3l2 1M9 2l-1 2M12 8l2 1M5 9v1M9 13l2-1M1 13h1" }
  :foam        => Tile { size: 24, marks: "M0 10q6-10 12 0q6-10 12 0M-6 22q6-10 12 0q6-10 12 0q6-10 12 0" }
  :fire_coat   => Tile { size: 8, marks: "M2 2h.5M6 6h.5" }
  :wallboard   => Tile { size: 46, marks: "M1 0v46M6 10h1M6 33h1M41 10h1M41 33h1" }
  :compound    => Tile { size: 46, marks: "M4 20q10-12 24-8M8 24q9-9 20-7M24 42q8-8 18-6" }
  :paint       => Tile { size: 46, marks: "" }
}

pub view Textures() {
  for material in Material.all {
    look = tile(material)
    <pattern
      id="texture-{material.name}"
      class="material-{material.name}"
      width={look.size}
      height={look.size}
      patternUnits="userSpaceOnUse"
    >
      <rect class="ground" width={look.size} height={look.size} opacity={look.opacity}/>
      <path class="marks" d={look.marks} stroke-width={look.pen}/>
    </pattern>
  }
  <pattern id="wet" width="26" height="30" patternUnits="userSpaceOnUse">
    <rect width="26" height="30" fill="#2f8fd6" opacity="0.18"/>
    <path d="M7 3q6 8 0 9q-6-1 0-9M20 18q6 8 0 9q-6-1 0-9" fill="#2f8fd6"/>
  </pattern>
  <pattern id="studs" width="32" height="20" patternUnits="userSpaceOnUse">
    <rect width="32" height="20" fill="#7d5f43"/>
    <path d="M0 1h32" stroke="#684d35"/>
    <rect width="7" height="20" fill="#d3ab76"/>
  </pattern>
  <pattern id="blocks" width="40" height="36" patternUnits="userSpaceOnUse">
    <rect width="40" height="36" fill="#77756f"/>
    <path d="M0 1h40M0 19h40M10 1v18M30 19v18" stroke="#605e59"/>
  </pattern>
}
