// The colors of the sample recipes. A marbler throws the vein's ink first, and the later ones
// squeeze it into lines. Then come the three main inks, and last a sprinkle of the highlight.

pub table Palette | paper: Str | vein: Str | first: Str | second: Str | third: Str
    | highlight: Str {
  antique | "#efe3c6" | "#231f26" | "#9c2b24" | "#2b4a6b" | "#d9a441" | "#f4ead2"
  indigo  | "#f1ede2" | "#111c33" | "#24467a" | "#6f9bc1" | "#c4d7e0" | "#d8a94e"
  forest  | "#eee6cd" | "#1a261e" | "#2f5d43" | "#8fa05a" | "#b5652e" | "#f0e2b6"
  claret  | "#f3e7d7" | "#2c1420" | "#7a1f38" | "#c9776d" | "#4f5d66" | "#f1dcb8"
  peacock | "#f0e9d6" | "#15202e" | "#0f6670" | "#d3a13b" | "#553a72" | "#d5e8dc"
  ember   | "#f2e6cf" | "#26190f" | "#b5441f" | "#e0a03c" | "#5d4632" | "#f6e9c9"
}
