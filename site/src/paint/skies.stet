// The colors of each time of day.
import ../rules/card { Sky }

// `gradient` runs from the top of the sky to the horizon, and `crowd` from the back row forward.
pub data Colors {
  label: Text,
  gradient: [Text; 4],
  glow: Text,
  cloud: Text,
  campus: Text,
  windows: Text,
  lettering: Text,
  crowd: [Text; 4],
  has_stars: Bool = false,
}

pub fn colors_of(sky: Sky) -> Colors {
  match sky {
    :noon => Colors {
      label: "Noon",
      gradient: ["#2a78d6", "#4f9fe8", "#9bd0f4", "#e6f5fb"],
      glow: "#ffffff",
      cloud: "#ffffff55",
      campus: "#86b2d6",
      windows: "#e6f5fb",
      lettering: "#ffffff",
      crowd: ["#2c4f86", "#213d6c", "#172c51", "#0e1b35"],
    }
    :sunset => Colors {
      label: "Sunset",
      gradient: ["#46479e", "#a85fa6", "#f68b78", "#ffd98f"],
      glow: "#fff1c2",
      cloud: "#ffd9c433",
      campus: "#c46f7e",
      windows: "#ffe3a1",
      lettering: "#fff8ea",
      crowd: ["#57306a", "#422457", "#2e1942", "#1c0f2c"],
    }
    :blossom => Colors {
      label: "Blossom",
      gradient: ["#9fd8d4", "#d3e6dc", "#fadfd6", "#fdc9c4"],
      glow: "#fffdf0",
      cloud: "#ffffff66",
      campus: "#dba4ae",
      windows: "#fff1e2",
      lettering: "#6b2444",
      crowd: ["#9a3f5f", "#7e304f", "#61233d", "#43172b"],
    }
    :night => Colors {
      label: "Night",
      gradient: ["#232c6b", "#35428f", "#5560ad", "#9a84c2"],
      glow: "#d9c4f0",
      cloud: "#c9d2ff1a",
      campus: "#41448c",
      windows: "#ffd977",
      lettering: "#ffe6a3",
      crowd: ["#222459", "#1a1b47", "#121334", "#090a20"],
      has_stars: true,
    }
  }
}
