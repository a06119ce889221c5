// A sketch of Rajasthan. It's close enough to find one's way by, and isn't a survey of any border.
import /share/geography { Latitude, Longitude, Position }

pub data Landmark { name: Text, position: Position }

fn at(latitude: Latitude, longitude: Longitude) -> Position { Position { latitude, longitude } }

// Each district is marked at its main town. The best known are first, so that they're labeled
// first.
pub const districts: List<Landmark> = [
  Landmark { name: "Jaipur", position: at(26.91, 75.79) },
  Landmark { name: "Jodhpur", position: at(26.24, 73.02) },
  Landmark { name: "Udaipur", position: at(24.59, 73.71) },
  Landmark { name: "Bikaner", position: at(28.02, 73.31) },
  Landmark { name: "Kota", position: at(25.18, 75.83) },
  Landmark { name: "Jaisalmer", position: at(26.92, 70.91) },
  Landmark { name: "Ajmer", position: at(26.45, 74.64) },
  Landmark { name: "Nagaur", position: at(27.20, 73.73) },
  Landmark { name: "Sikar", position: at(27.61, 75.14) },
  Landmark { name: "Alwar", position: at(27.55, 76.63) },
  Landmark { name: "Balotra", position: at(25.83, 72.24) },
  Landmark { name: "Banswara", position: at(23.55, 74.44) },
  Landmark { name: "Baran", position: at(25.10, 76.51) },
  Landmark { name: "Barmer", position: at(25.75, 71.39) },
  Landmark { name: "Beawar", position: at(26.10, 74.32) },
  Landmark { name: "Bharatpur", position: at(27.22, 77.49) },
  Landmark { name: "Bhilwara", position: at(25.35, 74.63) },
  Landmark { name: "Bundi", position: at(25.44, 75.64) },
  Landmark { name: "Chittorgarh", position: at(24.88, 74.63) },
  Landmark { name: "Churu", position: at(28.30, 74.95) },
  Landmark { name: "Dausa", position: at(26.89, 76.34) },
  Landmark { name: "Deeg", position: at(27.47, 77.33) },
  Landmark { name: "Dholpur", position: at(26.70, 77.89) },
  Landmark { name: "Didwana-Kuchaman", position: at(27.40, 74.57) },
  Landmark { name: "Dungarpur", position: at(23.84, 73.71) },
  Landmark { name: "Hanumangarh", position: at(29.58, 74.33) },
  Landmark { name: "Jalore", position: at(25.35, 72.62) },
  Landmark { name: "Jhalawar", position: at(24.60, 76.16) },
  Landmark { name: "Jhunjhunu", position: at(28.13, 75.40) },
  Landmark { name: "Karauli", position: at(26.50, 77.02) },
  Landmark { name: "Khairthal-Tijara", position: at(27.80, 76.64) },
  Landmark { name: "Kotputli-Behror", position: at(27.70, 76.20) },
  Landmark { name: "Pali", position: at(25.77, 73.32) },
  Landmark { name: "Phalodi", position: at(27.13, 72.36) },
  Landmark { name: "Pratapgarh", position: at(24.03, 74.78) },
  Landmark { name: "Rajsamand", position: at(25.07, 73.88) },
  Landmark { name: "Salumbar", position: at(24.14, 74.04) },
  Landmark { name: "Sawai Madhopur", position: at(26.02, 76.35) },
  Landmark { name: "Sirohi", position: at(24.89, 72.86) },
  Landmark { name: "Sri Ganganagar", position: at(29.91, 73.88) },
  Landmark { name: "Tonk", position: at(26.17, 75.79) },
]

pub const outline: List<Position> = [
  at(30.12, 73.90), at(30.19, 73.97), at(29.97, 73.90), at(29.94, 74.52), at(29.75, 74.47),
  at(29.72, 74.60), at(29.45, 74.55), at(29.33, 74.62), at(29.40, 74.85), at(29.23, 75.08),
  at(29.25, 75.38), at(29.00, 75.51), at(28.62, 75.55), at(28.42, 75.80), at(28.16, 76.08),
  at(28.08, 75.94), at(27.86, 75.97), at(27.83, 76.20), at(28.05, 76.17), at(28.15, 76.48),
  at(27.98, 76.55), at(28.22, 76.85), at(28.14, 76.96), at(27.68, 76.90), at(27.81, 77.05),
  at(27.80, 77.28), at(27.53, 77.34), at(27.33, 77.62), at(27.19, 77.67), at(27.07, 77.51),
  at(26.93, 77.78), at(26.87, 78.02), at(26.92, 78.25), at(26.68, 78.09), at(26.55, 77.82),
  at(26.37, 77.43), at(26.23, 77.12), at(25.94, 76.79), at(25.82, 76.55), at(25.68, 76.50),
  at(25.41, 76.60), at(25.32, 76.85), at(25.32, 77.20), at(25.42, 77.35), at(25.12, 77.39),
  at(25.00, 76.86), at(24.82, 76.81), at(24.62, 77.06), at(24.54, 76.90), at(24.35, 76.83),
  at(24.14, 76.92), at(24.26, 76.68), at(24.17, 76.52), at(24.25, 76.20), at(23.93, 75.97),
  at(23.78, 75.70), at(23.93, 75.47), at(24.04, 75.52), at(24.07, 75.78), at(24.38, 75.75),
  at(24.46, 75.90), at(24.73, 75.80), at(24.73, 75.22), at(24.87, 75.41), at(25.03, 75.33),
  at(24.84, 75.02), at(24.96, 74.85), at(24.55, 74.73), at(24.45, 74.86), at(24.27, 74.76),
  at(24.23, 74.90), at(24.02, 74.98), at(23.64, 74.92), at(23.40, 74.55), at(23.21, 74.72),
  at(23.06, 74.32), at(23.18, 74.13), at(23.37, 73.97), at(23.45, 73.64), at(23.62, 73.65),
  at(23.63, 73.50), at(23.79, 73.36), at(24.04, 73.41), at(24.01, 73.24), at(24.19, 73.08),
  at(24.36, 73.21), at(24.48, 73.08), at(24.36, 72.95), at(24.37, 72.73), at(24.60, 72.25),
  at(24.70, 72.05), at(24.62, 71.85), at(24.68, 71.10), at(24.93, 70.94), at(25.15, 70.88),
  at(25.39, 70.67), at(25.70, 70.66), at(25.71, 70.28), at(25.94, 70.10), at(26.25, 70.17),
  at(26.55, 70.17), at(26.59, 69.82), at(26.76, 69.50), at(27.17, 69.58), at(27.56, 70.03),
  at(27.82, 70.14), at(28.01, 70.37), at(28.00, 70.58), at(27.75, 70.72), at(27.71, 70.87),
  at(27.84, 71.21), at(27.87, 71.66), at(27.96, 71.90), at(28.12, 71.93), at(28.39, 72.20),
  at(28.76, 72.38), at(29.03, 72.94), at(29.56, 73.28), at(29.94, 73.39),
]
