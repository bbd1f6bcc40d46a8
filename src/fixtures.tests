// The bones and scenes that several files of tests use, as the lines that set them up.

// ## A plain femur and its neighbors

pub const map_femur = "BONE femur 100 300 0,0 1000,0 1000,200 0,200"

// It's in the femur's trench, and together they weigh 401 kg.
pub const map_rib = "BONE rib 150 200 100,350 900,350 900,390 100,390"

// The femur's trench misses it, but cuts it once the rib has been pulled in.
pub const map_tooth_past_rib = "BONE tooth 150 170 500,550 540,550 520,580"

// ## The femur of README.md

pub const femur_and_rib = [
  "BONE femur 100 300 0,0 250,60 1350,60 1600,0 1600,280 1350,220 250,220 0,280",
  "BONE rib 150 190 100,380 350,450 600,400 610,440 350,500 90,420",
]

// The femur pulls in the rib, and together they weigh 654 kg.
pub const femur_jacket = femur_and_rib[..] + ["OPEN j1", "ADD j1 femur"]

// ## A long femur that's broken in half

pub const map_long_femur = "BONE femur 100 300 0,0 1600,0 1600,200 0,200"
pub const broken_femur = [map_long_femur, "BREAK femur 800,0 800,200"]

// It's too near the break for a block that holds it to be split off there.
pub const map_tooth_by_break = "BONE tooth 150 170 830,300 870,300 870,330 830,330"

// One piece leaves the ground in `j1`, and `j2` is opened for the next.
pub fn lift_first(id: Str) -> List<Text> {
  ["OPEN j1", "ADD j1 {id}", "CLOSE j1", "LIFT j1", "OPEN j2"]
}

// The western half has left in `j1`. The tooth keeps `j2` from ending at the break.
pub const bare_femur =
  broken_femur[..] + [map_tooth_by_break] + lift_first("femur/1") + ["ADD j2 femur/2"]

// ## Two neighbors

// Each is a millimeter clear of the other's trench, which runs 49 mm into its block.
pub const map_a = "BONE a 100 200 0,0 600,0 600,100 0,100"
pub const map_b = "BONE b 100 200 0,301 600,301 600,401 0,401"

pub const jacket_a_and_b = ["OPEN ja", "ADD ja a", "OPEN jb", "ADD jb b"]
pub const two_open_jackets = [map_a, map_b][..] + jacket_a_and_b

pub const close_ja = [map_a, "OPEN ja", "ADD ja a", "CLOSE ja"]
pub const lift_ja = close_ja[..] + ["LIFT ja"]

// The reply to an UNLIFT of `ja`.
pub const ja_closed = "OK ja closed, 1 piece, 80 kg, within the 400 kg limit"

// ## A jacket that a redraw would change

// It holds `a`, `b` and `rib/1`. Drawn afresh, it would pull in `c` and `rib/2` as well.
pub const rib_jacket = [
  "BONE a 0 100 -400,0 -60,0 -60,100 -400,100",
  "BONE b 0 100 -400,200 -60,200 -60,300 -400,300",
  "BONE rib 0 100 -400,400 400,400 400,450 -400,450",
  "BREAK rib 0,0 0,9",
  "OPEN j1",
  "ADD j1 a",
  "BONE c 0 100 60,0 400,0 400,100 60,100",
]
