// Towers that the tests use.

// Its two tanks feed a ring, which has a dead end.
//
//     west -w- a -ab- b -bc- c -e- east
//              |             |
//              ad---- d ----cd
//                     |
//                     ds- spur
pub const ring: List<Text> = [
  "TANK west", "TANK east", "PIPE a", "PIPE b", "PIPE c", "PIPE d", "PIPE spur",
  "VALVE w west a", "VALVE e east c",
  "VALVE ab a b", "VALVE bc b c", "VALVE cd c d", "VALVE ad a d", "VALVE ds d spur",
  "APARTMENT 1A a", "APARTMENT 1B b", "APARTMENT 1C c", "APARTMENT 1D d", "APARTMENT 1S spur",
]

// The tower in README.md.
pub const tower_a: List<Text> = [
  "TANK roof",
  "PIPE riser",
  "PIPE branch",
  "VALVE main roof riser",
  "VALVE floor3 riser branch",
  "APARTMENT 4A riser",
  "APARTMENT 3A branch",
]

pub const tower_b: List<Text> = tower_a + ["VALVE bypass riser branch"]

//     east -ea- a -ab- b -bc- c -cw- west
pub const tower_c: List<Text> = [
  "TANK east", "TANK west", "PIPE a", "PIPE b", "PIPE c",
  "VALVE ea east a", "VALVE ab a b", "VALVE bc b c", "VALVE cw c west",
  "APARTMENT 1A a", "APARTMENT 1B b", "APARTMENT 1C c",
]

// Tower A, with one more pipe above the riser.
//
//     roof -main- top -zone- riser -floor3- branch
pub const tower_d: List<Text> = [
  "TANK roof",
  "PIPE top",
  "PIPE riser",
  "PIPE branch",
  "VALVE main roof top",
  "VALVE zone top riser",
  "VALVE floor3 riser branch",
  "APARTMENT 5A top",
  "APARTMENT 4A riser",
  "APARTMENT 3A branch",
]
