// What a ewe is made of, and how each thing treats sound.

// `echo` is how strongly a tissue scatters sound back. `loss` is the share of the sound that it
// takes out of the beam in each millimetre, beyond what the scanner makes up for. Fluid takes less
// than that, so what's behind it looks brighter, while bone and the rumen leave shadows. A
// pocket of gas in the gut takes it all, in even the shortest step.
pub table Tissue | label: Str             | echo: F64 | loss: F64 {
  belly_wall     | "the belly wall"       | 0.55      | 0.0
  fat            | "fat"                  | 0.22      | 0.004
  gut            | "gut"                  | 0.36      | 0.003
  gut_contents   | "a loop of gut"        | 0.17      | 0.0
  rumen          | "gas in the rumen"     | 1.5       | 0.16
  gut_gas        | "gas in the gut"       | 6.0       | 3.0
  pelvis         | "the ewe's pelvis"     | 2.0       | 0.4
  bladder        | "the bladder"          | 0.008     | -0.005
  lining         | "the wall of an organ" | 0.62      | 0.0
  womb           | "the empty womb"       | 0.2       | 0.0
  fluid          | "fluid in the womb"    | 0.012     | -0.004
  placentome     | "a placentome"         | 0.5       | 0.0
  flesh          | "flesh"                | 0.42      | 0.002
  bone           | "bone"                 | 1.9       | 0.22
  brain          | "brain"                | 0.14      | 0.0
  heart          | "heart"                | 0.05      | 0.0
  stomach        | "stomach"              | 0.03      | 0.0
}
