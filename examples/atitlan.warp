design "Lago de Atitlán"

yarn añil     { color #1f2f63  runs 13500 m/kg  cone 250 g }
yarn celeste  { color #3fa3c4  runs 13500 m/kg  cone 250 g }
yarn grana    { color #b81f45  runs 13500 m/kg  cone 250 g  have 138 g }
yarn achiote  { color #e8742a  runs 13500 m/kg  cone 100 g }
yarn pericón  { color #f0c040  runs 13500 m/kg  cone 100 g }
yarn verde    { color #1e8560  runs 13500 m/kg  cone 100 g  have 95 g }
yarn crudo    { color #f3ead6  runs 10000 m/kg  cone 250 g }

weaver Juana    { density 20 threads/cm    loom 75 cm  waste 30 cm  round 2 threads }
weaver Ixchel   { density 24 threads/cm    loom 70 cm  waste 25 cm  checkpoint 60 threads }
weaver Catarina { density 16.5 threads/cm  loom 50 cm  waste 30 cm }

piece scarf  { width 22 cm  length 170 cm  takeup 15% }
piece runner { width 36 cm  length 140 cm  takeup 18%  tolerance 0.25 cm }
piece shawl  { width 65 cm  length 200 cm  takeup 15% }

warp {
  mirror {
    // The border is the same on every piece.
    fixed {
      12 añil
      mirror { 2 crudo  4 verde  2 pericón  6 achiote } around 20 grana
    }

    // The lake gains waves, and room between them, as the piece gets wider.
    repeat 2..9 {
      10..40 añil
      mirror { 2 celeste  2 añil  2..8 celeste } around 2 crudo
    }
    10..40 añil

    // The sunrise.
    fixed { 2 crudo  4 verde  2 pericón }
    8..70 grana
    4..16 achiote
  } around fixed { 6 pericón }
}

make 6 scarf by Juana
make 2 shawl by Juana
make 3 runner by Ixchel
make 2 shawl by Ixchel
make 4 scarf by Catarina
make 3 runner by Catarina
