design "First belt"

yarn añil  { color #1f2f63  runs 5000 m/kg  cone 100 g }
yarn grana { color #b81f45  runs 5000 m/kg  cone 100 g  have 150 g }

weaver Juana { density 12 threads/cm  loom 50 cm  waste 30 cm }

piece belt { width 6 cm   length 200 cm  takeup 10% }
piece sash { width 10 cm  length 200 cm  takeup 10% }

warp {
  mirror {
    fixed { 6 añil }
    10..50 grana
  } around 4..20 añil
}

make 4 belt by Juana
make 2 sash by Juana
