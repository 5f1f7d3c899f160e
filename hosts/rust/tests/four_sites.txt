Step  Saves  In all  Job
   1   2.00    2.00  bike from Universidad to Barrio Alto
   2   1.99    3.99  bike from Universidad to Barrio Alto
   3   1.99    5.98  bike from Universidad to Barrio Alto
   4   1.98    7.96  bike from Universidad to Barrio Alto
   5   1.97    9.94  bike from Playa to Barrio Alto
   6   1.95   11.89  bike from Universidad to Barrio Alto
   7   1.89   13.78  bike from Playa to Barrio Alto
   8   1.59   15.38  bike from Universidad to Barrio Alto
   9   0.97   16.34  bike from Playa to Polígono
  10   0.93   17.27  bike from Playa to Polígono
  11   0.91   18.18  bike from Universidad to Polígono
  12   0.82   18.99  bike from Playa to Polígono
  13   0.62   19.61  bike from Universidad to Estadio
  14   0.43   20.04  bike from Playa to Polígono
  15   0.36   20.40  bike from Plaza Mayor to Estadio
  16   0.23   20.64  bike from Plaza Mayor to Polígono
  17   0.08   20.72  bike from Plaza Mayor to Estadio
  18   1.79   22.51  empty dock from Polígono to Universidad
  19   1.74   24.25  bike from Polígono to Estadio, then its dock from Polígono to Playa
  20   1.72   25.97  dock and its bike from Polígono to Barrio Alto
  21   1.68   27.64  bike from Polígono to Plaza Mayor, then its dock from Polígono to Universidad
  22   1.63   29.27  dock and its bike from Polígono to Barrio Alto
  23   1.61   30.88  empty dock from Polígono to Playa

Docks moved  Riders saved a day
          0  20.72
          1  22.51
          2  24.25
          3  25.97
          4  27.64
          5  29.27
          6  30.88

Riders turned away a day: 84.20 now, 53.31 afterward

Docks now  Afterward  Site opened
       24         18  Polígono
       16         18  Universidad
       12         14  Playa
       16         18  Barrio Alto
