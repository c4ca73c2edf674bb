House pale ale
==============

Batch:        20.0 L
Efficiency:   72 %     locked
Attenuation:  76 %     locked

Crystal 60:   0.40 kg
Pale malt:    4.50 kg
Cascade:      40 g
Alpha acid:   5.5 %    locked
Boil:         60 min   locked

OG:           1.054
FG:           1.013
ABV:          5.4 %
IBU:          25

Mash at 66 C for an hour, and ferment at 18 C.

OG  = 1 + (Pale malt * 308 + Crystal 60 * 284) * Efficiency / 100 / Batch / 1000
FG  = OG - (OG - 1) * Attenuation / 100
ABV = (OG - FG) * 131.25

# Tinseth
IBU = 1.65 * 0.000125^(OG - 1) * (1 - exp(-0.04 * Boil)) / 4.15 * Cascade * Alpha acid * 10 / Batch
