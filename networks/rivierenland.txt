# A made-up stretch of river country. Don't ride by it.
# Each bank numbers its own junctions, so 05, 12, 30 and 44 all occur more than once.

# The north bank
junction n01   1 51.9429 5.1087 Kantoorpark
junction n05   5 51.9555 5.1466 Watertoren
junction n08   8 51.9573 5.1933 Eendenkooi
junction n12  12 51.9537 5.2399 De Molen
junction n17  17 51.9573 5.2866 Landgoed
junction n21  21 51.9483 5.3274 Heidehoek
junction n23  23 51.9385 5.1408 Station
junction n27  27 51.9421 5.1787 Kersengaard
junction n30  30 51.9403 5.2195 Kerkebuurt
junction n34  34 51.9394 5.2633 Het Fort
junction n38  38 51.9376 5.3012 Kasteellaan
junction n41  41 51.9241 5.1131 Oude Haven
junction n44  44 51.9223 5.1583 Veerstoep
junction n47  47 51.9259 5.2020 Steenfabriek
junction n52  52 51.9241 5.2429 Brug Noord
junction n56  56 51.9196 5.2837 Het Wiel
junction n60  60 51.9223 5.3216 Kribbe

path n01 n05 3190
path n05 n08 3390
path n08 n12 3580
path n12 n17 3440
path n17 n21 3120
path n01 n23 2500
path n23 n27 3170
path n27 n30 3320
path n30 n34 3530
path n34 n38 2810
path n38 n21 2450
path n01 n41 2310
path n41 n44 3320
path n44 n47 3200
path n47 n52 3020
path n52 n56 3430
path n56 n60 3110
path n05 n27 3150
path n23 n44 2560
path n27 n47 2580
path n08 n30 2860
path n12 n34 2600
path n30 n52 2820
path n34 n56 3110
path n17 n38 2890
path n38 n60 2320
path n21 n60 3360

# The south bank
junction z63  63 51.9070 5.1175 Grienden
junction z44  44 51.9142 5.1583 Veerhuis
junction z70  70 51.9106 5.1991 Dijkhuis
junction z74  74 51.9106 5.2429 Brug Zuid
junction z77  77 51.9052 5.2808 Ooievaarsnest
junction z81  81 51.9142 5.3216 Zandplaat
junction z05   5 51.8926 5.1379 Het Gemaal
junction z85  85 51.8962 5.1787 Wetering
junction z12  12 51.8953 5.2224 Theetuin
junction z88  88 51.8917 5.2603 Appeldijk
junction z30  30 51.8962 5.3332 Schaapskooi
junction z92  92 51.8800 5.1671 Polderhoek
junction z95  95 51.8800 5.2079 Knotwilgen
junction z12b 12 51.8800 5.2487 Oude Sluis
junction z99  99 51.8854 5.2983 Thuis

path z63 z44 3380
path z44 z70 3190
path z70 z74 3210
path z74 z77 3000
path z77 z81 3130
path z63 z05 2560
path z05 z85 3380
path z44 z85 2770
path z85 z12 3280
path z70 z12 2800
path z12 z88 3000
path z74 z88 2890
path z77 z99 2980
path z88 z99 3040
path z81 z30 2400
path z30 z99 3070
path z05 z92 2720
path z92 z95 2990
path z95 z12 2150
path z95 z12b 3320
path z12b z88 1590
path z12b z99 3610

# Across the river
path n52 z74 1720
ferry n44 z44 900 6 mon-fri 06:30-19:10/20 sat,sun 09:00-18:00/30
ferry z44 n44 900 6 mon-fri 06:40-19:20/20 sat,sun 09:15-18:15/30
ferry n60 z81 900 8 10:15-18:15/60
ferry z81 n60 900 8 10:30-18:30/60
