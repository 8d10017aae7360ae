# A made-up resort. Points are x,y in the grid's own coordinates.
slope West Face: 1050,1200 1400,1200 1400,1750 1050,1750
slope East Bowl: 1650,1150 2050,1150 2050,1700 1650,1700
slope South Spur: 1100,550 1650,550 1650,900 1100,900
slope Nursery: 2150,150 2450,150 2450,400 2150,400

lift Summit Express: 1900,200 1500,1450
lift Valley T-bar: 300,1400 1000,1450
lift Little Peak Gondola: 2500,300 2800,900 2750,1600

limit Summit Express: 15
limit Valley T-bar: 18
