# A made-up storm: a front comes through from the west, and then the wind turns east.
# date, time, m/s, from, and any stability
2027-01-09 06:00 8 250
2027-01-09 18:00 14 280 stable
2027-01-10 03:00 6 340
2027-01-10 09:00 12 80
2027-01-10 18:00 end
