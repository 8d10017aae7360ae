// The grids, places and storms that several subjects' tests use.

pub const at_origin = "xllcorner 0\nyllcorner 0"

// Returns a grid's file. `rows` has a line for each row.
pub fn grid_of(rows: Str, cell_size: Int, corner: Str = at_origin) -> Text {
  size = "ncols {rows.lines()[0].words().count()}\nnrows {rows.lines().size}"
  "{size}\n{corner}\ncellsize {cell_size}\n{rows}"
}

// For 3 by 2 cells of 100 m, in which -1 marks a gap.
pub const small_header =
  "ncols 3\nnrows 2\nxllcorner 0\nyllcorner 0\ncellsize 100\nNODATA_value -1\n"

pub const level = "{small_header}5 5 5\n5 5 5\n"

// A row of 30 m cells across a steep ridge, whose crest is 165 m from its west edge.
pub const ridge_row = "2000 2010 2030 2055 2080 2100 2080 2055 2035 2020 2010 2005 2000 2000\n"

// Some of those rows, so that the ridge runs north and south.
pub fn steep_ridge(rows: Size = 2, corner: Str = at_origin) -> Text {
  grid_of(ridge_row.repeat(rows), 30, corner)
}

// One row of 20 m cells across a smooth ridge, whose crest is at x = 1010.
pub fn smooth_ridge() -> Text {
  heights =
    List.filled_by(101, column => (100.0 * (-F64(column - 50).powi(2) / 100.0).exp()).to_fixed(2))
  grid_of(heights.join(" "), 20)
}

pub const example_mountain: [u8] = embed "../../example/mountain.asc"

pub const hill_grid = """
  ncols 12
  nrows 8
  xllcorner 0
  yllcorner 0
  cellsize 50
  2000 2002 2006 2012 2020 2025 2023 2016 2008 2003 2001 2000
  2001 2004 2012 2026 2043 2052 2048 2033 2017 2006 2002 2000
  2002 2006 2019 2042 2069 2085 2078 2053 2027 2010 2003 2001
  2002 2008 2024 2053 2087 2107 2098 2067 2034 2013 2004 2001
  2002 2008 2023 2051 2085 2104 2096 2065 2033 2012 2003 2001
  2001 2006 2017 2039 2064 2079 2072 2049 2025 2009 2003 2001
  2001 2003 2010 2023 2038 2046 2042 2029 2015 2005 2002 2000
  2000 2002 2005 2010 2017 2021 2019 2013 2007 2002 2001 2000
  """

pub const hill_places = """
  slope West Face: 110,120 260,120 260,310 110,310
  slope East Bowl: 320,130 470,160 440,320 320,300
  lift Summit Chair: 330,20 280,230
  lift Base Tow: 20,30 160,40
  lift North T-bar: 560,380 330,300

  """

pub const one_wind = "2027-01-09 06:00 8 250\n2027-01-09 12:00 end\n"

// The hill's places with two limits, and a storm that puts one of those lifts on hold twice.
pub const hill_resort = "limit summit chair: 14\n{hill_places}limit North T-bar: 18.5\n"
pub const hill_storm = """
  # time, m/s, from, air
  2027-12-31 18:00 6 250
  2027-12-31 21:00 11 260
  2028-01-01 00:00 13 280 neutral

  2028-01-01 04:30 4 340
  2028-01-01 06:00 10 80
  2028-01-01 12:00 end
  """

// The two slopes of the hill, and a lift with a bend.
pub const dogleg_places = """
  slope West Face: 110,120 260,120 260,310 110,310
  slope East Bowl: 320,130 470,160 440,320 320,300
  lift Dogleg: 30,30 220,60 280,380
  limit Dogleg: 13
  """
