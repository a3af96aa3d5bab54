// The logs that several of this folder's files use.

// The clock is nearly as fast as it may be, so each fix is better for one end of the range.
pub const two_fixes = """
  limits drift_ppm=1000 delay_ms=0 fix_error_ms=0
  fix 1/1@0 2027-01-01T00:00:00Z
  reading 1/1@43240 7
  fix 1/1@86480 2027-01-02T00:00:00Z

  """

// 1/1 gains 200 seconds on both 2/1 and 3/1, which their own fixes have set aside.
pub const disputed_log = """
  limits drift_ppm=50 delay_ms=200 fix_error_ms=100
  fix 1/1@0 2027-03-01T00:00:00Z
  fix 2/1@0 2027-03-01T00:00:00Z
  fix 2/1@100 2027-03-01T01:00:00Z
  fix 3/1@0 2027-03-01T00:00:00Z
  fix 3/1@100 2027-03-01T02:00:00Z
  encounter 1/1@1010 heard 2/1@1000
  encounter 1/1@21210 heard 2/1@21000
  encounter 3/1@2000 heard 1/1@2020
  encounter 3/1@22000 heard 1/1@22220
  encounter 4/1@50 heard 1/1@30300
  reading 4/1@0 21.5

  """

pub const late_disagreement = """
  limits drift_ppm=50 delay_ms=200 fix_error_ms=100
  fix 1/1@0 2027-03-01T00:00:00Z
  fix 2/1@0 2027-03-01T00:00:00Z
  fix 2/1@100 2027-03-01T01:00:00Z
  encounter 1/1@900 heard 2/1@900
  encounter 1/1@500000 heard 2/1@500000
  encounter 1/1@521600 heard 2/1@521630
  reading 1/1@3600 21.5

  """

// Logger 7 gains one percent on both of its neighbors.
pub const bad_clock_log = """
  limits drift_ppm=50 delay_ms=200 fix_error_ms=100
  fix 2/1@0 2027-03-01T00:00:00Z
  encounter 7/1@1010 heard 2/1@1000
  encounter 7/1@21210 heard 2/1@21000
  encounter 10/1@2000 heard 7/1@2020
  encounter 10/1@32000 heard 7/1@32320
  encounter 4/1@500 heard 2/1@600
  reading 2/1@36000 22.0
  reading 7/1@3600 21.5
  reading 10/1@3600 22.5

  """
