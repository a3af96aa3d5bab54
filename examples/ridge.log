limits drift_ppm=50 delay_ms=200 fix_error_ms=100
reading 3/1@0 23.9
encounter 2/1@600 heard 3/1@7200
encounter 1/4@30 heard 2/1@90000
fix 1/4@86400 2027-03-05T12:00:00Z
reading 3/2@0 24.6
fix 4/1@0 2027-03-01T06:00:00Z
encounter 5/1@40 heard 4/1@3600
fix 5/1@100 2027-03-01T09:00:00Z
reading 5/1@0 22.1
