# Calibrations Owed by Dawn

An HTTP service that works out which calibration exposures a night's telescope observations are
owed, and plans the fewest sessions that take them before they expire.
