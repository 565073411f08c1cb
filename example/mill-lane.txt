# Burst main in Mill Lane
Warn residents of Mill Lane and Weir Close.
Open V10 slowly to feed School Street from the east.
Shut V6.
Shut V3 and V4.
Check that V3, V4 and V6 are shut.
Cut P5 and fit a new section.
