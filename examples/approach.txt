# A harbour approach. Each line is a corner: its easting and northing in metres.
412000 5612000
412900 5612250
412850 5612480
411950 5612330
