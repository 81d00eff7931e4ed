# A quay near the standard port of port.csv, whose times are in UTC.
zone Europe/London
supplied Z
high time +00:35
high ratio 0.85
low time -00:20
low add -0.1
