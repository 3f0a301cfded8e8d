kiln top 1300C
kiln heating 300C/h
kiln cooling 200C/h
ramp to 600C in 6h
ramp to 1000C in 2h 30min
hold for 15min
cool to 500C in 7h
