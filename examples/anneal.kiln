kiln top 1300C
kiln heating 300C/h
kiln cooling 200C/h
start at 516C
cool to 466C in 100h
