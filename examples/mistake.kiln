kiln top 1300C
kiln heating 300C/h
kiln cooling 200C/h
ramp to 760C at 150C/h
cool to 800C at 100C/h
