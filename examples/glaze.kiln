# A cone 6 glaze firing: a recipe in Fahrenheit, for a kiln that's rated in Celsius.
kiln top 1300C
kiln heating 300C/h
kiln cooling 200C/h

let peak = 2232F
let slow = 108F/h

start at 20C
ramp to 220F at slow
hold for 30min
ramp to peak - delta 100C at 350F/h
ramp to peak at slow
hold for 10min
cool to 1400F at 150C/h
