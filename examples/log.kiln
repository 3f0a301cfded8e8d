kiln top 1300C
kiln heating 300C/h
kiln cooling 200C/h
ramp to 21C in 20s
ramp to 22C in 20s
ramp to 23C in 20s
ramp to 24C in 20s
ramp to 25C in 20s
ramp to 26C in 20s
ramp to 27C in 20s
ramp to 28C in 20s
ramp to 29C in 20s
ramp to 30C in 20s
