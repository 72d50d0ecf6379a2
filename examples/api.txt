cores 5
duration 200ms
group api quota=20ms
burst api requests=5 work=1ms
