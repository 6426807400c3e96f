capacity 10
relief 4
stop Depot | off 0   | waiting 4:50% 8:50%
stop Club  | off 25% | waiting 2:75% 9:25%
