capacity 12
relief 4
night Quiet | odds 4
night Friday | odds 2
night Match day

stop Depot     | off 0               | waiting 0 2
stop Stadium   | off 10%             | waiting 0 1 ; 1 3 ; 9:25% 14:75%
stop Old Town  | off 20% ; 10% ; 50% | waiting 1 3 ; 5 7 ; 4 9
stop Infirmary | off 1/4             | waiting 2 ; 2:3 8:1 ; 5
